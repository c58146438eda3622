import test_tabs { css, open_tab }
import ../rules/arrow { Arrow }
import ../rules/helpers { sketch, tangle, with_factors }
import ./driver { loops_listed, open_with }

with test_tabs

test "the example's loops are listed once each, shortest first" {
  tab = open_tab("/")
  expect tab.texts(css("h2")) == ["5 feedback loops"]
  expect tab.texts(css(".length output")) == ["8 arrows"]
  expect tab.texts(css(".tally span")) == ["3 reinforcing", "2 balancing"]
  expect tab.texts(css(".loop .tag")) == ["B1", "R1", "B2", "R2", "R3"]
  expect tab.texts(css(".facts")) == [
    "Balancing · 3 arrows",
    "Reinforcing · 4 arrows · 1 delay",
    "Balancing · 4 arrows · 1 delay",
    "Reinforcing · 5 arrows · 1 delay",
    "Reinforcing · 6 arrows · 2 delays",
  ]
  expect tab.texts(css(".itinerary"))[1] == "Overtime → Fatigue → Mistakes → Backlog → Overtime"
}

test "a shorter length leaves loops out, and says so" {
  tab = open_tab("/")
  tab.type("Longest loop", "4")
  expect loops_listed(tab) == ["Catching up", "Rework", "More hands"]
  expect tab.texts(css(".tally span")) == ["1 reinforcing", "2 balancing"]
  expect tab.is_visible("This length leaves out 2 longer loops.")
  tab.type("Longest loop", "6")
  expect not tab.has_text(css(".panel"), "longer")
}

test "a diagram with no loops says how to get one" {
  tab = open_with(sketch("A+B"))
  expect tab.texts(css("h2")) == ["0 feedback loops"] and tab.count(css(".panel .empty")) == 1
}

test "a tangle is listed as far as the search got, a few rows at a time" {
  // Twelve factors have 66 loops of two arrows, 440 of three and 2,970 of four.
  tab = open_with(tangle(12))
  expect tab.texts(css("h2")) == ["3,476 feedback loops"]
  expect tab.has_text(css(".alert"), "all the loops of up to 4 arrows")
  tab.type("Longest loop", "4")
  expect tab.count(css(".alert")) == 0
  expect tab.is_visible("There may be longer loops. This diagram is too tangled to count them.")
  tab.type("Longest loop", "3")
  expect tab.is_visible("This length leaves out at least 2,970 longer loops.")
  tab.type("Longest loop", "2")
  expect tab.count(css(".alert")) == 0 and tab.count(css(".loop")) == 30
  tab.click("Show more (36 left)")
  tab.click("Show more (6 left)")
  expect tab.count(css(".loop")) == 66
  expect tab.is_visible("This length leaves out at least 3,410 longer loops.")
}

test "a search that stopped before it found a loop doesn't say that there are none" {
  // Each factor raises all the later ones, which makes 65,519 paths and no loop.
  var cascade = with_factors(16)
  for from in 0..16 {
    for to in from + 1..16 { cascade.add_arrow(Arrow { from, to, sign: :same }) }
  }

  // Those of up to six arrows are C(16, 2) + … + C(16, 7) = 26,316, and seven adds 12,870.
  tab = open_with(cascade)
  expect tab.texts(css("h2")) == ["0 feedback loops"] and tab.count(css(".panel .empty")) == 0
  expect tab.has_text(css(".alert"), "all the loops of up to 6 arrows")
}

test "the length can be raised to take in a loop through every factor" {
  var ring = with_factors(20)
  for from in 0..20 {
    ring.add_arrow(Arrow { from, to: (from + 1) % 20, sign: :opposite })
  }

  tab = open_with(ring)
  expect tab.texts(css(".badge")) == ["0"]
    and tab.is_visible("This length leaves out 1 longer loop.")
  tab.type("Longest loop", "20")
  expect tab.texts(css(".badge, .loop strong, .facts")) == ["1", "Reinforcing loop", "20 arrows"]
}

test "an unnamed loop's card says its kind once" {
  tab = open_with(sketch("A+B B-A"))
  expect tab.texts(css(".loop strong, .facts")) == ["Balancing loop", "2 arrows"]
}

test "every card gives its own kind in words just once, with or without a name" {
  (arrows, kind, other) =
    each(("A+B B-A", "balancing", "reinforcing"), ("A-B B-A", "reinforcing", "balancing"))
  var diagram = sketch(arrows)
  diagram.name_loop([0, 1], each("", "Seesaw"))
  words = open_with(diagram).texts(css(".loop .about > *")).join(" ").lower_ascii()
  expect words.split_text(kind).list().size == 2 and not words.contains(other)
}
