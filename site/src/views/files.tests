// Opening files, and saving files, pictures and handouts.
import json
import test_tabs { css, open_tab }
import ../rules/diagram { Diagram }
import ../rules/helpers { file_with_names, tangle }
import ./driver {
  Download, add_arrow, add_factor, choose_file, counts, download, loop_row, loops_listed, open_with,
  sign, start_new,
}

with test_tabs

test "a saved file opens as it was" {
  tab = open_tab("/")
  before = tab.texts(css(".loop, .factor, .sign"))
  file = download(tab, :file)
  name = tab.downloads()[0].name
  expect name == "why-does-overtime-keep-rising.json"
  start_new(tab, "Blank diagram")
  choose_file(tab, name, file)
  expect tab.texts(css(".loop, .factor, .sign")) == before
}

test "a diagram with no title is saved as causal loops" {
  tab = open_tab("/")
  tab.type("Title", "")
  texts = Download.all.map(kind => download(tab, kind))
  expect tab.downloads().map(file => file.name)
    == ["causal-loops.json", "causal-loops.svg", "causal-loops.html"]
  expect texts[2].contains("<h1>Causal loops</h1>")
}

test "a loop's name outlasts the deletion of an arrow, even in a saved file" {
  tab = open_tab("/")
  tab.click(sign("Mistakes", "Backlog"))
  tab.click("Delete arrow")
  file = download(tab, :file)
  later = open_tab("/", browser: "another")
  choose_file(later, "ours.json", file)
  expect later.count(loop_row("Rework")) == 0
  later.click("Build")
  add_arrow(later, "Mistakes", "raises", "Backlog")
  later.click("Loops")
  expect loops_listed(later)[1] == "Rework"
}

test "a new loop doesn't get a name that a file had for a missing factor's loop" {
  tab = open_tab("/")
  choose_file(
    tab,
    "ghost.json",
    `{"factors":[{"id":0,"name":"A","x":0,"y":0}],"arrows":[],"loop_names":[[[0,1],"Ghost"]]}`,
  )
  add_factor(tab, "B")
  add_arrow(tab, "A", "raises", "B")
  add_arrow(tab, "B", "raises", "A")
  tab.click("Loops")
  expect loops_listed(tab) == ["Reinforcing loop"] and tab.count(css(".toast")) == 0
}

test "a file that isn't a diagram changes nothing" {
  tab = open_tab("/")
  choose_file(tab, "other.json", `{"title":"Shopping"}`)
  expect tab.is_visible("That file isn't a diagram that this page can read.")
  choose_file(tab, "huge.json", " ".repeat(500_001))
  expect tab.is_visible("That file is too large to open.")
  expect counts(tab) == (9, 13) and tab.is_disabled("Undo")
}

test "a file of just the largest size opens" {
  tab = open_tab("/")
  choose_file(tab, "padded.json", file_with_names(["A", "B"]).pad_end(500_000))
  expect tab.texts(css(".itinerary")) == ["A → B → A"]
}

const too_large_to_reopen =
  "This file is over 500 KB, so it won't open here. Make the diagram smaller, and save it again."

test "saving a file that's too large to open again comes with a warning" {
  tab = open_with(Diagram("x".repeat(500_000)))
  _ = download(tab, :file)
  expect tab.downloads().size == 1 and tab.is_visible(too_large_to_reopen)
}

test "a saved file opens again just when there was no warning" {
  set_time_limit(5m)
  bytes = each(499_999, 500_000, 500_001) - json.encode(Diagram()).size
  title = each("x", "é").repeat(1000)
  diagram = Diagram(title + "x".repeat(bytes - title.size))
  tab = open_with(diagram)
  file = download(tab, :file)
  later = open_tab("/", browser: "another")
  choose_file(later, "ours.json", file)
  expect (later.value("Title") == diagram.title) != tab.is_visible(too_large_to_reopen)
}

test "a file's blank and repeated names are numbered, and the page says how many" {
  tab = open_tab("/")
  choose_file(tab, "twins.json", file_with_names(["A", "A", ""]))
  expect tab.texts(css(".factor .name")) == ["A", "A 2", "Factor 3"]
  expect tab.has_text(css(".toast"), "2 names were changed")
}

test "names that only unseen characters set apart are numbered, and then stay as they are" {
  tab = open_tab("/")
  file = file_with_names(["Fatigue", "Fatigue\u{200b}", "\u{200b}"], arrows: "A+B B+C C+A")
  choose_file(tab, "unseen.json", file)
  listed: List<Text> = ["Reinforcing loop", "Fatigue → Fatigue 2 → Factor 3 → Fatigue"]
  expect tab.texts(css(".loop strong, .itinerary")) == listed
  expect tab.has_text(css(".toast"), "2 names were changed")
  mended = download(tab, :file)
  later = open_tab("/", browser: "another")
  choose_file(later, "mended.json", mended)
  expect later.texts(css(".loop strong, .itinerary")) == listed and later.count(css(".toast")) == 0
}

test "an early file whose names differ in spacing opens, unless something else is wrong with it" {
  tab = open_tab("/")
  names: List<Text> = ["Error rate", "Error  rate"]
  choose_file(tab, "broken.json", file_with_names(names, arrows: "A+B B+A B+C"))
  expect tab.texts(css(".toast")).size == 1
  expect tab.is_visible("That file isn't a diagram that this page can read.")
  expect counts(tab) == (9, 13) and tab.is_disabled("Undo")
  choose_file(tab, "early.json", file_with_names(names))
  expect tab.texts(css(".itinerary")) == ["Error rate → Error rate 2 → Error rate"]
  expect tab.has_text(css(".toast"), "1 name was changed")
}

test "the page only says that names were changed once the file has opened" {
  tab = open_with(Diagram("Ours"))
  tab.click("Open")
  choose_file(tab, "twins.json", file_with_names(["A", "A"]))
  tab.click("Cancel")
  expect tab.count(css(".toast")) == 0
  choose_file(tab, "twins.json", file_with_names(["A", "A"]))
  tab.click("Replace")
  expect tab.has_text(css(".toast"), "1 name was changed")
}

test "the handout and the picture have the loops that are listed" {
  tab = open_tab("/")
  tab.type("Longest loop", "4")
  (handout, picture) = (download(tab, :handout), download(tab, :picture))
  expect handout.contains("<h2>3 feedback loops of up to 4 arrows</h2>")
  expect handout.contains("<h3>B2 More hands</h3>") and not handout.contains("Burnout")
  expect handout.contains("<li>A fall in Backlog lowers Overtime.</li>")
  expect handout.contains(`.balancing { --color:`)
  expect picture.starts_with("<svg") and picture.contains(">Rework<") and handout.contains(picture)
  for tag in ["B1", "R1", "B2"] { expect picture.contains(">{tag}<") }
}

test "a tangle's handout claims no more than was searched" {
  tab = open_with(tangle(12))
  expect download(tab, :handout).contains("<h2>3,476 feedback loops of up to 4 arrows</h2>")
}

test "a handout says how many loops its length leaves out" {
  tab = open_tab("/")
  tab.type("Longest loop", "4")
  expect download(tab, :handout).contains("This length leaves out 2 longer loops.")
}

test "a control character that's pasted into a name doesn't spoil the picture" {
  tab = open_tab("/")
  tab.click(loop_row("Rework"))
  tab.paste("Loop name", "\u{b}again")  // A line break, as a slide copies it.
  picture = download(tab, :picture)
  expect picture.contains("again") and picture.bytes.all(byte => byte >= ' ' or byte == '\n')
}
