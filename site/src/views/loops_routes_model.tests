// The proofs stop at the rules' answers. These tests read Loops and Routes, for generated diagrams,
// and compare them with what's worked out here from SPEC.md, without the search or the sentences.
import test_tabs { BrowserTab, css }
import ../rules/arrow { Arrow }
import ../rules/helpers { Length, Link, SmallId, brute_force, name_of, ringed, stops }
import ./board_model { expect_board }
import ./driver { open_with }

with test_tabs

fn is_even(path: [Arrow]) -> Bool { path.count(arrow => arrow.sign == :opposite) % 2 == 0 }

fn rows(paths: [List<Arrow>], even: Str, odd: Str) -> List<Text> {
  paths.map(path => "{stops(path)}: {if is_even(path) { even } else { odd }}").sorted()
}

fn rows_shown(tab: BrowserTab, itineraries: Str, headings: Str) -> List<Text> {
  more = css(".findings + button")
  while tab.count(more) > 0 { tab.click(more) }
  (paths, labels) = (tab.texts(css(itineraries)), tab.texts(css(headings)))
  List.filled_by(paths.size, at => "{paths[at]}: {labels[at]}").sorted()
}

fn notices(count: Int, thing: Str) -> List<Text> {
  if count == 0 { return [] }
  ["This length leaves out {count} longer {thing}{if count > 1 { "s" } else { "" }}."]
}

fn notices_shown(tab: BrowserTab) -> List<Text> {
  tab.texts(css(".panel .muted")).filter(text => text.contains("longer"))
}

test "the page lists each loop once, with its label, and counts the rest" (
  links: List<Link>,
  longest: Length,
) {
  set_time_limit(10m)
  diagram = ringed(links)
  all = brute_force(diagram, is_closed: true)
    .filter(path => path.all(arrow => arrow.from >= path[0].from))
  listed = all.filter(path => path.size <= longest)

  tab = open_with(diagram)
  tab.type("Longest loop", "{longest}")
  expect rows_shown(tab, ".itinerary", ".loop strong")
    == rows(listed, "Reinforcing loop", "Balancing loop")
  expect Set.of(tab.texts(css(".loop .tag"))).size == listed.size
  expect notices_shown(tab) == notices(all.size - listed.size, "loop")
}

fn disagree(routes: [List<Arrow>]) -> Bool {
  routes.any(route => is_even(route) != is_even(routes[0]))
}

test "the page lists each route once, and says whether they agree" (
  links: List<Link>,
  from: SmallId,
  step: Length,
  longest: Length,
) {
  set_time_limit(10m)
  (diagram, to) = (ringed(links), (from + step - 1) % 5)
  leaving = brute_force(diagram, is_closed: false).filter(path => path[0].from == from)
  all = leaving.filter(path => path[path.size - 1].to == to)
  listed = all.filter(path => path.size <= longest)
  verdict = match listed.first() {
    none => "No route"
    some(_) if disagree(listed) => "Ambiguous"
    some(route) => if is_even(route) { "Raises" } else { "Lowers" }
  }

  tab = open_with(diagram)
  tab.click("Routes")
  tab.type("Longest route", "{longest}")
  tab.type("From", name_of(from))
  tab.type("To", name_of(to))
  expect rows_shown(tab, ".route strong", ".facts b") == rows(listed, "Raises", "Lowers")
  expect tab.texts(css(".verdict h3")) == [verdict]
  expect notices_shown(tab) == notices(all.size - listed.size, "route")
  expect tab.is_visible("With longer routes, this effect would be ambiguous.")
    == (disagree(all) and not disagree(listed))
  expect_board(tab, leaving.filter(path => path.size <= longest), to)
}

test "the overview groups every factor by its routes, and warns wherever longer ones disagree" (
  links: List<Link>,
  from: SmallId,
  longest: Length,
) {
  set_time_limit(10m)
  diagram = ringed(links)
  leaving = brute_force(diagram, is_closed: false).filter(path => path[0].from == from)
  var groups = Map<Text, List<Text>>(), doubtful = List<Text>()
  for to in 0..5 {
    if to == from { continue }
    all = leaving.filter(path => path[path.size - 1].to == to)
    listed = all.filter(path => path.size <= longest)
    heading = match listed.first() {
      none => "No route found"
      some(_) if disagree(listed) => "Pulled both ways"
      some(route) => if is_even(route) { "Raised" } else { "Lowered" }
    }

    groups.get_or_insert(heading, []).push(name_of(to))
    if disagree(all) and not disagree(listed) { doubtful.push(name_of(to)) }
  }

  tab = open_with(diagram)
  tab.click("Routes")
  tab.type("Longest route", "{longest}")
  tab.type("From", name_of(from))
  expect tab.texts(css(".group > *"))
    == ["Pulled both ways", "Raised", "Lowered", "No route found"].flat_map(
      heading => groups.get(heading).map(names => [Text(heading)] + names) else []
    )
  warning = "With longer routes, the effect would be ambiguous for {doubtful.join(", ")}."
  expect tab.texts(css(".alert")).join("") == if doubtful.is_empty() { "" } else { warning }
  expect_board(tab, leaving.filter(path => path.size <= longest), none)
}
