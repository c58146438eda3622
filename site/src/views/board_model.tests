// What the board should show of some routes, worked out from the README's words and without the
// spotlight. The tests that try every order of the factors A to E supply the routes.
import test_tabs { BrowserTab, css }
import ../rules/arrow { Arrow, FactorId }
import ../rules/helpers { name_of, stops }
import ./driver { outcomes, route_row }

fn end(route: [Arrow]) -> FactorId { route[route.size - 1].to }

fn is_rise(route: [Arrow], lowered: [FactorId]) -> Bool {
  (route.count(arrow => arrow.sign == :opposite) % 2 == 0) != lowered.has(route[0].from)
}

fn symbol(routes: [List<Arrow>], lowered: [FactorId]) -> Str {
  rises = routes.count(route => is_rise(route, lowered))
  if rises == routes.size { "↑" } else if rises == 0 { "↓" } else { "⇅" }
}

// Each route as far as its first arrow, its second, and so on.
fn beginnings(routes: [List<Arrow>]) -> List<List<Arrow>> {
  routes.flat_map(route => List.filled_by(route.size, last => route[..=last].list()))
}

// Just the factors that `lit` enters have a mark, which sums up the `counted` routes to each. Just
// its arrows have a color, which goes by `lit` alone.
fn expect_lit(tab: BrowserTab, lit: [List<Arrow>], counted: [List<Arrow>], lowered: [FactorId]) {
  parts = beginnings(lit)
  expect outcomes(tab)
    == Set.of(parts.map(part => end(part)))
      .into_list()
      .sorted()
      .map(id => "{name_of(id)} {symbol(counted.filter(route => end(route) == id), lowered)}")
      .join(" ")

  colors = Set.of(parts.map(part => part[part.size - 1]))
    .into_list()
    .map(arrow => Text(symbol(parts.filter(part => part[part.size - 1] == arrow), lowered)))
  expect ["up", "down", "both"].map(tone => tab.count(css(".arrow .band.tone-{tone}")))
    == ["↑", "↓", "⇅"].map(wanted => colors.count(color => color == wanted))
}

// `routes` are those to every factor, within the chosen length. `target` is the goal or the second
// factor. This also opens the longest route there, and closes it again.
pub fn expect_board(
  tab: BrowserTab,
  routes: [List<Arrow>],
  target: FactorId?,
  lowered: [FactorId] = [],
) {
  lit = routes.filter(route => target is none or target == end(route))
  expect_lit(tab, lit, routes, lowered)
  if target is none { return }

  open = lit.max_by(route => route.size) else return
  tab.click(route_row(stops(open)))
  expect_lit(tab, [open], beginnings([open]), lowered)
  tab.click(css(".route.open strong"))
  expect_lit(tab, lit, routes, lowered)
}
