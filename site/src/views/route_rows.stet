// A list of routes, in Routes or in Plan, each of which opens to be read out.
import ../drawing/spotlight { tone_of }
import ../rules/arrow { Arrow, Direction, FactorId, follow, tails }
import ../rules/routes { first_change }
import ../rules/sentences { measure }
import ../state/document
import ../state/route_choice { route_choice }
import ./limits { ShowMore }
import ./path_line { PathLine }
import ./story { Story }

// A route starts with a rise, unless it's from a `lowered` factor. `outcome` says what it does.
pub view RouteRows<Question: Copy + Equal>(
  routes: List<List<Arrow>>,
  open_route: route_choice<Question>,
  outcome: view(List<Arrow>),
  lowered: List<FactorId> = [],
  label: Str? = none,
) {
  var shown = limits.rows_at_a_time
  live rows: List<List<Arrow>> = routes[..min(@shown, routes.size)]
  live open = open_route.among(routes)

  // The board would go on following a route that nobody can see being read out.
  task close_if_out_of_sight {
    run while @open is some(route) and not @rows.has(route)

    open_route.close()
  }

  // A label would announce routes that aren't there.
  if routes.is_empty() and label is not none { return }
  <ul class="findings" aria-label={label}>
    for route in @rows key tails(route) {
      <RouteRow
        route={route}
        change={first_change(route, lowered)}
        is_open={@open == route}
        on.toggle={open_route.toggle(route)}
      >
        outcome(route)
      </RouteRow>
    }
  </ul>
  <ShowMore shown={edit @shown} total={routes.size}/>
}

// A route that opens to be read out from this change. Its children say what it does.
view RouteRow(route: List<Arrow>, change: Direction, is_open: Bool, children: view(), on.toggle) {
  live tone = tone_of(follow(route, change))

  <li class="route finding tone-{@tone.name}" class.open={is_open}>
    <button class="summary plain" aria-expanded={is_open} on.click={on.toggle()}>
      <span class="symbol" aria-hidden="true">{@tone.symbol}</span>
      <span class="about">
        <strong><PathLine path={route}/></strong>
        <small class="facts">children()" · {measure(route)}"</small>
      </span>
    </button>
    if is_open {
      <div class="details"><Story steps={sentences.story(document.current, route, change)}/></div>
    }
  </li>
}
