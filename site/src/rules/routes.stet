// Finds the routes from one factor to the others, and says whether their effects agree.
import ./arrow { Arrow, Direction, FactorId, follow, is_even }
import ./diagram { Diagram }
import ./paths { Found, has_more_paths_than, has_no_repeats, is_path, is_shortest_first, search }

// What a change does to another factor. A heading goes over a group of such factors.
pub table Effect | label: Str  | heading: Str {
  ambiguous      | "Ambiguous" | "Pulled both ways"
  raises         | "Raises"    | "Raised"
  lowers         | "Lowers"    | "Lowered"
  no_route       | "No route"  | "No route found"
}

pub spec fn is_route(arrows: [Arrow], path: [Arrow], from: FactorId, to: FactorId) -> Bool {
  is_path(arrows, path) and from != to and path[0].from == from and path[path.size - 1].to == to
}

// Every route from one factor. One search serves all the factors that it leads to.
pub type Routes { arrows: List<Arrow>, pub readonly from: FactorId, pub readonly found: Found }
  claim every path in @found.paths {
    path.size > 0 and is_route(@arrows, path, @from, path[path.size - 1].to)
  }
  claim every path: List<Arrow> {
    every to: FactorId {
      if is_route(@arrows, path, @from, to) and @found.covers(path.size) { @found.paths.has(path) }
    }
  }
  claim has_no_repeats(@found.paths)
  claim is_shortest_first(@found.paths)
  claim every path in @found.paths { @found.covers(path.size) }

pub fn Routes.new(diagram: Diagram, from: FactorId, limit: u32 = paths.usual_limit) -> Routes {
  claim result.arrows == diagram.arrows and result.from == from
  claim if result.found.stopped_after is some(reached) {
    has_more_paths_than(diagram.arrows, :leaving(from), limit, reached + 1)
  }

  Routes { arrows: diagram.arrows, from, found: search(diagram, :leaving(from), limit) }
}

// The routes to `to` that have at most `longest` arrows, shortest first.
pub fn Routes.to(self, to: FactorId, longest: Int) -> List<List<Arrow>> {
  claim every path in result { is_route(@arrows, path, @from, to) and path.size <= longest }
  claim every path: List<Arrow> {
    if is_route(@arrows, path, @from, to) and path.size <= longest and @found.covers(path.size) {
      result.has(path)
    }
  }

  claim has_no_repeats(result)
  claim is_shortest_first(result)

  @found.paths.filter(path => path.size <= longest and path[path.size - 1].to == to)
}

// What the search found of the routes to `to`, whatever their length.
pub fn Routes.found_to(self, to: FactorId) -> Found {
  claim result.paths == @to(to, Int.max_value()) and result.stopped_after == @found.stopped_after

  Found { paths: @to(to, Int.max_value()), stopped_after: @found.stopped_after }
}

// Whether this is a route to `to` that's no longer than the search got.
pub spec fn Routes.has_reached(self, path: [Arrow], to: FactorId) -> Bool {
  is_route(@arrows, path, @from, to) and @found.covers(path.size)
}

// The change that a route starts with. That's a rise, unless it starts at a `lowered` factor.
pub fn first_change(route: [Arrow], lowered: [FactorId]) -> Direction {
  claim (result == :down) == (route.size > 0 and lowered.has(route[0].from))

  if route.first() is some(arrow) and lowered.has(arrow.from) { :down } else { :up }
}

pub spec fn ends_in_rise(route: [Arrow], lowered: [FactorId]) -> Bool {
  is_even(route) != (route.size > 0 and lowered.has(route[0].from))
}

pub fn effect_of(routes: [List<Arrow>], lowered: [FactorId] = []) -> Effect {
  claim (result == :no_route) == routes.is_empty()
  claim (result == :ambiguous) == any one in routes {
    any other in routes { ends_in_rise(one, lowered) != ends_in_rise(other, lowered) }
  }

  // Nobody is told that a factor goes one way while one of the routes pushes it the other.
  claim every route in routes {
    result != if ends_in_rise(route, lowered) { Effect.lowers } else { Effect.raises }
  }

  raises = routes.any(route => follow(route, first_change(route, lowered)) == :up)
  lowers = routes.any(route => follow(route, first_change(route, lowered)) == :down)
  match (raises, lowers) {
    (true, true) => :ambiguous
    (true, false) => :raises
    (false, true) => :lowers
    (false, false) => :no_route
  }
}
