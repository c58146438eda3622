// The search that both the loops and the routes come from. It finds every path of one arrow, then
// every path of two, and so on. So if it has to stop early, it can say exactly what it has covered.
import ./arrow { Arrow, FactorId }
import ./diagram { Diagram }

// The number of paths can grow exponentially. This many can be searched without a noticeable wait.
pub const usual_limit: u32 = 30_000

// A path follows arrows from head to tail, and neither leaves nor enters any factor twice.
pub spec fn is_path(arrows: [Arrow], path: [Arrow]) -> Bool {
  path.size > 0
    and (every i in 0..path.size { arrows.has(path[i]) })
    and (every i in 1..path.size { path[i - 1].to == path[i].from })
    and (every j in 0..path.size {
      every i in 0..j { path[i].from != path[j].from and path[i].to != path[j].to }
    })
}

pub spec fn has_no_repeats(paths: [List<Arrow>]) -> Bool {
  every j in 0..paths.size {
    every i in 0..j { paths[i] != paths[j] }
  }
}

pub spec fn is_shortest_first(paths: [List<Arrow>]) -> Bool {
  every j in 0..paths.size {
    every i in 0..j { paths[i].size <= paths[j].size }
  }
}

// Which paths a search wants.
pub type Scope =
  | from_lowest_id  // Those that start at the lowest id on them. Each loop has just one of these.
  | leaving(FactorId)  // Those that start at this factor, and don't come back to it.
  // From any of these, into none of those.
  | avoiding(starts: List<FactorId>, avoided: List<FactorId>)

pub fn Scope.allows(self, start: FactorId, next: FactorId) -> Bool {
  match self {
    :from_lowest_id => next >= start
    :leaving(factor) => start == factor and next != factor
    :avoiding(starts, avoided) => starts.has(start) and not avoided.has(next)
  }
}

pub spec fn is_wanted(arrows: [Arrow], scope: Scope, path: [Arrow]) -> Bool {
  is_path(arrows, path) and every i in 0..path.size { scope.allows(path[0].from, path[i].to) }
}

// Whether more than `limit` of the wanted paths have at most `length` arrows.
pub spec fn has_more_paths_than(arrows: [Arrow], scope: Scope, limit: Int, length: Int) -> Bool {
  any paths: List<List<Arrow>> {
    paths.size > limit
      and are_wanted(arrows, scope, paths)
      and every path in paths { path.size <= length }
  }
}

spec fn are_wanted(arrows: [Arrow], scope: Scope, paths: [List<Arrow>]) -> Bool {
  has_no_repeats(paths) and every path in paths { is_wanted(arrows, scope, path) }
}

pub data Found {
  paths: List<List<Arrow>> = [],
  // If there were too many paths, the longest length that was searched.
  stopped_after: Int? = none,
}

// Whether the search got as far as paths of this length.
pub fn Found.covers(self, length: Int) -> Bool {
  claim result == not (@stopped_after is some(reached) and reached < length)

  length <= (@stopped_after else return true)
}

pub fn Found.up_to(self, longest: Int) -> List<List<Arrow>> {
  claim every path: List<Arrow> {
    result.has(path) == (@paths.has(path) and path.size <= longest)
  }

  claim if has_no_repeats(@paths) { has_no_repeats(result) }
  claim if is_shortest_first(@paths) { is_shortest_first(result) }

  @paths.filter(path => path.size <= longest)
}

// What the search found of the paths that end at one of these factors.
pub fn Found.ending_in(self, ends: [FactorId]) -> Found {
  claim every path: List<Arrow> {
    result.paths.has(path)
      == (@paths.has(path) and path.size > 0 and ends.has(path[path.size - 1].to))
  }

  claim result.stopped_after == @stopped_after
  claim if has_no_repeats(@paths) { has_no_repeats(result.paths) }
  claim if is_shortest_first(@paths) { is_shortest_first(result.paths) }

  paths = @paths.filter(path => path.size > 0 and ends.has(path[path.size - 1].to))
  Found { paths, stopped_after: @stopped_after }
}

// Finds the wanted paths, shortest first. It leaves out any length that would take it past `limit`.
pub fn search(diagram: Diagram, scope: Scope, limit: u32) -> Found {
  claim every path in result.paths { is_wanted(diagram.arrows, scope, path) }
  claim every path: List<Arrow> {
    if is_wanted(diagram.arrows, scope, path) and result.covers(path.size) {
      result.paths.has(path)
    }
  }

  claim has_no_repeats(result.paths)
  claim is_shortest_first(result.paths)
  claim result.paths.size <= limit

  // It only stops at a length if the very next one would take it past the limit.
  claim if result.stopped_after is some(reached) {
    has_more_paths_than(diagram.arrows, scope, limit, reached + 1)
  }

  // It keeps nothing of a length that it didn't finish.
  claim every path in result.paths { result.covers(path.size) }

  var paths = List<List<Arrow>>(), longest: List<List<Arrow>> = [[]], length = 0
  loop {
    // `longest` has the paths of just this length, and `paths` has those of this length or less.
    invariant length >= 0 and are_all_of_length(diagram.arrows, scope, longest, length)
    invariant every path in paths {
      is_wanted(diagram.arrows, scope, path) and path.size <= length
    }

    invariant every path: List<Arrow> {
      if is_wanted(diagram.arrows, scope, path) and path.size <= length { paths.has(path) }
    }

    if longest.is_empty() {
      // There are no longer paths either, since each would begin with one of this length.
      prove every path: List<Arrow> {
        if is_wanted(diagram.arrows, scope, path) and path.size > length { false }
      } by {
        start_is_wanted(diagram.arrows, scope, path, length)
      }

      return Found { paths }
    }

    longest = lengthen_all(diagram, scope, longest, length, limit - paths.size)
    if paths.size + longest.size > limit {
      prove are_wanted(diagram.arrows, scope, paths + longest[..limit + 1 - paths.size])
      return Found { paths, stopped_after: length }
    }

    paths.extend(longest)
    length += 1
  }
}

spec fn is_empty_or_wanted(arrows: [Arrow], scope: Scope, path: [Arrow]) -> Bool {
  path.size == 0 or is_wanted(arrows, scope, path)
}

// Whether these are all the wanted paths of this length, once each.
spec fn are_all_of_length(
  arrows: [Arrow],
  scope: Scope,
  paths: [List<Arrow>],
  length: Int,
) -> Bool {
  has_no_repeats(paths)
    and (every path in paths {
      path.size == length and is_empty_or_wanted(arrows, scope, path)
    })
    and every path: List<Arrow> {
      if path.size == length and is_empty_or_wanted(arrows, scope, path) { paths.has(path) }
    }
}

// Adds one more arrow to each path, in every way. It gives up once it has more than `room`.
fn lengthen_all(
  diagram: Diagram,
  scope: Scope,
  paths: [List<Arrow>],
  length: Int,
  room: Int,
) -> List<List<Arrow>> {
  proved require length >= 0 and are_all_of_length(diagram.arrows, scope, paths, length)
  claim are_wanted(diagram.arrows, scope, result)
    and every long in result { long.size == length + 1 }
  claim if result.size <= room { are_all_of_length(diagram.arrows, scope, result, length + 1) }

  var longer = List<List<Arrow>>()
  for at, path in paths {
    invariant has_no_repeats(longer)
    invariant every long in longer {
      long.size == length + 1
        and is_wanted(diagram.arrows, scope, long)
        and paths[..at].has(long[..length])
    }

    invariant every long: List<Arrow> {
      if long.size == length + 1
          and is_wanted(diagram.arrows, scope, long)
          and paths[..at].has(long[..length]) {
        longer.has(long)
      }
    }

    longer.append(lengthen(diagram, scope, path))
    if longer.size > room { return longer }
  }

  prove every long: List<Arrow> {
    if long.size == length + 1 and is_wanted(diagram.arrows, scope, long) {
      paths.has(long[..length])
    }
  }

  longer
}

fn lengthen(diagram: Diagram, scope: Scope, path: [Arrow]) -> List<List<Arrow>> {
  proved require is_empty_or_wanted(diagram.arrows, scope, path)
  claim has_no_repeats(result)
  claim every long in result {
    long.size == path.size + 1
      and long[..path.size] == path
      and is_wanted(diagram.arrows, scope, long)
  }

  claim every long: List<Arrow> {
    if long.size == path.size + 1
        and long[..path.size] == path
        and is_wanted(diagram.arrows, scope, long) {
      result.has(long)
    }
  } by {
    // Such a path is this one and an arrow that can follow it.
    prove long == path + [long[path.size]] and can_follow(scope, path, long[path.size])
  }

  diagram.arrows.filter(arrow => can_follow(scope, path, arrow)).map(arrow => path + [arrow])
}

fn can_follow(scope: Scope, path: [Arrow], arrow: Arrow) -> Bool {
  if path.is_empty() { return scope.allows(arrow.from, arrow.to) }
  path[path.size - 1].to == arrow.from
    and scope.allows(path[0].from, arrow.to)
    and path.all(earlier => earlier.from != arrow.from and earlier.to != arrow.to)
}

proof fn start_is_wanted(arrows: [Arrow], scope: Scope, path: [Arrow], length: Int) {
  require is_wanted(arrows, scope, path) and 0 <= length <= path.size
  claim is_empty_or_wanted(arrows, scope, path[..length])
}
