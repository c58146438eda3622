// Finds a diagram's feedback loops, and classes them.
import ./arrow { Arrow, Direction, follow, is_even }
import ./diagram { Diagram }
import ./paths { Found, has_more_paths_than, is_path, is_shortest_first, is_wanted, search }

part proofs/loops

pub table Kind | letter: Str | label: Str {
  reinforcing  | "R"         | "Reinforcing"
  balancing    | "B"         | "Balancing"
}

pub spec fn is_loop(arrows: [Arrow], path: [Arrow]) -> Bool {
  is_path(arrows, path) and path[path.size - 1].to == path[0].from
}

// Whether the two are one loop, which may be read from different starts.
pub spec fn is_same_loop(one: [Arrow], other: [Arrow]) -> Bool {
  any start in 0..one.size { other == one[start..] + one[..start] }
}

pub fn kind_of(path: [Arrow]) -> Kind {
  claim (result == :reinforcing) == (path.count(arrow => arrow.sign == :opposite) % 2 == 0)
  claim result.label == if is_even(path) { "Reinforcing" } else { "Balancing" }

  if follow(path, :up) == :up { :reinforcing } else { :balancing }
}

// The same loop, read from its arrow at position `start`.
pub fn started_at(path: [Arrow], start: Size) -> List<Arrow> {
  require start < path.size
  claim is_same_loop(path, result)
  claim result[0] == path[start]

  // The label never contradicts the story. Wherever a change starts and whichever way it goes, it
  // comes back the same way round a reinforcing loop, and reversed round a balancing one.
  claim every change: Direction {
    (follow(result, change) == change) == (kind_of(path) == :reinforcing)
  }

  path[start..] + path[..start]
}

pub fn find_loops(diagram: Diagram, limit: u32 = paths.usual_limit) -> Found {
  // Everything that's found is a loop.
  claim every path in result.paths { is_loop(diagram.arrows, path) }

  // Every loop is found, wherever it starts.
  claim every path: List<Arrow> {
    if is_loop(diagram.arrows, path) and result.covers(path.size) {
      any listed in result.paths { is_same_loop(path, listed) }
    }
  } by {
    has_a_lowest_start(diagram.arrows, path)
  }

  // No loop is found twice, even from different starts.
  claim every j in 0..result.paths.size {
    every i in 0..j { not is_same_loop(result.paths[i], result.paths[j]) }
  } by {
    // Both start at their lowest id, and only one reading of a loop does.
    has_one_lowest_start(diagram.arrows, result.paths[i], result.paths[j])
  }

  // A loop's name is kept under its factors in this order, so an edit elsewhere can't lose it.
  claim every path in result.paths {
    every arrow in path { path[0].from <= arrow.to }
  }

  claim is_shortest_first(result.paths)
  claim every path in result.paths { result.covers(path.size) }
  claim if result.stopped_after is some(reached) {
    has_more_paths_than(diagram.arrows, :from_lowest_id, limit, reached + 1)
  }

  var found = search(diagram, :from_lowest_id, limit)
  found.paths.retain(path => path[path.size - 1].to == path[0].from)
  found
}
