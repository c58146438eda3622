// What a list of loops or routes leaves out, so that it never passes for the whole story.
import ./arrow { Arrow, FactorId }
import ./diagram { Diagram }
import ./loops { find_loops, is_loop, is_same_loop }
import ./paths { Found }
import ./routes { Routes, is_route }

pub type Omission =
  | nothing
  | exactly(count: Int)
  | at_least(count: Int)
  | unknown  // The search got to the chosen length, but stopped before it found any longer ones.
  | cut_short(reached: Int)  // The search stopped before the chosen length.

// What's left out of `found.up_to(longest)`.
pub fn omission(found: Found, longest: Int) -> Omission {
  spec longer = found.paths.size - found.paths.count(path => path.size <= longest)
  spec is_finished = found.stopped_after is none
  claim match result {
    :nothing => is_finished and longer == 0
    :exactly(count) => is_finished and count == longer > 0
    :at_least(count) => not is_finished and found.covers(longest) and count == longer > 0
    :unknown => not is_finished and found.covers(longest) and longer == 0
    :cut_short(reached) => found.stopped_after == reached and reached < longest
  }

  too_long = found.paths.count(path => path.size > longest)
  match found.stopped_after {
    none => if too_long == 0 { :nothing } else { :exactly(too_long) }
    some(reached) if reached < longest => :cut_short(reached)
    some(_) => if too_long == 0 { :unknown } else { :at_least(too_long) }
  }
}

// What to tell the reader of a list of `thing`s, on the page or in the handout. Where there are
// several lists, `which` tells them apart, as in " to the goal".
pub fn Omission.notice(self, thing: Str, which: Str = "") -> Text? {
  claim (result is none) == (self == :nothing)

  longer = "longer {thing}"
  match self {
    :nothing => none
    :exactly(count) => "This length leaves out {count.with_noun(longer)}{which}."
    :at_least(count) => "This length leaves out at least {count.with_noun(longer)}{which}."
    :unknown => "There may be {longer}s{which}. This diagram is too tangled to count them."
    :cut_short(length) => "This diagram is too tangled to search in full. These are all the {thing}s of up to {length.with_noun("arrow")}, and there may be longer ones."
  }
}

// A list that owns up to nothing has every loop in the diagram, of any length.
pub proof fn no_loop_is_left_out_in_silence(diagram: Diagram, limit: u32, longest: Int) {
  claim if find_loops(diagram, limit) returns found and omission(found, longest) == :nothing {
    every path: List<Arrow> {
      if is_loop(diagram.arrows, path) {
        any listed in found.up_to(longest) { is_same_loop(path, listed) }
      }
    }
  }
}

// The same goes for the routes between two factors.
pub proof fn no_route_is_left_out_in_silence(
  diagram: Diagram,
  from: FactorId,
  to: FactorId,
  limit: u32,
  longest: Int,
) {
  claim if Routes(diagram, from, limit) returns all
      and omission(all.found_to(to), longest) == :nothing {
    every path: List<Arrow> {
      if is_route(diagram.arrows, path, from, to) { all.to(to, longest).has(path) }
    }
  }
}
