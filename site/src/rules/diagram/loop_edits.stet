// Names loops. A loop is otherwise only found, and never edited.
part of diagram

// A blank name takes the loop's name away. A loop through a factor that has gone can't have one.
pub fn Diagram.name_loop(edit self, factors: List<FactorId>, typed: Str) {
  claim if unicode.trim(typed) == "" or not has_ids(@factors, factors) {
    @loop_name(factors) is none
  } else {
    @loop_name(factors) == unicode.trim(typed)
  }

  claim every other: List<FactorId> {
    other == factors or @loop_name(other) == (old self).loop_name(other)
  }

  claim @title == old @title and @factors == old @factors and @arrows == old @arrows
  claim @plan == old @plan

  if not has_ids(@factors, factors) { return }
  name = unicode.trim(typed)
  if name.is_empty() { _ = @loop_names.swap_remove(factors) } else { @loop_names[factors] = name }
}
