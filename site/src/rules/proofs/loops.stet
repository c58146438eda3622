part of loops

// A loop can be read from its lowest id, which is how the search finds it.
proof fn has_a_lowest_start(arrows: [Arrow], path: [Arrow]) {
  require is_loop(arrows, path)
  claim any turned: List<Arrow> {
    is_same_loop(path, turned)
      and is_loop(arrows, turned)
      and is_wanted(arrows, :from_lowest_id, turned)
  }

  start = lowest_at(path)
  turned = path[start..] + path[..start]

  // It's still a loop when it's read from there.
  turning_keeps_a_loop(arrows, path, start)

  // This is the reading that the claim asks for.
  prove is_same_loop(path, turned) and is_wanted(arrows, :from_lowest_id, turned)
}

// No other reading of it starts there.
proof fn has_one_lowest_start(arrows: [Arrow], one: [Arrow], other: [Arrow]) {
  require is_loop(arrows, one) and is_wanted(arrows, :from_lowest_id, one)
  require is_loop(arrows, other) and is_wanted(arrows, :from_lowest_id, other)
  claim if is_same_loop(one, other) { one == other }
}

proof fn turning_keeps_a_loop(arrows: [Arrow], path: [Arrow], start: Int) {
  require is_loop(arrows, path) and 0 <= start < path.size
  claim is_loop(arrows, path[start..] + path[..start])
}

spec fn lowest_at(path: [Arrow]) -> Int {
  require path.size > 0
  claim 0 <= result < path.size and every arrow in path { path[result].from <= arrow.from }

  last = path.size - 1
  if last == 0 { return 0 }
  earlier = lowest_at(path[..last])
  if path[last].from < path[earlier].from { last } else { earlier }
}
