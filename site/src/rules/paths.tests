import ./helpers { Link, SmallId, brute_force, letters, linked, sketch, tangle }

test "paths come shortest first, and don't return to their start" {
  found = search(sketch("A+B B+C C+A A+C C+B"), :leaving(0), 100)
  expect found.paths.map(path => letters(path)) == ["AB", "AC", "ABC", "ACB"]
  expect found.stopped_after is none
}

test "a search that runs out of room keeps whole lengths only" {
  // From one of five factors, there are 4 paths of one arrow, 12 of two, 24 of three and 24 of
  // four.
  expect search(tangle(5), :leaving(0), 64).stopped_after is none
  found = search(tangle(5), :leaving(0), 63)
  expect found.stopped_after == 3 and found.paths.size == 40
  expect found.covers(3) and not found.covers(4)
}

test "the search agrees with trying every order" (links: List<Link>, start: SmallId) {
  diagram = linked(links)
  expected = brute_force(diagram, is_closed: false).filter(path => path[0].from == start)
  found = search(diagram, :leaving(start), usual_limit).paths
  expect found.map(path => letters(path)).sorted() == expected.map(path => letters(path)).sorted()
}

type SmallLimit = u32 where it <= 64

test "a search stops at the last length that fits" (links: List<Link>, limit: SmallLimit) {
  diagram = linked(links)
  all = brute_force(diagram, is_closed: false).filter(path => path[0].from == 0)
  too_long = [1, 2, 3, 4].first_where(length => all.count(path => path.size <= length) > limit)
  found = search(diagram, :leaving(0), limit)
  expect found.stopped_after == too_long.map(length => length - 1)
  expect found.paths.size == all.count(path => path.size < (too_long else 5))
}

test "a length is kept if it fits exactly" {
  limits: List<u32> = [0, 3, 4, 15, 16, 39, 40]
  expect limits.filter_map(limit => search(tangle(5), :leaving(0), limit).stopped_after)
    == [0, 0, 1, 1, 2, 2, 3]
}
