import ./helpers { Link, brute_force, letters, linked, sketch, tangle }

fn listed(arrows: Str) -> List<Text> {
  find_loops(sketch(arrows)).paths.map(path => "{kind_of(path).letter} {letters(path)}")
}

test "a loop is reinforcing with no or two opposite arrows, and balancing with one or three" {
  expect listed("A+B B+C C+A") == ["R ABCA"]
  expect listed("A+B B-C~ C+A") == ["B ABCA"]
  expect listed("A-B B-C C+A") == ["R ABCA"]
  expect listed("A-B B-C C-A") == ["B ABCA"]
}

test "a figure of eight is two loops, and a diamond is none" {
  expect listed("C+B B-C A+B B+A") == ["B BCB", "R ABA"]
  expect listed("A+B A+C B+D C+D").is_empty()
  expect find_loops(Diagram()).paths.is_empty()
}

test "the two ways round the same factors are different loops" {
  expect listed("A+B B+C C+A A-C C+B B+A")[3..] == ["R ABCA", "B ACBA"]
}

test "eight factors that all affect each other have 16,064 loops, and all are found" {
  // There are C(8, k) × (k - 1)! loops of k arrows.
  found = find_loops(tangle(8), limit: 40_000)
  expect found.stopped_after is none and found.paths.size == 16_064
  expect found.up_to(3).size == 28 + 112
}

test "a loop of k arrows stands for its k readings" (links: List<Link>) {
  diagram = linked(links)
  var readings = List<Text>()
  for path in find_loops(diagram).paths {
    for start in 0..path.size { readings.push(letters(started_at(path, start))) }
  }

  expect readings.sorted()
    == brute_force(diagram, is_closed: true).map(path => letters(path)).sorted()
}
