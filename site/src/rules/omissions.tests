import ./helpers { tangle }

test "a finished search counts what's left out exactly" {
  // Four factors have 6 loops of two arrows, 8 of three and 6 of four.
  found = find_loops(tangle(4))
  expect [2, 3, 4, 5].map(longest => omission(found, longest))
    == [:exactly(14), :exactly(6), :nothing, :nothing]
}

test "a search that stopped says so at every length" {
  // This stops after three arrows. A has 1 route to B of one arrow, 3 of two and 6 of three.
  found = Routes(tangle(5), from: 0, limit: 63).found_to(1)
  expect [1, 2, 3, 4].map(longest => omission(found, longest))
    == [:at_least(9), :at_least(6), :unknown, :cut_short(3)]
}
