fn chain(signs: [Sign]) -> List<Arrow> {
  List.filled_by(signs.size, at => Arrow { from: at, to: at + 1, sign: signs[at] })
}

test "each opposite arrow turns a change round" {
  expect follow(chain([:same, :same]), :up) == :up
  expect follow(chain([:same, :opposite]), :up) == :down
  expect follow(chain([:opposite]), :down) == :up
  expect follow(chain([:opposite, :same, :opposite]), :down) == :down
}
