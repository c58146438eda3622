import ./rules/catalog
import ./rules/loops { find_loops }

fn titles(diagram: Diagram) -> Text {
  found = catalog.entries(diagram, find_loops(diagram).paths)
  found.map(entry => "{entry.tag} {entry.name else "?"}").join(", ")
}

test "each example has just the loops that it names" {
  expect all().map(titles) == [
    "B1 Catching up, R1 Rework, B2 More hands, R2 Burnout, R3 Exodus",
    "B1 More lanes, B2 Filling the space, R1 Empty buses, R2 Moving out",
    "B1 Staffing up, R1 Word of mouth, B2 Growing pains",
  ]
}
