import ./figures { AreaId, Row }

fn sample() -> Rows {
  Map.of_pairs([
    ("a", Row { estimate: 10, margin: 3, base: 100, base_margin: 5 }),
    ("b", Row { estimate: 20, margin: 4, base: 200, base_margin: 12 }),
    ("zero", Row { estimate: 0, margin: 12 }),
    ("no-margin", Row { estimate: 7 }),
    ("no-estimate", Row { margin: 7 }),
  ])
}

fn total_of(areas: [Text], column: Column = :estimate) -> Total? {
  add_up(sample(), Set.of(areas.map(area => area)), column)
}

test "values are added, and so are the squares of their margins" {
  expect total_of(["a", "b"]) == Total { value: 30, squared_margin: 25 }
  expect total_of(["a", "b"], :base) == Total { value: 300, squared_margin: 169 }
}

test "an area that's listed twice counts once" {
  expect total_of(["a", "b", "a"]) == Total { value: 30, squared_margin: 25 }
}

test "a zero is a figure, and keeps its margin" {
  expect total_of(["a", "zero"]) == Total { value: 10, squared_margin: 153 }
}

test "one missing figure leaves no total" {
  lacking = each("no-margin", "no-estimate", "not-listed")
  expect total_of(["a", lacking, "b"]) is none
  expect missing_areas(sample(), Set.of(["a", lacking, "b"]), :estimate) == [lacking]
  expect total_of(["a", "zero"], :base) is none
}

test "the largest city is added exactly" {
  areas: Areas = Set.of(List.filled_by(10_000, i => "{i}"))
  largest = Row { estimate: 100_000_000_000, margin: 100_000_000_000 }
  var rows = Map<AreaId, Row>()
  for area in areas { rows[area] = largest }
  expect add_up(rows, areas, :estimate)
    == Total { value: 1_000_000_000_000_000, squared_margin: 100_000_000_000_000_000_000_000_000 }
}
