// Adds a column up over a set of areas.
import ./figures { AreaId, Areas, Column, Rows }

pub type Sum = Int where 0 <= it <= 1_000_000_000_000_000
pub type SumOfSquares = i128 where 0 <= it <= 100_000_000_000_000_000_000_000_000

// The total's margin is the root of `squared_margin`. It's kept squared so that it stays exact.
pub data Total { value: Sum, squared_margin: SumOfSquares }

// Returns none if any of the areas lacks its figure.
pub fn add_up(rows: Rows, areas: Areas, column: Column) -> Total? {
  claim (result is none) == any area in areas.keys() {
    posted_value(rows, area, column) is none or posted_margin(rows, area, column) is none
  }

  claim if result is some(total) {
    total.value == areas.keys().sum(area => posted_value(rows, area, column) else 0)
      and total.squared_margin
        == areas.keys().sum(area => square(posted_margin(rows, area, column) else 0))
  }

  claim every total: Total { (result == total) == is_total(total, rows, areas, column) }

  var value = 0, squared_margin: i128 = 0
  for area in areas {
    figure = try rows.get(area)?.figure(column)
    value += figure.value
    squared_margin += i128(figure.margin) * figure.margin
  }

  Total { value, squared_margin }
}

pub fn missing_areas(rows: Rows, areas: Areas, column: Column) -> List<Text> {
  areas.filter_map(area => if rows.get(area)?.figure(column) is none { area } else { none })
}

pub spec fn is_total(total: Total, rows: Rows, areas: Areas, column: Column) -> Bool {
  opaque
  total.value == areas.keys().sum(area => posted_value(rows, area, column) else 0)
    and total.squared_margin
      == areas.keys().sum(area => square(posted_margin(rows, area, column) else 0))
    and every area in areas.keys() {
      posted_value(rows, area, column) is not none and posted_margin(rows, area, column) is not none
    }
}

spec fn square(n: Int) -> Int { n * n }

spec fn posted_value(rows: Rows, area: AreaId, column: Column) -> Int? {
  row = try rows.get(area)
  match column {
    :estimate => row.estimate
    :base => row.base
  }
}

spec fn posted_margin(rows: Rows, area: AreaId, column: Column) -> Int? {
  row = try rows.get(area)
  match column {
    :estimate => row.margin
    :base => row.base_margin
  }
}
