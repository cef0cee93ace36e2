// What a release says about a set of areas: their count or rate, or why it can't say.
import ./figures { AreaId, Areas, Column, Count, Rows }
import ./significance { Quantity }
import ./totals { Total, add_up, is_total, missing_areas }

pub type Measure = count | rate

// `examples` has the first few of the `count` areas that lack a figure in this column.
pub data Missing { column: Column, count: Int, examples: List<Text> }

pub type Unknown = missing(Missing) | zero_base
pub type Reading = known(Quantity) | unknown(Unknown)

pub fn reading_of(rows: Rows, areas: Areas, measure: Measure) -> Reading {
  claim (result is :known(_))
    == (add_up(rows, areas, :estimate) is not none
      and (measure is :count or (add_up(rows, areas, :base) is some(base) and base.value > 0)))

  claim if result is :known(quantity) {
    add_up(rows, areas, :estimate) == quantity.estimate
      and quantity.base == if measure is :rate { add_up(rows, areas, :base) } else { none }
  }

  claim every quantity: Quantity {
    (result == :known(quantity)) == is_quantity(quantity, rows, areas, measure)
  }

  estimate = add_up(rows, areas, :estimate) else return :unknown(lacking(rows, areas, :estimate))
  if measure is :count { return :known(Quantity { estimate }) }

  base = add_up(rows, areas, :base) else return :unknown(lacking(rows, areas, :base))
  if base.value == 0 { :unknown(:zero_base) } else { :known(Quantity { estimate, base }) }
}

pub spec fn is_quantity(quantity: Quantity, rows: Rows, areas: Areas, measure: Measure) -> Bool {
  opaque
  is_total(quantity.estimate, rows, areas, :estimate) and match quantity.base {
    none => measure is :count
    some(base) => measure is :rate and is_total(base, rows, areas, :base)
  }
}

// Whether a quantity has just the figures in this area's row.
pub spec fn is_as_posted(quantity: Quantity, rows: Rows, area: AreaId, measure: Measure) -> Bool {
  opaque
  row = rows.get(area) else return false
  is_figure(quantity.estimate, row.estimate, row.margin) and match quantity.base {
    none => measure is :count
    some(base) => measure is :rate and is_figure(base, row.base, row.base_margin)
  }
}

spec fn is_figure(total: Total, value: Count?, margin: Count?) -> Bool {
  value is some(posted)
    and total.value == posted
    and margin is some(width)
    and total.squared_margin == width * width
}

pub proof fn one_area_is_as_posted(
  quantity: Quantity,
  rows: Rows,
  areas: Areas,
  area: AreaId,
  measure: Measure,
) {
  require areas.keys() == [area]
  claim is_quantity(quantity, rows, areas, measure) == is_as_posted(quantity, rows, area, measure)
}

fn lacking(rows: Rows, areas: Areas, column: Column) -> Unknown {
  missing = missing_areas(rows, areas, column)
  :missing(Missing { column, count: missing.size, examples: copy missing.first_items(5) })
}
