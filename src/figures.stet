// Small areas, and the figures that a census table gives for them.
import format
import json { Json }
import ./refusals { invalid }

const area_letters = ascii_set_where(c => c is 'a'..='z' | 'A'..='Z' | '0'..='9' | '.' | '-' | '_')

// An area's code, such as a tract's GEOID. Spaces are refused, so that a stray one can't make a
// second area out of the same place.
pub type AreaId = Text
  where 1 <= it.size <= 64 and it.bytes.all(c => area_letters.has(c)),
    "must be 1 to 64 letters, digits, dots, hyphens or underscores"

pub const max_areas = 10_000

// A set, so that no area can be in it twice.
pub type Areas = Set<AreaId> where it.size <= max_areas

// A whole number, since only counts can be added across areas. The limit keeps a whole city's total
// under 2^53, where every JSON reader still has it exactly.
pub type Count = Int where 0 <= it <= 100_000_000_000

// One area's figures as they were posted, where none means missing. `base` is what the estimate is
// a share of, such as all the homes in an area if the estimate is its vacant ones.
pub data Row {
  estimate: Count? = none,
  margin: Count? = none,
  base: Count? = none,
  base_margin: Count? = none,
}

pub Row is Json { writes_null = true }

pub type Rows = Map<AreaId, Row>

// A row as it's posted and shown. A figure that's null or left out is missing.
pub data AreaRow { area: AreaId, figures: format.Flat<Row> }
pub AreaRow is Json

pub fn area_rows(rows: Rows, areas: [AreaId]) -> List<AreaRow> {
  areas.map(area => AreaRow { area, figures: format.Flat { value: rows.get(area) else Row {} } })
}

// A base is the whole that its estimate is part of, so a smaller one means swapped columns.
pub fn check_base(estimate: Count?, base: Count?, field: Str) {
  if estimate is some(part) and base is some(whole) and part > whole {
    fail invalid("{field}.base", "is less than the estimate")
  }
}

pub type Column = estimate | base

pub data Figure { value: Count, margin: Count }

// A value without its margin can't be tested, so it counts as missing too.
pub fn Row.figure(self, column: Column) -> Figure? {
  match column {
    :estimate => Figure { value: try @estimate, margin: try @margin }
    :base => Figure { value: try @base, margin: try @base_margin }
  }
}
