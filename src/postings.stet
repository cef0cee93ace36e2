// Checks what an editor posts for a year, and saves it as that year's release.
import error
import json { Json }
import time
import server/saved_state { Tx }
import ./citywide { Citywide, is_near_sum }
import ./delivery
import ./figures { AreaId, AreaRow, Areas, Row, Rows, check_base, max_areas }
import ./readings { Reading, reading_of }
import ./refusals { invalid }
import ./significance { Quantity }
import ./state { Release, State, TableId, Year, first_census }

type PostedRows = List<AreaRow> where 1 <= it.size <= max_areas

// `use_table_areas` mends a year that was posted under a wrong list of areas, and
// `use_rows_for_citywide` gives up the year's own citywide figures.
pub data Posting {
  rows: PostedRows,
  citywide: Citywide?,
  use_table_areas: Bool = false,
  use_rows_for_citywide: Bool = false,
}

pub Posting is Json

// Returns the year's release, which is the one that it had if the figures are the same.
pub fn save(
  edit state: State,
  edit tx: Tx,
  table_id: TableId,
  year: Year,
  posting: Posting,
) -> Frozen<Release> {
  // The saved rows are the posted ones. The citywide rate is the city's own if that was posted, and
  // is otherwise worked out from all of the year's areas.
  claim if succeeds { state.tables.row(table_id) is not none }
  claim if succeeds and state.tables.row(table_id) is some(declared) {
    areas = areas_for(posting, (old state).releases.row((table_id, year)), declared.areas.value)
    rows = rows_of(posting.rows, areas, declared.areas.value)
    state.releases.row((table_id, year)) is some(saved)
      and saved.rows == rows
      and known(saved.citywide_rate) == known(match posting.citywide {
        some(own) => own.rate()
        none => reading_of(rows, areas, :rate)
      })
  }

  // A posted year neither gains nor loses an area, however its table has been declared since,
  // unless the editor asks. Then it has just the table's areas, as a new year does.
  claim if succeeds and state.releases.row((table_id, year)) is some(saved) {
    every area: AreaId {
      saved.rows.has(area) == match (old state).releases.row((table_id, year)) {
        some(before) if not posting.use_table_areas => before.rows.has(area)
        else => state.tables.row(table_id) is some(declared) and declared.areas.has(area)
      }
    }
  }

  // No beat is set against a city that its own rows belie, unless the editor has confirmed it.
  claim if succeeds and posting.citywide is some(own) and own.confirmed != true {
    is_near_sum(own.estimate, posting.rows.map(row => row.figures.value.estimate))
      and is_near_sum(own.base, posting.rows.map(row => row.figures.value.base))
  }

  // A year's own citywide figures aren't dropped unless the editor asks. Otherwise a posting
  // without any replaces only a release that had none, or whose rows added up to them.
  claim if succeeds
      and posting.citywide is none
      and not posting.use_rows_for_citywide
      and (old state).releases.row((table_id, year)) is some(before) {
    before.citywide_rate is :unknown(:missing(_))
      or before.citywide_rate == reading_of(before.rows, Set.of(before.rows.keys()), :rate)
  }

  declared = error.found(state.tables.get(table_id)).areas
  previous = state.releases.get((table_id, year))
  if previous is none { check_new_year(year, tx.now) }
  city = areas_for(posting, previous, declared.value)
  rows = rows_of(posting.rows, city, declared.value)
  citywide.check(posting.citywide, posting.use_rows_for_citywide, posting.rows, previous)
  citywide_rate = citywide.rate_for(posting.citywide, rows, city)
  if previous is some(same) and has_figures(same.value, rows, citywide_rate) { return same }

  issue = state.last_issue((table_id, year)) + 1
  release = Frozen.of(Release { issue, posted_at: tx.now, rows, citywide_rate })
  delivery.set_release(edit state, edit tx, table_id, year, release)
  release
}

fn check_new_year(year: Year, now: Moment) {
  this_year = time.date(now).year
  if year < first_census or year > this_year {
    fail invalid("year", "must be from {first_census}, the first census, to {this_year}")
  }
}

// The areas that a posting is checked against, and that its citywide rate is added up over.
fn areas_for(posting: Posting, previous: Frozen<Release>?, declared: Areas) -> Areas {
  if posting.use_table_areas { return declared }
  Set.of((previous else return declared).rows.keys())
}

// Returns a row for every area of the city. One that wasn't posted has all of its figures missing.
// `declared` is the table's areas today, and only chooses the words of a refusal.
fn rows_of(posted: [AreaRow], city: Areas, declared: Areas) -> Rows {
  claim if succeeds {
    every row in posted { result.get(row.area) == row.figures.value }
  }

  claim if succeeds {
    every area, row in result {
      row == Row {} or any each in posted { each.area == area }
    }
  }

  claim if succeeds {
    every area: AreaId { result.has(area) == city.has(area) }
  }

  var rows = Map<AreaId, Row>()
  for index, row in posted {
    if not city.has(row.area) {
      fail invalid(
        "rows[{index}].area",
        if declared.has(row.area) {
          "isn't one of this year's areas. To give the year the table's, set use_table_areas to true"
        } else {
          "isn't one of the table's areas"
        },
      )
    }

    if rows.has(row.area) { fail invalid("rows[{index}].area", "is listed twice") }
    check_base(row.figures.value.estimate, row.figures.value.base, "rows[{index}]")
    rows[row.area] = row.figures.value
  }

  for area in city { _ = rows.get_or_insert(area, Row {}) }

  rows
}

// A city that lacks a figure names a few such areas. Which ones depends on the order that they were
// listed in, so that isn't compared.
fn has_figures(release: Release, rows: Rows, citywide_rate: Reading) -> Bool {
  release.rows == rows and match (release.citywide_rate, citywide_rate) {
    (:unknown(:missing(_)), :unknown(:missing(_))) => true
    (posted, new) => posted == new
  }
}

spec fn known(reading: Reading) -> Quantity? {
  if reading is :known(quantity) { quantity } else { none }
}
