// The routes for a table's figures. A table has one release for each year, which can be reissued.
import big { Integer }
import error
import format
import json { Json }
import system
import time
import server/http { Request, Response, SignedIn, Staff }
import server/saved_state { Tx }
import server/verbs { Verbs }
import ./delivery
import ./figures { AreaId, Areas, Count, Row, Rows, max_areas }
import ./readings { Reading, reading_of }
import ./refusals { invalid }
import ./significance { Quantity }
import ./state { Release, State, TableId, Year, database, first_census }
import ./totals { Total }
import ./turns
import ./working { ReadingView }

pub fn add_routes(edit router: http.Router<Text>) {
  router.read("GET /tables/:table_id/releases/:year", show)

  // These check every reporter's leads again, so their time and memory grow with the newsroom. And
  // wrong leads stand until they're saved, so they wait for as long as other writes take.
  options = http.Options {
    max_body: refusals.max_release_body,
    cpu: 60s,
    memory: system.no_limit,
    time_limit: forever,
  }

  router.with(options, group => {
    group.write("PUT /tables/:table_id/releases/:year", post)
    group.write("DELETE /tables/:table_id/releases/:year", retract)
  })
}

// A figure that's null or left out is missing.
pub data AreaRow { area: AreaId, figures: format.Flat<Row> }
pub AreaRow is Json

// The city's own published figures, which usually have a narrower margin than the sum of its areas.
// `confirmed` says that they're right, however far they are from that sum.
data Citywide is Json {
  estimate: Count,
  margin: Count,
  base: Count,
  base_margin: Count,
  confirmed: Bool = false,
}

type PostedRows = List<AreaRow> where 1 <= it.size <= max_areas

// `use_table_areas` mends a year that was posted under a wrong list of areas, and
// `use_rows_for_citywide` gives up the year's own citywide figures.
data Posting is Json {
  rows: PostedRows,
  citywide: Citywide?,
  use_table_areas: Bool = false,
  use_rows_for_citywide: Bool = false,
}

data Receipt is Json { year: Int, issue: Int, citywide_rate: ReadingView }

data ReleaseView is Json {
  year: Int,
  issue: Int,
  posted_at: Moment,
  citywide_rate: ReadingView,
  citywide: Row?,
  rows: List<AreaRow>,
}

fn check_new_year(year: Year, now: Moment) {
  this_year = time.date(now).year
  if year < first_census or year > this_year {
    fail invalid("year", "must be from {first_census}, the first census, to {this_year}")
  }
}

// A base is the whole that its estimate is part of, so a smaller one means swapped columns.
fn check_base(row: Row, field: Str) {
  if row.estimate is some(estimate) and row.base is some(base) and estimate > base {
    fail invalid("{field}.base", "is less than the estimate")
  }
}

// Returns a row for every area of the city. One that wasn't posted has all of its figures missing.
// `declared` is the table's areas today, and only chooses the words of a refusal.
fn rows_of(posted: [AreaRow], city: Areas, declared: Areas) -> Rows {
  claim if succeeds {
    every row in posted { result.get(row.area) == row.figures.value }
  }

  claim if succeeds {
    every area, row in result {
      row == Row {} or any each in posted { each.area == area }
    }
  }

  claim if succeeds {
    every area: AreaId { result.has(area) == city.has(area) }
  }

  var rows = Map<AreaId, Row>()
  for index, row in posted {
    if not city.has(row.area) {
      fail invalid(
        "rows[{index}].area",
        if declared.has(row.area) {
          "isn't one of this year's areas. To give the year the table's, set use_table_areas to true"
        } else {
          "isn't one of the table's areas"
        },
      )
    }

    if rows.has(row.area) { fail invalid("rows[{index}].area", "is listed twice") }
    check_base(row.figures.value, "rows[{index}]")
    rows[row.area] = row.figures.value
  }

  for area in city { _ = rows.get_or_insert(area, Row {}) }

  rows
}

// Catches a dropped or an extra digit in a citywide figure. `parts` has what each row gives for it.
fn check_sum(figure: Count, parts: [Count?], field: Str) {
  claim succeeds == is_near_sum(figure, parts)

  if parts.all(part => part is none) { return }
  sum = parts.sum(part => Int(part else 0))
  if 2 * figure < sum or figure > 2 * sum {
    fail invalid(
      field,
      "is {figure}, which is under half or over twice the rows' sum of {sum}. If it's right, set confirmed to true",
    )
  }
}

fn published_rate(citywide: Citywide) -> Reading {
  claim if succeeds { (result is :known(_)) == (citywide.base > 0) }
  claim if succeeds and result is :known(rate) {
    rate.estimate.value == citywide.estimate
      and rate.estimate.squared_margin == citywide.margin * citywide.margin
      and rate.base is some(total)
      and total.value == citywide.base
      and total.squared_margin == citywide.base_margin * citywide.base_margin
  }

  Citywide { estimate, margin, base, base_margin, .. } = citywide
  row = Row { estimate, margin, base, base_margin }
  check_base(row, "citywide")
  reading_of(Map.of_pairs([("city", row)]), Set.of(["city"]), :rate)
}

// The figures that `published_rate` made this from. A base of zero leaves no record of them.
fn published_figures(rate: Reading) -> Row? {
  :known(quantity) = rate else return none
  (estimate, base) = (quantity.estimate, try quantity.base)
  Row {
    estimate: estimate.value,
    margin: whole_margin(estimate),
    base: base.value,
    base_margin: whole_margin(base),
  }
}

fn whole_margin(total: Total) -> Count {
  root = Integer.from_i128(total.squared_margin).magnitude.sqrt()
  Int(root.to_u64() else panic("it's the square of one posted margin"))
}

// Whether its citywide figures, with their margins, aren't just what its rows add up to. Posted
// ones are never missing.
fn has_own_citywide(release: Release) -> Bool {
  release.citywide_rate is not :unknown(:missing(_))
    and release.citywide_rate != reading_of(release.rows, Set.of(release.rows.keys()), :rate)
}

fn check_choice_of_citywide(posting: Posting, previous: Frozen<Release>?) {
  if posting.use_rows_for_citywide {
    if posting.citywide is not none {
      fail invalid("use_rows_for_citywide", "can't be true beside citywide")
    }
  } else if posting.citywide is none and previous is some(saved) and has_own_citywide(saved.value) {
    fail invalid(
      "citywide",
      "is needed, since this release has the city's own figures. To use the rows' sums instead, send \"use_rows_for_citywide\": true",
    )
  }
}

fn post(
  editor: Staff<Text>,
  request: Request,
  table_id: TableId,
  year: Year,
  posting: Posting,
) -> Response {
  turns.write(request, editor, is_alone: true, (state, tx) => {
    status: u16 = if state.releases.has((table_id, year)) { 200 } else { 201 }
    receipt(status, year, save(edit state, edit tx, table_id, year, posting).value)
  })
}

// The areas that a posting is checked against, and that its citywide rate is added up over.
fn areas_for(posting: Posting, previous: Frozen<Release>?, declared: Areas) -> Areas {
  if posting.use_table_areas { return declared }
  Set.of((previous else return declared).rows.keys())
}

fn save(
  edit state: State,
  edit tx: Tx,
  table_id: TableId,
  year: Year,
  posting: Posting,
) -> Frozen<Release> {
  // The saved rows are the posted ones. The citywide rate is the city's own if that was posted, and
  // is otherwise worked out from all of the year's areas.
  claim if succeeds { state.tables.row(table_id) is not none }
  claim if succeeds and state.tables.row(table_id) is some(declared) {
    areas = areas_for(posting, (old state).releases.row((table_id, year)), declared.areas.value)
    rows = rows_of(posting.rows, areas, declared.areas.value)
    state.releases.row((table_id, year)) is some(saved)
      and saved.rows == rows
      and known(saved.citywide_rate) == known(match posting.citywide {
        some(own) => published_rate(own)
        none => reading_of(rows, areas, :rate)
      })
  }

  // A posted year neither gains nor loses an area, however its table has been declared since,
  // unless the editor asks. Then it has just the table's areas, as a new year does.
  claim if succeeds and state.releases.row((table_id, year)) is some(saved) {
    every area: AreaId {
      saved.rows.has(area) == match (old state).releases.row((table_id, year)) {
        some(before) if not posting.use_table_areas => before.rows.has(area)
        else => state.tables.row(table_id) is some(declared) and declared.areas.has(area)
      }
    }
  }

  // No beat is set against a city that its own rows belie, unless the editor has confirmed it.
  claim if succeeds and posting.citywide is some(own) and not own.confirmed {
    is_near_sum(own.estimate, posting.rows.map(row => row.figures.value.estimate))
      and is_near_sum(own.base, posting.rows.map(row => row.figures.value.base))
  }

  // A year's own citywide figures aren't dropped unless the editor asks. Otherwise a posting
  // without any replaces only a release that had none, or whose rows added up to them.
  claim if succeeds
      and posting.citywide is none
      and not posting.use_rows_for_citywide
      and (old state).releases.row((table_id, year)) is some(before) {
    before.citywide_rate is :unknown(:missing(_))
      or before.citywide_rate == reading_of(before.rows, Set.of(before.rows.keys()), :rate)
  }

  declared = error.found(state.tables.get(table_id)).areas
  previous = state.releases.get((table_id, year))
  if previous is none { check_new_year(year, tx.now) }
  city = areas_for(posting, previous, declared.value)
  rows = rows_of(posting.rows, city, declared.value)
  check_choice_of_citywide(posting, previous)
  if posting.citywide is some(own) and not own.confirmed {
    check_sum(
      own.estimate,
      posting.rows.map(row => row.figures.value.estimate),
      "citywide.estimate",
    )
    check_sum(own.base, posting.rows.map(row => row.figures.value.base), "citywide.base")
  }

  citywide_rate = match posting.citywide {
    some(citywide) => published_rate(citywide)
    none => reading_of(rows, city, :rate)
  }

  if previous is some(same) and has_figures(same.value, rows, citywide_rate) { return same }

  issue = state.last_issue((table_id, year)) + 1
  release = Frozen.of(Release { issue, posted_at: tx.now, rows, citywide_rate })
  delivery.set_release(edit state, edit tx, table_id, year, release)
  release
}

// Whether a figure is from half to twice the sum of the parts that are given, or none is.
spec fn is_near_sum(figure: Int, parts: [Count?]) -> Bool {
  sum = parts.sum(part => part else 0)
  (sum <= 2 * figure and figure <= 2 * sum) or every part in parts { part is none }
}

spec fn known(reading: Reading) -> Quantity? {
  if reading is :known(quantity) { quantity } else { none }
}

// A city that lacks a figure names a few such areas. Which ones depends on the order that they were
// listed in, so that isn't compared.
fn has_figures(release: Release, rows: Rows, citywide_rate: Reading) -> Bool {
  release.rows == rows and match (release.citywide_rate, citywide_rate) {
    (:unknown(:missing(_)), :unknown(:missing(_))) => true
    (posted, new) => posted == new
  }
}

fn receipt(status: u16, year: Year, release: Release) -> Response {
  citywide_rate = working.reading_view(release.citywide_rate)
  http.json_of(status, Receipt { year, issue: release.issue, citywide_rate })
}

// This is for a release that was posted under the wrong table or year.
fn retract(editor: Staff<Text>, request: Request, table_id: TableId, year: Year) -> Response {
  turns.write(request, editor, is_alone: true, (state, tx) => {
    release = error.found(state.releases.get((table_id, year)))
    state.retracted.put((table_id, year), release.issue)
    delivery.set_release(edit state, edit tx, table_id, year, none)
    http.empty(204)
  })
}

pub fn area_rows(rows: Rows, areas: [AreaId]) -> List<AreaRow> {
  areas.map(area => AreaRow { area, figures: format.Flat { value: rows.get(area) else Row {} } })
}

fn show(_: SignedIn<Text>, request: Request, table_id: TableId, year: Year) -> ReleaseView {
  database.read(request, state => {
    release = error.found(state.releases.get((table_id, year)))
    ReleaseView {
      year,
      issue: release.issue,
      posted_at: release.posted_at,
      citywide_rate: working.reading_view(release.citywide_rate),
      citywide: if has_own_citywide(release.value) {
        published_figures(release.citywide_rate)
      } else {
        none
      },
      rows: area_rows(release.rows, release.rows.keys()),
    }
  })
}
