// The routes for a table's figures. A table has one release for each year, which can be reissued.
// postings.stet checks and saves what's posted, and postings.tests has these routes' tests.
import error
import json { Json }
import system
import server/http { Request, Response, SignedIn, Staff }
import server/verbs { Verbs }
import ./citywide { Citywide }
import ./delivery
import ./figures { AreaRow, area_rows }
import ./postings { Posting }
import ./refusals
import ./state { Release, TableId, Year, database }
import ./turns
import ./views { ReadingView }

pub fn add_routes(edit router: http.Router<Text>) {
  router.read("GET /tables/:table_id/releases/:year", show)

  // These check every reporter's leads again, so their time and memory grow with the newsroom. And
  // wrong leads stand until they're saved, so they wait for as long as other writes take.
  options = http.Options {
    max_body: refusals.max_release_body,
    cpu: 60s,
    memory: system.no_limit,
    time_limit: forever,
  }

  router.with(options, group => {
    group.write("PUT /tables/:table_id/releases/:year", post)
    group.write("DELETE /tables/:table_id/releases/:year", retract)
  })
}

data Receipt is Json { year: Int, issue: Int, citywide_rate: ReadingView }

data ReleaseView is Json {
  year: Int,
  issue: Int,
  posted_at: Moment,
  citywide_rate: ReadingView,
  citywide: Citywide?,
  rows: List<AreaRow>,
}

fn post(
  editor: Staff<Text>,
  request: Request,
  table_id: TableId,
  year: Year,
  posting: Posting,
) -> Response {
  turns.write(request, editor, is_release: true, (state, tx) => {
    status: u16 = if state.releases.has((table_id, year)) { 200 } else { 201 }
    receipt(status, year, postings.save(edit state, edit tx, table_id, year, posting).value)
  })
}

fn receipt(status: u16, year: Year, release: Release) -> Response {
  citywide_rate = views.reading_view(release.citywide_rate)
  http.json_of(status, Receipt { year, issue: release.issue, citywide_rate })
}

// This is for a release that was posted under the wrong table or year.
fn retract(editor: Staff<Text>, request: Request, table_id: TableId, year: Year) -> Response {
  turns.write(request, editor, is_release: true, (state, tx) => {
    release = error.found(state.releases.get((table_id, year)))
    state.retracted.put((table_id, year), release.issue)
    delivery.set_release(edit state, edit tx, table_id, year, none)
    http.empty(204)
  })
}

fn show(_: SignedIn<Text>, request: Request, table_id: TableId, year: Year) -> ReleaseView {
  database.read(request, state => {
    release = error.found(state.releases.get((table_id, year)))
    ReleaseView {
      year,
      issue: release.issue,
      posted_at: release.posted_at,
      citywide_rate: views.reading_view(release.citywide_rate),
      citywide: citywide.own_figures(release.value),
      rows: area_rows(release.rows, release.rows.keys()),
    }
  })
}
