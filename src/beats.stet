// The routes for a reporter's beats. Each key begins with the caller's id, so someone else's beat
// gets 404, as if it didn't exist.
import error
import json { Json }
import server/http { Request, Response, SignedIn }
import server/verbs { Verbs }
import ./delivery
import ./figures { AreaId, AreaRow, area_rows }
import ./readings { reading_of }
import ./refusals
import ./state { Beat, State, TableId, Title, Year, database }
import ./turns
import ./views { ReadingView }

pub fn add_routes(edit router: http.Router<Text>) {
  router.read("GET /beats", list)
  router.read("GET /beats/:id", show)
  router.write("DELETE /beats/:id", delete)

  // Redrawing checks each of the beat's leads again, which takes most of a second at the limits.
  router.with(http.Options { max_body: refusals.max_beat_body, cpu: 10s }, group => {
    group.write("POST /beats", create)
    group.write("PUT /beats/:id", redraw)
  })
}

// This is apart from the rest so that privacy.tests can leave it out.
pub fn add_totals_route(edit router: http.Router<Text>) {
  router.read("GET /beats/:id/totals/:table_id/:year", show_totals)
}

type BeatAreas = List<AreaId>
  where 1 <= Set.of(it).size <= 2_500, "must have 1 to 2500 different areas"

data Drawing is Json { name: Title, areas: BeatAreas }

// The areas are sorted, so that one territory is always shown the same way.
fn Drawing.beat(self) -> Beat {
  Beat { name: @name, areas: Frozen.of(Set.of(@areas.sorted())) }
}

pub data BeatSummary is Json { id: Text, name: Text, area_count: Int }
pub data BeatList is Json { beats: List<BeatSummary> }
pub data BeatDetail is Json { id: Text, name: Text, areas: List<AreaId> }

fn summary(id: Str, beat: Beat) -> BeatSummary {
  BeatSummary { id, name: beat.name, area_count: beat.areas.size }
}

fn create(caller: SignedIn<Text>, request: Request, drawing: Drawing) -> Response {
  beat = drawing.beat()
  turns.write(request, caller, (state, tx) => {
    id = tx.new_id()
    state.beats.insert((tx.user_id, id), beat)
    http.json_of(201, summary(id, beat))
  })
}

fn redraw(caller: SignedIn<Text>, request: Request, id: Str, drawing: Drawing) -> Response {
  beat = drawing.beat()
  turns.write(request, caller, (state, tx) => {
    _ = error.found(state.beats.get((tx.user_id, id)))
    delivery.redraw_beat(edit state, edit tx, tx.user_id, id, beat)
    http.json_of(200, summary(id, beat))
  })
}

fn delete(caller: SignedIn<Text>, request: Request, id: Str) -> Response {
  turns.write(request, caller, (state, tx) => {
    _ = error.found(state.beats.get((tx.user_id, id)))
    state.remove_beat(tx.user_id, id)
    http.empty(204)
  })
}

fn list(caller: SignedIn<Text>, request: Request) -> BeatList {
  database.read(request, state => list_for(state, caller.id))
}

pub fn list_for(state: State, reporter: Str) -> BeatList {
  BeatList {
    beats: state.beats.keys_in(:under(reporter)).map(((_, id)) => {
      summary(id, state.beats.get((reporter, id)) else panic("it was just listed"))
    }),
  }
}

fn show(caller: SignedIn<Text>, request: Request, id: Str) -> BeatDetail {
  error.found(database.read(request, state => detail_for(state, caller.id, id)))
}

pub fn detail_for(state: State, reporter: Str, id: Str) -> BeatDetail? {
  beat = try state.beats.get((reporter, id))
  BeatDetail { id, name: beat.name, areas: beat.areas.keys() }
}

pub data Totals is Json { issue: Int, count: ReadingView, rate: ReadingView, rows: List<AreaRow> }

pub fn show_totals(
  caller: SignedIn<Text>,
  request: Request,
  id: Str,
  table_id: TableId,
  year: Year,
) -> Totals {
  error.found(database.read(request, state => totals_for(state, caller.id, id, table_id, year)))
}

// Has the rows behind a beat's totals, so that a reporter can check the sums by hand.
pub fn totals_for(state: State, reporter: Str, id: Str, table_id: Str, year: Int) -> Totals? {
  areas = (try state.beats.get((reporter, id))).areas
  release = try state.releases.get((table_id, year))
  Totals {
    issue: release.issue,
    count: views.reading_view(reading_of(release.rows, areas.value, :count)),
    rate: views.reading_view(reading_of(release.rows, areas.value, :rate)),
    rows: area_rows(release.rows, areas.keys()),
  }
}
