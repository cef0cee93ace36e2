// The routes for census tables, which editors declare and everyone in the newsroom can read.
import error
import json { Json }
import server/http { Request, Response, SignedIn, Staff }
import server/verbs { Verbs }
import ./figures { AreaId, max_areas }
import ./refusals
import ./state { CensusTable, TableId, Title, database }
import ./turns

pub fn add_routes(edit router: http.Router<Text>) {
  router.read("GET /tables", list)
  router.read("GET /tables/:table_id", show)
  router.with(http.Options { max_body: refusals.max_table_body }, group => {
    group.write("PUT /tables/:table_id", declare)
  })
}

type CityAreas = List<AreaId>
  where 1 <= Set.of(it).size <= max_areas, "must have 1 to 10000 different areas"

data Declaration is Json { title: Title, areas: CityAreas }

data TableSummary is Json { id: Text, title: Text, years: List<Int> }
data TableList is Json { tables: List<TableSummary> }
data TableDetail is Json { id: Text, title: Text, years: List<Int>, areas: List<Text> }

fn declare(editor: Staff<Text>, request: Request, table_id: TableId, new: Declaration) -> Response {
  declared = CensusTable { title: new.title, areas: Frozen.of(Set.of(new.areas)) }
  turns.write(request, editor, (state, _) => {
    status: u16 = if state.tables.has(table_id) { 200 } else { 201 }
    state.tables.put(table_id, declared)
    http.json_of(status, TableSummary {
      id: table_id,
      title: new.title,
      years: state.years(table_id),
    })
  })
}

fn list(_: SignedIn<Text>, request: Request) -> TableList {
  database.read(request, state => {
    tables = state.tables.all().to_list().map(((id, found)) => {
      TableSummary { id, title: found.title, years: state.years(id) }
    })

    TableList { tables }
  })
}

fn show(_: SignedIn<Text>, request: Request, table_id: TableId) -> TableDetail {
  database.read(request, state => {
    found = error.found(state.tables.get(table_id))
    TableDetail {
      id: table_id,
      title: found.title,
      years: state.years(table_id),
      areas: found.areas.map(area => area),
    }
  })
}
