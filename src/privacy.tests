// Each of these plays a scene twice, with a secret of Ann's and without it. Everything that a
// colleague or the editor is sent has to be the same in both, byte for byte.
import settings
import sim
import server/auth
import server/http { Request, SignedIn }
import server/members
import server/saved_state
import server/scenarios
import server/two_worlds
import server/verbs { Verbs }
import ./accounts
import ./beats
import ./main as real
import ./newsroom {
  Desk, abc_rows, change_terms, desk_with_a_lead, draw, drawing, hire, only_interest, publish,
  try_to_watch, watch,
}
import ./refusals
import ./state { database, editor_role }

with scenarios

// `two_worlds` tries every word of a scene in each part of a path, which is too many for the three
// in the totals route. So this server has the real routes, but one table and year for that one.
fn main() {
  ceiling = accounts.Ceiling { max_members: 100 }
  with saved_state.Store = database.open(), settings.Given = settings.give(ceiling) {
    members.add_admin_from_env("EDITOR_NAME", "EDITOR_PASSWORD", database, editor_role)
    config = http.Config { staff_role: editor_role }
    http.serve(
      "127.0.0.1",
      8090,
      config,
      sign_in_on_a_tick,
      refusals.respond,
      add_routes,
      store: database.upkeep(),
    )
  }
}

// How long a write takes isn't hidden. The store compacts its journal after so many bytes, Ann's
// included, and that would set the two worlds' clocks apart for good. So each request begins on a
// tick, and every time in a reply can still be compared.
fn sign_in_on_a_tick(request: http.SignInRequest) -> auth.SignIn<Text> {
  sim.sleep(Duration.from_ms(tick_ms - Clock.now().ms() % tick_ms))
  real.sign_in(request)
}

const tick_ms = 50  // well over a write and a compaction together

fn add_routes(edit router: http.Router<Text>) {
  real.add_all_but_totals(edit router)
  router.read("GET /beats/:id/totals", show_totals)
}

fn show_totals(caller: SignedIn<Text>, request: Request, id: Str) -> beats.Totals {
  beats.show_totals(caller, request, id, "vacancy", 2024)
}

fn with_server(scene: fn()) { scenarios.run(main, settings: newsroom.settings, scene) }

type Secret =
  | new_beat
  | redrawn_beat
  | deleted_beat
  | new_interest
  | changed_interest
  | deleted_interest
  | dismissal

test "nobody can tell what Ann does at her desk, even after a reissue" {
  run_as_written()  // Shorter tests send each of these requests with damaged inputs.
  set_time_limit(30m)
  secret = each(Secret.all)
  two_worlds.run(with_server, worlds => {
    Desk { editor, ann, beat } = desk_with_a_lead()
    interest = only_interest(ann)
    bo = hire(editor, "bo")
    _ = watch(bo, draw(bo, "Docks", ["b"]), "count_rising")
    publish(editor, 2024, abc_rows([100, 300, 60]))
    correction = ann.get("/inbox").text_at("corrections.0.id")

    _ = worlds.secretly(owner: ann, outsiders: [bo, editor], () => match secret {
      :new_beat => ann.post("/beats", drawing("Docks", ["b"]))
      :redrawn_beat => ann.put("/beats/{beat}", drawing("Westside", ["c"]))
      :deleted_beat => ann.delete("/beats/{beat}")
      :new_interest => try_to_watch(ann, beat, "count_rising")
      :changed_interest => change_terms(ann, interest, `{"years_back":5,"at_least":10}`)
      :deleted_interest => ann.delete("/interests/{interest}")
      :dismissal => ann.delete("/corrections/{correction}")
    })

    publish(editor, 2024, abc_rows([100, 200, 60]))

    // `two_worlds` can't make this request up.
    for outsider in [bo, editor] {
      _ = outsider.put(
        "/me/password",
        `{"password":"ann password","new_password":"something longer"}`,
      )
    }
  })
}
