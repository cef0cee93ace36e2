// The routes for a reporter's interests, each of which watches one table for one beat.
import error
import format
import json { Json }
import server/http { Request, Response, SignedIn }
import server/verbs { Verbs }
import ./delivery
import ./findings
import ./refusals { invalid }
import ./significance { Comparison }
import ./starts
import ./state { Interest, State, TableId, database }
import ./stories { FindingView, StartView }
import ./terms { SentTerms, Terms, TermsView }
import ./turns
import ./verdicts { Watch }

pub fn add_routes(edit router: http.Router<Text>) {
  router.read("GET /interests", list)
  router.read("GET /interests/:id", show)
  router.write("POST /interests", create)
  router.write("PUT /interests/:id", change_terms)
  router.write("DELETE /interests/:id", delete)
}

data NewInterest is Json {
  beat_id: Text,
  table_id: TableId,
  watch: Watch,
  terms: format.Flat<SentTerms>,
}

// `latest` is what the table's newest release says, whether or not that's a lead. `start_with` is
// there just when it is one.
pub data InterestView is Json {
  id: Text,
  beat_id: Text,
  table_id: Text,
  watch: Watch,
  terms: format.Flat<TermsView>,
  latest: FindingView? = none,
  start_with: List<StartView>? = none,
}

pub data InterestList is Json { interests: List<InterestView> }

fn brief_view(id: Str, interest: Interest) -> InterestView {
  InterestView {
    id,
    beat_id: interest.beat_id,
    table_id: interest.table_id,
    watch: interest.watch,
    terms: format.Flat { value: interest.terms.view() },
  }
}

fn full_view(state: State, reporter: Str, id: Str, interest: Interest) -> InterestView {
  // I'm only pointed to areas of my own beat, which bear out what the newest release now says.
  claim if result.start_with is some(entries) {
    state.years(interest.table_id).last() is some(newest)
      and state.beats.row((reporter, interest.beat_id)) is some(own)
      and every entry in entries {
        own.areas.has(entry.area) and any comparison: Comparison {
          starts.bears_out(
            state.releases,
            findings.find(state, reporter, interest, newest),
            entry.area,
            comparison,
          )
        }
      }
  }

  year = state.years(interest.table_id).last() else return brief_view(id, interest)
  finding = findings.find(state, reporter, interest, year)
  beat =
    state.beats.get((reporter, interest.beat_id)) else panic("an interest is deleted with its beat")
  title = stories.title_of(state, finding)
  InterestView {
    ..brief_view(id, interest),
    latest: stories.finding_view(state, finding),
    start_with: starts.pick(state.releases, beat, finding)
      .map(picked => stories.start_views(finding, title, picked)),
  }
}

fn terms_for(watch: Watch, sent: SentTerms) -> Terms {
  if watch.against is :city and sent.years_back is not none {
    fail invalid("years_back", "can't be given for a watch against the city")
  }

  sent.with_defaults()
}

fn check_unique(state: State, reporter: Str, id: Str, interest: Interest) {
  if state.interests.has_conflict((reporter, id), interest) {
    fail error.conflict("you already have that interest", code: "duplicate")
  }
}

fn create(caller: SignedIn<Text>, request: Request, new: NewInterest) -> Response {
  terms = terms_for(new.watch, new.terms.value)
  interest = Interest { beat_id: new.beat_id, table_id: new.table_id, watch: new.watch, terms }
  turns.write(request, caller, (state, tx) => {
    if not state.beats.has((tx.user_id, new.beat_id)) {
      fail error.not_found("you have no such beat")
    }

    if not state.tables.has(new.table_id) { fail error.not_found("there is no such table") }

    id = tx.new_id()
    check_unique(state, tx.user_id, id, interest)
    delivery.set_interest(edit state, edit tx, tx.user_id, id, interest)
    http.json_of(201, full_view(state, tx.user_id, id, interest))
  })
}

fn change_terms(caller: SignedIn<Text>, request: Request, id: Str, sent: SentTerms) -> Response {
  turns.write(request, caller, (state, tx) => {
    saved = error.found(state.interests.get((tx.user_id, id)))
    interest = Interest { ..saved, terms: terms_for(saved.watch, sent) }
    check_unique(state, tx.user_id, id, interest)
    delivery.set_interest(edit state, edit tx, tx.user_id, id, interest)
    http.json_of(200, full_view(state, tx.user_id, id, interest))
  })
}

fn delete(caller: SignedIn<Text>, request: Request, id: Str) -> Response {
  turns.write(request, caller, (state, tx) => {
    _ = error.found(state.interests.get((tx.user_id, id)))
    state.remove_interest(tx.user_id, id)
    http.empty(204)
  })
}

fn list(caller: SignedIn<Text>, request: Request) -> InterestList {
  database.read(request, state => list_for(state, caller.id))
}

pub fn list_for(state: State, reporter: Str) -> InterestList {
  InterestList {
    interests: state.interests.keys_in(:under(reporter)).map(((_, id)) => {
      brief_view(id, state.interests.get((reporter, id)) else panic("it was just listed"))
    }),
  }
}

fn show(caller: SignedIn<Text>, request: Request, id: Str) -> InterestView {
  error.found(database.read(request, state => view_for(state, caller.id, id)))
}

pub fn view_for(state: State, reporter: Str, id: Str) -> InterestView? {
  full_view(state, reporter, id, try state.interests.get((reporter, id)))
}
