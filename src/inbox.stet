// The routes for a reporter's inbox.
import error
import format
import json { Json }
import server/http { Request, Response, SignedIn }
import server/verbs { Verbs }
import ./corrections { Correction }
import ./state { State, Year, database }
import ./stories { FindingView }
import ./working

pub fn add_routes(edit router: http.Router<Text>) {
  router.read("GET /inbox", show)
  router.read("GET /corrections", list_corrections)
  router.write("DELETE /corrections/:id", dismiss)
}

// `strength` is the difference divided by its combined margin, and is left out if that margin is 0.
data LeadView is Json {
  interest_id: Text,
  beat_id: Text,
  strength: F64?,
  finding: format.Flat<FindingView>,
}

data CorrectionView is Json {
  id: Text,
  at: Moment,
  kind: Text,
  cause: Text,
  interest_id: Text,
  was: FindingView,
  now: FindingView,
}

// The newest come first. If there are more, `next` is the `from` of GET /corrections.
data Corrections is Json { corrections: List<CorrectionView>, next: Text? }

data Inbox is Json { corrections: format.Flat<Corrections>, leads: List<LeadView> }

// Without a year, it shows the leads from each table's newest release.
data Wanted is http.Query { year: Year? }

fn show(caller: SignedIn<Text>, request: Request, wanted: Wanted) -> Inbox {
  database.read(request, state => Inbox {
    corrections: format.Flat { value: page_of_corrections(state, caller.id, "") },
    leads: ranked_leads(state, caller.id, wanted.year),
  })
}

fn ranked_leads(state: State, reporter: Str, wanted_year: Int?) -> List<LeadView> {
  var leads = List<LeadView>()
  for ((_, interest_id), interest) in state.interests.all().under(reporter).to_list() {
    year = wanted_year else state.years(interest.table_id).last() else continue
    finding = state.leads.get((reporter, interest_id, year)) else continue
    :lead(evidence) = finding.verdict else continue
    view = stories.finding_view(state, finding)
    leads.push(LeadView {
      interest_id,
      beat_id: interest.beat_id,
      strength: working.strength(evidence.comparison),
      finding: format.Flat { value: view },
    })
  }

  // The sort is stable, so a tie goes to the older interest.
  leads.sort_by(lead => -(lead.strength else F64.infinity()))
  leads
}

data Page is http.Query { from: Text = "" }

fn list_corrections(caller: SignedIn<Text>, request: Request, page: Page) -> Corrections {
  database.read(request, state => page_of_corrections(state, caller.id, page.from))
}

fn page_of_corrections(state: State, reporter: Str, cursor: Str) -> Corrections {
  newest_first = state.corrections.all().under(reporter).reversed()
  page =
    newest_first.page(cursor, 50, ((_, id), correction) => correction_view(state, id, correction))
  Corrections { corrections: page.items, next: page.next }
}

fn correction_view(state: State, id: Str, correction: Correction) -> CorrectionView {
  cause: Text = match correction.cause {
    :release(edition) => "Issue {edition.issue} of the {edition.year} release was posted."
    :retraction(year) => "The {year} release was retracted."
    :redrawn_beat => "You redrew the beat."
  }

  CorrectionView {
    id,
    at: correction.at,
    kind: correction.kind.name,
    cause,
    interest_id: correction.interest_id,
    was: stories.finding_view(state, correction.was),
    now: stories.finding_view(state, correction.now),
  }
}

fn dismiss(caller: SignedIn<Text>, request: Request, id: Str) -> Response {
  database.write(request, caller, (state, tx) => {
    _ = error.found(state.corrections.get((tx.user_id, id)))
    state.corrections.remove((tx.user_id, id))
    http.empty(204)
  })
}
