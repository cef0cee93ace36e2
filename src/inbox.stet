// The routes for a reporter's inbox.
import error
import format
import json { Json }
import server/http { Request, Response, SignedIn }
import server/verbs { Verbs }
import ./corrections { Correction }
import ./in_step { has_lead, is_in_step, is_newest }
import ./state { State, Year, database }
import ./stories { FindingView }
import ./turns
import ./views

pub fn add_routes(edit router: http.Router<Text>) {
  router.read("GET /inbox", show)
  router.read("GET /corrections", list_corrections)
  router.write("DELETE /corrections/:id", dismiss)
}

// `strength` is the difference divided by its combined margin, and is left out if that margin is 0.
pub data LeadView is Json {
  interest_id: Text,
  beat_id: Text,
  strength: F64?,
  finding: format.Flat<FindingView>,
}

data CorrectionView is Json {
  id: Text,
  at: Moment,
  kind: Text,
  cause: Text,
  interest_id: Text,
  was: FindingView,
  now: FindingView,
}

// The newest come first. If there are more, `next` is the `from` of GET /corrections.
data Corrections is Json { corrections: List<CorrectionView>, next: Text? }

data Inbox is Json { corrections: format.Flat<Corrections>, leads: List<LeadView> }

// Without a year, it shows the leads from each table's newest release.
data Wanted is http.Query { year: Year? }

fn show(caller: SignedIn<Text>, request: Request, wanted: Wanted) -> Inbox {
  database.read(request, state => Inbox {
    corrections: format.Flat { value: page_of_corrections(state, caller.id, "") },
    leads: ranked_leads(state, caller.id, wanted.year),
  })
}

pub fn ranked_leads(state: State, reporter: Str, wanted_year: Int?) -> List<LeadView> {
  // I'm never offered a lead that the figures, as they now stand, don't give for my own beat.
  claim if is_in_step(state) {
    every lead in result {
      is_due(state, reporter, lead.interest_id, lead.finding.value.year)
    }
  }

  // And I'm offered each one that a table's newest release gives.
  claim if is_in_step(state) and wanted_year is none {
    every id: Text, year: Int {
      if is_due(state, reporter, id, year) and is_news(state, reporter, id, year) {
        any lead in result { lead.interest_id == id and lead.finding.value.year == year }
      }
    }
  }

  spec own = state.interests.keys_in(:under(reporter))
  found = lead_for_each(state, reporter, wanted_year)
  prove if is_in_step(state) and wanted_year is none {
    every i in 0..own.size {
      every year: Int {
        if is_due(state, reporter, own[i].1, year) and is_news(state, reporter, own[i].1, year) {
          found[i] is some(lead)
            and lead.interest_id == own[i].1
            and lead.finding.value.year == year
        }
      }
    }
  }

  prove every id: Text, year: Int {
    if is_due(state, reporter, id, year) {
      any key in own { key.1 == id }
    }
  }

  prove if is_in_step(state) and wanted_year is none {
    every id: Text, year: Int {
      if is_due(state, reporter, id, year) and is_news(state, reporter, id, year) {
        any each in found {
          each is some(lead) and lead.interest_id == id and lead.finding.value.year == year
        }
      }
    }
  }

  rank(found)
}

fn rank(found: [LeadView?]) -> List<LeadView> {
  claim every lead in result {
    any each in found { identical(each, some(lead)) }
  }

  claim every each in found {
    each is none or any lead in result { identical(each, some(lead)) }
  }

  var leads: List<LeadView> = found.filter_map(lead => lead)

  // The sort is stable, so a tie goes to the older interest.
  leads.sort_by(lead => -(lead.strength else F64.infinity()))
  leads
}

pub fn lead_for_each(state: State, reporter: Str, wanted_year: Int?) -> List<LeadView?> {
  state.interests.keys_in(:under(reporter))
    .map(((_, id)) => lead_for(state, reporter, id, wanted_year))
}

fn lead_for(state: State, reporter: Str, id: Str, wanted_year: Int?) -> LeadView? {
  claim if is_in_step(state) and result is some(lead) {
    lead.interest_id == id and is_due(state, reporter, id, lead.finding.value.year)
  }

  claim if is_in_step(state) and wanted_year is none {
    every year: Int {
      if is_due(state, reporter, id, year) and is_news(state, reporter, id, year) {
        result is some(lead) and lead.finding.value.year == year
      }
    }
  }

  interest = state.interests.get((reporter, id)) else panic("the caller found this interest")
  year = try (wanted_year else state.years(interest.table_id).last())
  finding = try state.leads.get((reporter, id, year))
  :lead(evidence) = finding.verdict else return none
  LeadView {
    interest_id: id,
    beat_id: interest.beat_id,
    strength: views.strength(evidence.comparison),
    finding: format.Flat { value: stories.finding_view(state, finding) },
  }
}

spec fn is_due(state: State, reporter: Str, id: Str, year: Int) -> Bool {
  opaque
  state.interests.row((reporter, id)) is some(interest)
    and state.beats.row((reporter, interest.beat_id)) is some(beat)
    and has_lead(interest, beat, state.releases, year)
}

spec fn is_news(state: State, reporter: Str, id: Str, year: Int) -> Bool {
  opaque
  state.interests.row((reporter, id)) is some(interest)
    and is_newest(state.releases, interest.table_id, year)
}

data Page is http.Query { from: Text = "" }

fn list_corrections(caller: SignedIn<Text>, request: Request, page: Page) -> Corrections {
  database.read(request, state => page_of_corrections(state, caller.id, page.from))
}

fn page_of_corrections(state: State, reporter: Str, cursor: Str) -> Corrections {
  newest_first = state.corrections.all().under(reporter).reversed()
  page =
    newest_first.page(cursor, 50, ((_, id), correction) => correction_view(state, id, correction))
  Corrections { corrections: page.items, next: page.next }
}

fn correction_view(state: State, id: Str, correction: Correction) -> CorrectionView {
  cause: Text = match correction.cause {
    :release(edition) => "Issue {edition.issue} of the {edition.year} release was posted."
    :retraction(year) => "The {year} release was retracted."
    :redrawn_beat => "You redrew the beat."
    :changed_interest => "You changed the interest."
  }

  CorrectionView {
    id,
    at: correction.at,
    kind: correction.kind.name,
    cause,
    interest_id: correction.interest_id,
    was: stories.finding_view(state, correction.was),
    now: stories.finding_view(state, correction.now),
  }
}

fn dismiss(caller: SignedIn<Text>, request: Request, id: Str) -> Response {
  turns.write(request, caller, (state, tx) => {
    _ = error.found(state.corrections.get((tx.user_id, id)))
    state.corrections.remove((tx.user_id, id))
    http.empty(204)
  })
}
