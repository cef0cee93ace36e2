// The routes for a reporter's inbox.
import format
import json { Json }
import server/http { Request, SignedIn }
import server/verbs { Verbs }
import ./state { State, Year, database }
import ./stories { FindingView }
import ./working

pub fn add_routes(edit router: http.Router<Text>) { router.read("GET /inbox", show) }

// `strength` is the difference divided by its combined margin, and is left out if that margin is 0.
data LeadView is Json {
  interest_id: Text,
  beat_id: Text,
  strength: F64?,
  finding: format.Flat<FindingView>,
}

data Inbox is Json { leads: List<LeadView> }

// Without a year, it shows the leads from each table's newest release.
data Wanted is http.Query { year: Year? }

fn show(caller: SignedIn<Text>, request: Request, wanted: Wanted) -> Inbox {
  database.read(request, state => Inbox { leads: ranked_leads(state, caller.id, wanted.year) })
}

fn ranked_leads(state: State, reporter: Str, wanted_year: Int?) -> List<LeadView> {
  var leads = List<LeadView>()
  for ((_, interest_id), interest) in state.interests.all().under(reporter).to_list() {
    year = wanted_year else state.years(interest.table_id).last() else continue
    finding = state.leads.get((reporter, interest_id, year)) else continue
    :lead(evidence) = finding.verdict else continue
    view = stories.finding_view(finding, stories.names_of(state, reporter, interest))
    leads.push(LeadView {
      interest_id,
      beat_id: interest.beat_id,
      strength: working.strength(evidence.comparison),
      finding: format.Flat { value: view },
    })
  }

  // The sort is stable, so a tie goes to the older interest.
  leads.sort_by(lead => -(lead.strength else F64.infinity()))
  leads
}
