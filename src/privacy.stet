// Proves that what a reporter reads doesn't depend on anyone else's desk. Nothing calls this code.
import ./beats
import ./inbox
import ./interests
import ./state { State }

// Whether two states have the same census tables, and the same rows of this reporter's. Everyone
// else's rows, and all corrections, may differ in any way.
spec fn look_alike(a: State, b: State, reporter: Str) -> Bool {
  identical(a.tables, b.tables)
    and identical(a.releases, b.releases)
    and (every id: Text {
      identical(a.beats.row((reporter, id)), b.beats.row((reporter, id)))
    })
    and (every id: Text {
      identical(a.interests.row((reporter, id)), b.interests.row((reporter, id)))
    })
    and every id: Text, year: Int {
      identical(a.leads.row((reporter, id, year)), b.leads.row((reporter, id, year)))
    }
}

pub fn beats_ignore_others(
  a: State,
  b: State,
  reporter: Str,
  id: Str,
  table_id: Str,
  year: Int,
) -> ProofOnly<Bool> fails nothing {
  claim if look_alike(a, b, reporter) { result }

  proof if look_alike(a, b, reporter) {
    same_keys(a.beats.keys_in(:under(reporter)), b.beats.keys_in(:under(reporter)))
  }

  lists = (beats.list_for(a, reporter), beats.list_for(b, reporter))
  details = (beats.detail_for(a, reporter, id), beats.detail_for(b, reporter, id))
  totals = (
    beats.totals_for(a, reporter, id, table_id, year),
    beats.totals_for(b, reporter, id, table_id, year),
  )
  proof_only(
    identical(lists.0, lists.1)
      and identical(details.0, details.1)
      and identical(totals.0, totals.1)
  )
}

pub fn interests_ignore_others(a: State, b: State, reporter: Str, id: Str) -> ProofOnly<Bool>
    fails nothing {
  claim if look_alike(a, b, reporter) { result }

  proof if look_alike(a, b, reporter) {
    same_keys(a.interests.keys_in(:under(reporter)), b.interests.keys_in(:under(reporter)))
  }

  lists = (interests.list_for(a, reporter), interests.list_for(b, reporter))
  views = (interests.view_for(a, reporter, id), interests.view_for(b, reporter, id))
  proof_only(identical(lists.0, lists.1) and identical(views.0, views.1))
}

pub fn leads_ignore_others(a: State, b: State, reporter: Str, year: Int?) -> ProofOnly<Bool>
    fails nothing {
  claim if look_alike(a, b, reporter) { result }

  proof if look_alike(a, b, reporter) {
    same_keys(a.interests.keys_in(:under(reporter)), b.interests.keys_in(:under(reporter)))
  }

  found = (inbox.lead_for_each(a, reporter, year), inbox.lead_for_each(b, reporter, year))
  prove if look_alike(a, b, reporter) { identical(found.0, found.1) }
  leads = (inbox.ranked_leads(a, reporter, year), inbox.ranked_leads(b, reporter, year))
  proof_only(identical(leads.0, leads.1))
}

proof fn same_keys(a: [(Text, Text)], b: [(Text, Text)]) {
  require every i in 1..a.size { a[i - 1] < a[i] }
  require every i in 1..b.size { b[i - 1] < b[i] }
  require every key in a { b.has(key) }
  require every key in b { a.has(key) }
  claim identical(a, b)

  same_members_sorted(a, b, (x, y) => x < y)
}
