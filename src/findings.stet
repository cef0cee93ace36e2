// Works out what the current releases say about an interest.
import json
import ./figures { Areas }
import ./readings { Reading, reading_of }
import ./state { Interest, Release, State }
import ./verdicts { Verdict, Watch, judge }

pub data Edition is json.Json { year: Int, issue: Int }

// Which figures a finding rests on. `issue` is none if the year has no release, and `earlier` is
// the closest earlier release, for a watch that compares years.
pub data Sources { table_id: Text, year: Int, issue: Int?, earlier: Edition? }

// It has the beat's name as it was then, since a correction outlasts the beat that it's about.
pub data Finding { beat_name: Text, watch: Watch, sources: Sources, verdict: Verdict }

pub fn current_sources(state: State, table_id: Str, year: Int, watch: Watch) -> Sources {
  // A year with no release cites nothing, so no other year's reissue can put it out of date.
  release = state.releases.get((table_id, year))
    else return Sources { table_id, year, issue: none, earlier: none }

  var earlier: Edition? = none
  if watch.against is :earlier_year {
    for row in state.releases.all().under(table_id).before((table_id, year)).reversed().limit(1) {
      earlier = Edition { year: row.key().1, issue: row.value().issue }
    }
  }

  Sources { table_id, year, issue: release.issue, earlier }
}

pub fn find(state: State, reporter: Str, interest: Interest, year: Int) -> Finding {
  Interest { beat_id, table_id, watch } = interest
  beat = state.beats.get((reporter, beat_id)) else panic("an interest is deleted with its beat")
  sources = current_sources(state, table_id, year, watch)
  release = state.releases.get((table_id, year))
    else return Finding { beat_name: beat.name, watch, sources, verdict: :no_release }

  earlier = if sources.earlier is some(edition) {
    state.releases.get((table_id, edition.year))
  } else {
    none
  }

  Finding {
    beat_name: beat.name,
    watch,
    sources,
    verdict: assess(watch, beat.areas.value, release.value, earlier),
  }
}

fn assess(watch: Watch, areas: Areas, release: Release, earlier: Frozen<Release>?) -> Verdict {
  // A lead's figures are the beat's own, set against the same areas' earlier ones or the city's.
  claim if result is :lead(evidence) {
    reading_of(release.rows, areas, watch.measure) == :known(evidence.comparison.beat)
      and match watch.against {
        :city => release.citywide_rate == :known(evidence.comparison.reference)
        :earlier_year => earlier is some(before)
          and reading_of(before.rows, areas, watch.measure) == :known(evidence.comparison.reference)
      }
  }

  reference: Reading = match watch.against {
    :city => release.citywide_rate
    :earlier_year =>
      reading_of((earlier else return :no_earlier_release).rows, areas, watch.measure)
  }

  judge(watch, reading_of(release.rows, areas, watch.measure), reference)
}
