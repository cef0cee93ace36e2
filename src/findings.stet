// Works out what the current releases say about an interest.
import json
import server/store
import ./figures { Areas }
import ./readings { Reading, is_quantity, reading_of }
import ./significance { Comparison }
import ./state { Interest, Beat, Release, State }
import ./terms { Terms }
import ./verdicts { Verdict, Watch, is_wanted, judge }

pub data Edition is json.Json { year: Int, issue: Int }

// Which figures a finding rests on. `issue` is none if the year has no release, and `earlier` is
// the release that it's compared with, for a watch that compares years.
pub data Sources { table_id: Text, year: Int, issue: Int?, earlier: Edition? }

// It has the beat's name and the interest's terms as they were then, since a correction outlasts
// both.
pub data Finding {
  beat_name: Text,
  watch: Watch,
  terms: Terms = Terms {},
  sources: Sources,
  verdict: Verdict,
}

pub fn current_sources(
  state: State,
  table_id: Str,
  year: Int,
  watch: Watch,
  terms: Terms,
) -> Sources {
  claim result.table_id == table_id and result.year == year
  claim are_current(result, state.releases, watch, terms)

  // A year with no release cites nothing, so no other year's reissue can put it out of date.
  release = state.releases.get((table_id, year))
    else return Sources { table_id, year, issue: none, earlier: none }

  var earlier: Edition? = none
  if watch.against is :earlier_year
      and baseline_year(state, table_id, year, terms) is some(before)
      and state.releases.get((table_id, before)) is some(baseline) {
    earlier = Edition { year: before, issue: baseline.issue }
  }

  Sources { table_id, year, issue: release.issue, earlier }
}

fn baseline_year(state: State, table_id: Str, year: Int, terms: Terms) -> Int? {
  match terms.years_back {
    some(years_back) => year - years_back
    none => state.years(table_id).last_where(other => other < year)
  }
}

pub fn find(state: State, reporter: Str, interest: Interest, year: Int) -> Finding {
  claim state.beats.row((reporter, interest.beat_id)) is some(own)
    and is_right(result, interest, own, state.releases, year)

  // If I say how far to look back, no other year ever stands in.
  claim if interest.terms.years_back is some(years_back) {
    match result.sources.earlier {
      some(edition) => edition.year + years_back == year
      none => result.verdict is :no_earlier_release | :no_release
    }
  }

  Interest { beat_id, table_id, watch, terms } = interest
  beat = state.beats.get((reporter, beat_id)) else panic("an interest is deleted with its beat")
  sources = current_sources(state, table_id, year, watch, terms)
  release = state.releases.get((table_id, year))
    else return Finding { beat_name: beat.name, watch, terms, sources, verdict: :no_release }

  earlier = earlier_release(state.releases, sources)
  Finding {
    beat_name: beat.name,
    watch,
    terms,
    sources,
    verdict: assess(watch, terms, beat.areas.value, release.value, earlier),
  }
}

pub fn earlier_release(releases: Releases, sources: Sources) -> Frozen<Release>? {
  releases.get((sources.table_id, (try sources.earlier).year))
}

pub fn assess(
  watch: Watch,
  terms: Terms,
  areas: Areas,
  release: Release,
  earlier: Frozen<Release>?,
) -> Verdict {
  // A lead's figures are the beat's own, set against the same areas' earlier ones or the city's.
  claim if result is :lead(evidence) {
    reading_of(release.rows, areas, watch.measure) == :known(evidence.comparison.beat)
      and match watch.against {
        :city => release.citywide_rate == :known(evidence.comparison.reference)
        :earlier_year => earlier is some(before)
          and reading_of(before.rows, areas, watch.measure) == :known(evidence.comparison.reference)
      }
  }

  // And there's a lead just when those figures differ as watched.
  claim if result is :lead(evidence) {
    is_story(evidence.comparison, watch, terms, areas, release, earlier)
  }

  claim every comparison: Comparison {
    if is_story(comparison, watch, terms, areas, release, earlier) { result is :lead(_) }
  }

  reference: Reading = match watch.against {
    :city => release.citywide_rate
    :earlier_year =>
      reading_of((earlier else return :no_earlier_release).rows, areas, watch.measure)
  }

  judge(watch, terms, reading_of(release.rows, areas, watch.measure), reference)
}

pub type Releases = store.Table<(Text, Int), Frozen<Release>>

// Whether this is what these releases say about the interest, for that beat and year.
pub spec fn is_right(
  finding: Finding,
  interest: Interest,
  beat: Beat,
  releases: Releases,
  year: Int,
) -> Bool {
  opaque
  Finding { beat_name, watch, terms, sources, verdict } = finding
  beat_name == beat.name
    and watch == interest.watch
    and terms == interest.terms
    and sources.table_id == interest.table_id
    and sources.year == year
    and are_current(sources, releases, watch, terms)
    and match verdict {
      :lead(evidence) => is_supported(evidence.comparison, sources, releases, watch, terms, beat)
      else => every comparison: Comparison {
        not is_supported(comparison, sources, releases, watch, terms, beat)
      }
    }
}

// Whether the releases that `sources` names make this comparison a story for the beat.
pub spec fn is_supported(
  comparison: Comparison,
  sources: Sources,
  releases: Releases,
  watch: Watch,
  terms: Terms,
  beat: Beat,
) -> Bool {
  release = releases.row((sources.table_id, sources.year)) else return false
  earlier = if sources.earlier is some(edition) {
    releases.row((sources.table_id, edition.year))
  } else {
    none
  }

  is_story(comparison, watch, terms, beat.areas.value, release.value, earlier)
}

// Whether these are the areas' exact figures, and differ as watched by more than their margin.
spec fn is_story(
  comparison: Comparison,
  watch: Watch,
  terms: Terms,
  areas: Areas,
  release: Release,
  earlier: Frozen<Release>?,
) -> Bool {
  opaque
  is_wanted(watch, terms, comparison)
    and is_quantity(comparison.beat, release.rows, areas, watch.measure)
    and match watch.against {
      :city => release.citywide_rate == :known(comparison.reference)
      :earlier_year => earlier is some(before)
        and is_quantity(comparison.reference, before.rows, areas, watch.measure)
    }
}

// Whether these cite the year's current issue, and for a watch that compares years, that of the
// release just `years_back` earlier, or without that term, of the closest earlier one.
pub spec fn are_current(sources: Sources, releases: Releases, watch: Watch, terms: Terms) -> Bool {
  Sources { table_id, year, issue, earlier } = sources
  issue == releases.row((table_id, year))?.issue
    and if issue is none or watch.against is :city {
      earlier is none
    } else if terms.years_back is some(years_back) {
      match earlier {
        some(edition) => edition.year == year - years_back
          and releases.row((table_id, edition.year))?.issue == edition.issue
        none => every other: Int {
          if other == year - years_back { releases.row((table_id, other)) is none }
        }
      }
    } else if earlier is some(edition) {
      edition.year < year
        and releases.row((table_id, edition.year))?.issue == edition.issue
        and every other: Int {
          if edition.year < other < year { releases.row((table_id, other)) is none }
        }
    } else {
      every other: Int {
        if other < year { releases.row((table_id, other)) is none }
      }
    }
}
