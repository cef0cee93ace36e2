// Puts a finding into words for its reporter, with the working.
import json { Json }
import ./findings { Edition, Finding }
import ./significance { Comparison }
import ./state { State }
import ./verdicts { Evidence, Watch }
import ./working { ComparisonView, describe, explain, printed_margin }

pub data FindingView is Json {
  status: Text,
  summary: Text,
  watch: Watch,
  table_id: Text,
  year: Int,
  issue: Int?,
  earlier: Edition?,
  figures: ComparisonView?,
  working: List<Text>,
}

pub fn finding_view(state: State, finding: Finding) -> FindingView {
  claim result.year == finding.sources.year

  census_table = state.tables.get(finding.sources.table_id) else panic("a table is never deleted")
  comparison: Comparison? = match finding.verdict {
    :lead(evidence) => evidence.comparison
    :within_margin(compared) | :other_direction(compared) => compared
    :no_beat_total(_) | :no_reference_total(_) | :no_earlier_release | :no_release => none
  }

  FindingView {
    status: status_of(finding),
    summary: summary_of(finding, census_table.title),
    watch: finding.watch,
    table_id: finding.sources.table_id,
    year: finding.sources.year,
    issue: finding.sources.issue,
    earlier: finding.sources.earlier,
    figures: comparison.map(working.comparison_view),
    working: if comparison is some(compared) { steps(finding, compared) } else { [] },
  }
}

fn status_of(finding: Finding) -> Str {
  match finding.verdict {
    :lead(_) => "lead"
    :within_margin(_) => "within_margin"
    :other_direction(_) => "other_direction"
    :no_beat_total(_) | :no_reference_total(_) => "no_total"
    :no_earlier_release | :no_release => "no_release"
  }
}

fn summary_of(finding: Finding, title: Str) -> Text {
  year = finding.sources.year
  match finding.verdict {
    :lead(evidence) => headline(finding, title, evidence)
    :within_margin(_) => "The difference is no larger than its combined margin."
    :other_direction(_) => "The difference isn't in the direction that you watch."
    :no_beat_total(why) => "For {finding.beat_name} in {year}, {explain(why)}."
    :no_reference_total(why) => "For {reference_name(finding)}, {explain(why)}."
    :no_earlier_release => "There is no release before {year} to compare with."
    :no_release => "There is no release for {year}."
  }
}

fn reference_name(finding: Finding) -> Text {
  match finding.sources.earlier {
    some(earlier) => "{finding.beat_name} in {earlier.year}"
    none => "the city in {finding.sources.year}"
  }
}

fn percent_sign(comparison: Comparison) -> Str {
  if comparison.beat.base is none { "" } else { "%" }
}

fn headline(finding: Finding, title: Str, evidence: Evidence) -> Text {
  (shown, sign) = (working.printed(evidence.comparison), percent_sign(evidence.comparison))
  (ours, theirs) = ("{shown.beat}{sign}", "{shown.reference}{sign}")
  (year, is_higher) = (finding.sources.year, evidence.direction is :higher)
  subject = "{title} in {finding.beat_name}"
  match finding.sources.earlier {
    some(earlier) => "{subject} {if is_higher { "rose" } else { "fell" }} from {theirs} in {earlier.year} to {ours} in {year}."
    none => "{subject} stood at {ours} in {year}, {if is_higher { "above" } else { "below" }} the citywide {theirs}."
  }
}

fn steps(finding: Finding, comparison: Comparison) -> List<Text> {
  Comparison { beat, reference } = comparison
  shown = working.printed(comparison)
  (places, sign) = (shown.places, percent_sign(comparison))
  unit = if beat.base is none { "" } else { " points" }
  margins = "√({printed_margin(beat, places)}² + {printed_margin(reference, places)}²)"
  [
    "For {finding.beat_name} in {finding.sources.year}, {describe(beat, places)}.",
    "For {reference_name(finding)}, {describe(reference, places)}.",
    "The difference is {shown.beat}{sign} − {shown.reference}{sign} = {shown.difference}{unit}.",
    "The combined margin is {margins} = {shown.combined_margin}{unit}.",
  ]
}
