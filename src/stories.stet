// Puts a finding into words for its reporter, with the working.
import json { Json }
import ./findings { Edition, Finding }
import ./significance { Comparison }
import ./state { State }
import ./verdicts { Evidence, Watch }
import ./working { ComparisonView, QuantityView, explain, rounded }

pub data FindingView is Json {
  status: Text,
  summary: Text,
  watch: Watch,
  table_id: Text,
  year: Int,
  issue: Int?,
  earlier: Edition?,
  figures: ComparisonView?,
  working: List<Text>,
}

pub fn finding_view(state: State, finding: Finding) -> FindingView {
  claim result.year == finding.sources.year

  census_table = state.tables.get(finding.sources.table_id) else panic("a table is never deleted")
  comparison: Comparison? = match finding.verdict {
    :lead(evidence) => evidence.comparison
    :within_margin(compared) | :other_direction(compared) => compared
    :no_beat_total(_) | :no_reference_total(_) | :no_earlier_release | :no_release => none
  }

  figures = comparison.map(working.comparison_view)
  FindingView {
    status: status_of(finding),
    summary: summary_of(finding, census_table.title),
    watch: finding.watch,
    table_id: finding.sources.table_id,
    year: finding.sources.year,
    issue: finding.sources.issue,
    earlier: finding.sources.earlier,
    figures,
    working: if figures is some(shown) { steps(finding, shown) } else { [] },
  }
}

fn status_of(finding: Finding) -> Str {
  match finding.verdict {
    :lead(_) => "lead"
    :within_margin(_) => "within_margin"
    :other_direction(_) => "other_direction"
    :no_beat_total(_) | :no_reference_total(_) => "no_total"
    :no_earlier_release | :no_release => "no_release"
  }
}

fn summary_of(finding: Finding, title: Str) -> Text {
  year = finding.sources.year
  match finding.verdict {
    :lead(evidence) => headline(finding, title, evidence)
    :within_margin(_) => "The difference is no larger than its combined margin."
    :other_direction(_) => "The difference isn't in the direction that you watch."
    :no_beat_total(why) => "For {finding.beat_name} in {year}, {explain(why)}."
    :no_reference_total(why) => "For {reference_name(finding)}, {explain(why)}."
    :no_earlier_release => "There is no release before {year} to compare with."
    :no_release => "There is no release for {year}."
  }
}

fn reference_name(finding: Finding) -> Text {
  match finding.sources.earlier {
    some(earlier) => "{finding.beat_name} in {earlier.year}"
    none => "the city in {finding.sources.year}"
  }
}

fn amount(quantity: QuantityView) -> Text {
  "{rounded(quantity.value)}{if quantity.base is none { "" } else { "%" }}"
}

fn headline(finding: Finding, title: Str, evidence: Evidence) -> Text {
  figures = working.comparison_view(evidence.comparison)
  (ours, theirs) = (amount(figures.beat), amount(figures.reference))
  (year, is_higher) = (finding.sources.year, evidence.direction is :higher)
  subject = "{title} in {finding.beat_name}"
  match finding.sources.earlier {
    some(earlier) => "{subject} {if is_higher { "rose" } else { "fell" }} from {theirs} in {earlier.year} to {ours} in {year}."
    none => "{subject} stood at {ours} in {year}, {if is_higher { "above" } else { "below" }} the citywide {theirs}."
  }
}

fn steps(finding: Finding, figures: ComparisonView) -> List<Text> {
  ComparisonView { beat, reference, difference, combined_margin, .. } = figures
  unit = if beat.base is none { "" } else { " points" }
  margins = "√({rounded(beat.margin)}² + {rounded(reference.margin)}²)"
  [
    "For {finding.beat_name} in {finding.sources.year}, {working.describe(beat)}.",
    "For {reference_name(finding)}, {working.describe(reference)}.",
    "The difference is {amount(beat)} − {amount(reference)} = {rounded(difference)}{unit}.",
    "The combined margin is {margins} = {rounded(combined_margin)}{unit}.",
  ]
}
