// Puts a finding into words for its reporter, with the working.
import format
import json { Json }
import ./figures { AreaId }
import ./findings { Edition, Finding }
import ./fraction { Fraction }
import ./printing { printed_margin, printed_value }
import ./rounding { Rounded, round, round_root }
import ./significance { Comparison, Quantity }
import ./starts { Start }
import ./state { State }
import ./terms { Confidence, TermsView, posted_confidence, z_score }
import ./totals { Total }
import ./verdicts { Evidence, Watch }
import ./views { ComparisonView, explain }

pub data FindingView is Json {
  status: Text,
  summary: Text,
  watch: Watch,
  terms: format.Flat<TermsView>,
  table_id: Text,
  year: Int,
  issue: Int?,
  earlier: Edition?,
  figures: ComparisonView?,
  working: List<Text>,
}

pub fn finding_view(state: State, finding: Finding) -> FindingView {
  claim result.year == finding.sources.year

  comparison: Comparison? = match finding.verdict {
    :lead(evidence) => evidence.comparison
    :within_margin(compared)
      | :other_direction(compared)
      | :below_confidence(compared)
      | :too_small(compared) => compared
    :no_beat_total(_) | :no_reference_total(_) | :no_earlier_release | :no_release => none
  }

  FindingView {
    status: status_of(finding),
    summary: summary_of(finding, title_of(state, finding)),
    watch: finding.watch,
    terms: format.Flat { value: finding.terms.view() },
    table_id: finding.sources.table_id,
    year: finding.sources.year,
    issue: finding.sources.issue,
    earlier: finding.sources.earlier,
    figures: comparison.map(views.comparison_view),
    working: if comparison is some(compared) { steps(finding, compared) } else { [] },
  }
}

pub data StartView is Json { area: AreaId, difference: F64, summary: Text }

pub fn start_views(finding: Finding, title: Str, starts: [Start]) -> List<StartView> {
  claim result.size == starts.size
    and every i in 0..starts.size { result[i].area == starts[i].area }

  starts.map(start => StartView {
    area: start.area,
    difference: views.comparison_view(start.evidence.comparison).difference,
    summary: headline(finding, title, "area {start.area}", start.evidence),
  })
}

pub fn title_of(state: State, finding: Finding) -> Text {
  (state.tables.get(finding.sources.table_id) else panic("a table is never deleted")).title
}

fn status_of(finding: Finding) -> Str {
  match finding.verdict {
    :lead(_) => "lead"
    :within_margin(_) => "within_margin"
    :other_direction(_) => "other_direction"
    :below_confidence(_) => "below_confidence"
    :too_small(_) => "too_small"
    :no_beat_total(_) | :no_reference_total(_) => "no_total"
    :no_earlier_release | :no_release => "no_release"
  }
}

fn summary_of(finding: Finding, title: Str) -> Text {
  year = finding.sources.year
  match finding.verdict {
    :lead(evidence) => headline(finding, title, finding.beat_name, evidence)
    :within_margin(_) => "The difference is no larger than its combined margin."
    :other_direction(_) => "The difference isn't in the direction that you watch."
    :below_confidence(_) =>
      "The difference is no larger than its margin at {finding.terms.confidence}% confidence."
    :too_small(_) => "The difference is smaller than the least that you asked for."
    :no_beat_total(why) => "For {finding.beat_name} in {year}, {explain(why)}."
    :no_reference_total(why) => "For {reference_name(finding)}, {explain(why)}."
    :no_earlier_release => match finding.terms.years_back {
      some(years_back) => "There is no release for {year - years_back} to compare with."
      none => "There is no release before {year} to compare with."
    }
    :no_release => "There is no release for {year}."
  }
}

fn reference_name(finding: Finding) -> Text {
  match finding.sources.earlier {
    some(earlier) => "{finding.beat_name} in {earlier.year}"
    none => "the city in {finding.sources.year}"
  }
}

fn percent_sign(comparison: Comparison) -> Str {
  if comparison.beat.base is none { "" } else { "%" }
}

fn headline(finding: Finding, title: Str, place: Str, evidence: Evidence) -> Text {
  (shown, sign) =
    (printing.printed(evidence.comparison, finding.terms), percent_sign(evidence.comparison))
  (ours, theirs) = ("{shown.beat}{sign}", "{shown.reference}{sign}")
  (year, is_higher) = (finding.sources.year, evidence.direction is :higher)
  subject = "{title} in {place}"
  match finding.sources.earlier {
    some(earlier) => "{subject} {if is_higher { "rose" } else { "fell" }} from {theirs} in {earlier.year} to {ours} in {year}."
    none => "{subject} stood at {ours} in {year}, {if is_higher { "above" } else { "below" }} the citywide {theirs}."
  }
}

fn steps(finding: Finding, comparison: Comparison) -> List<Text> {
  Comparison { beat, reference } = comparison
  terms = finding.terms
  shown = printing.printed(comparison, terms)
  (places, sign) = (shown.places, percent_sign(comparison))
  unit = if beat.base is none { "" } else { " points" }
  margins = "√({printed_margin(beat, places)}² + {printed_margin(reference, places)}²)"
  var lines: List<Text> = [
    "For {finding.beat_name} in {finding.sources.year}, {describe(beat, places)}.",
    "For {reference_name(finding)}, {describe(reference, places)}.",
    "The difference is {shown.beat}{sign} − {shown.reference}{sign} = {shown.difference}{unit}.",
    "The combined margin is {margins} = {shown.combined_margin}{unit}.",
  ]

  if shown.widened_margin is some(widened) {
    factor = "{printed_z_score(terms.confidence)} / {printed_z_score(posted_confidence)}"
    product = "{shown.combined_margin} × {factor} = {widened}{unit}"
    lines.push("At {terms.confidence}% confidence, the margin widens to {product}.")
  }

  if terms.at_least > 0 {
    lines.push("The smallest difference worth a lead is {round(terms.least_size(), 2)}{unit}.")
  }

  lines
}

// Says how a quantity and its margin were worked out.
fn describe(quantity: Quantity, places: Size) -> Text {
  estimate = quantity.estimate
  counted = "the estimate is {describe_total(estimate, places)}"
  base = quantity.base else return counted

  share = round(quantity.value(), places)
  formula = "100 × √({estimate.squared_margin} + {share}² × {base.squared_margin}) / {base.value}"
  rate = "{printed_value(quantity, places)}% ± {printed_margin(quantity, places)} ({formula})"
  "{counted} and the base is {describe_total(base, places)}, so the rate is {rate}"
}

fn describe_total(total: Total, places: Size) -> Text {
  margin = round_root(Fraction(total.squared_margin, 1), places)
  "{total.value} ± {margin} (√{total.squared_margin})"
}

fn printed_z_score(confidence: Confidence) -> Rounded {
  round(Fraction(z_score(confidence), 1_000), 3)
}
