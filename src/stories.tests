import random
import server/scenarios { Reply }
import ./figures { Count, Row }
import ./findings { Sources }
import ./fraction { Fraction }
import ./newsroom { TestRow, draw, open_newsroom, row, try_to_publish, try_to_watch, with_server }
import ./readings { Reading, reading_of }
import ./state { CensusTable }
import ./terms { LeastSize, Terms }
import ./verdicts { Verdict, judge }

with scenarios

// Posts area a's figures for two years, and watches it.
fn watch_change(kind: Str, earlier: TestRow, later: TestRow) -> Reply {
  editor = open_newsroom()
  for (year, area) in [(2019, earlier), (2024, later)] {
    expect try_to_publish(editor, year, [area]).status() == 201
  }

  try_to_watch(editor, draw(editor, "Eastside", ["a"]), kind)
}

test "a lead's margin isn't rounded up to its difference" {
  with_server(() => {
    found = watch_change("count_rising", row("a", 1_000, 68, 9_000), row("a", 1_105, 80, 9_000))
    expect found.text_at("latest.status") == "lead"
    expect found.text_at("latest.working.2") == "The difference is 1105 − 1000 = 105."
    expect found.text_at("latest.working.3") == "The combined margin is √(80² + 68²) = 104.995."
  })
}

test "a rate doesn't rise from a figure to the same figure" {
  with_server(() => {
    found = watch_change("rate_rising", row("a", 8_000, 0, 100_000), row("a", 8_001, 0, 100_003))
    expect found.text_at("latest.summary")
      == "Vacant homes in Eastside rose from 8% in 2019 to 8.001% in 2024."
  })
}

test "a difference that equals its margin is printed as equal to it" {
  with_server(() => {
    // Both are exactly 1.975 points.
    found = watch_change("rate_rising", row("a", 1_000, 237, 20_000), row("a", 1_395, 316, 20_000))
    expect found.text_at("latest.status") == "within_margin"
    expect found.text_at("latest.working.2").ends_with(" = 1.98 points.")
    expect found.text_at("latest.working.3").ends_with(" = 1.98 points.")
  })
}

test "a near miss doesn't read as a lead to a reporter who subtracts" {
  with_server(() => {
    found = watch_change(
      "rate_rising",
      TestRow { area: "a", estimate: 1_554, margin: 7, base: 4_746, base_margin: 47 },
      TestRow { area: "a", estimate: 1_573, margin: 20, base: 4_710, base_margin: 49 },
    )
    expect found.text_at("latest.status") == "within_margin"
    expect found.text_at("latest.working.2")
      == "The difference is 33.397% − 32.743% = 0.654 points."
    expect found.text_at("latest.working.3").ends_with(" = 0.654 points.")
  })
}

fn working_for(terms: Terms, earlier: Area, later: Area) -> List<Text> {
  verdict = judge(:rate_change, terms, later.reading(:rate_change), earlier.reading(:rate_change))
  expect_words_to_agree(:rate_change, terms, verdict)
  view_of(:rate_change, terms, verdict).working
}

fn exact(estimate: Count, base: Count) -> Area {
  Area { estimate, margin: 0, base, base_margin: 0 }
}

test "a difference that's too small isn't rounded up to the least size" {
  lines = working_for(Terms { at_least: 10 }, exact(10_000, 100_000), exact(19_999, 100_000))
  expect lines[2] == "The difference is 19.999% − 10% = 9.999 points."
  expect lines[4] == "The smallest difference worth a lead is 10 points."
}

test "sides that differ by just the least size are printed so, though neither ends" {
  lines = working_for(Terms { at_least: 1 }, exact(1, 3_000), exact(31, 3_000))
  expect lines[2] == "The difference is 1.0333% − 0.0333% = 1 points."
}

test "a difference that equals its margin gets no more places, though its sides round apart" {
  lines = working_for(Terms {}, exact(1_000, 3_000), Area { ..exact(2_000, 3_000), margin: 1_000 })
  expect lines[2] == "The difference is 66.67% − 33.33% = 33.33 points."
  expect lines[3].ends_with(" = 33.33 points.")
}

test "a difference that equals its widened margin is printed as equal, though neither ends" {
  later = Area { ..exact(3_920, 5_880), margin: 1_645 }
  lines = working_for(Terms { confidence: 95 }, exact(1_960, 5_880), later)
  expect lines[2].ends_with(" = 33.33 points.") and lines[4].ends_with(" = 33.33 points.")
}

// A printed number, exactly and without its sign. `unit` is the worth of its last digit.
data Printed { number: Fraction, unit: Fraction }

// Reads the number that follows `words`.
fn printed_after(line: Str, words: Str) -> Printed {
  rest = line.cut_text(words).1 else panic("the line has these words")
  var digits = Fraction(0, 1), unit = Fraction(1, 1), is_past_point = false
  for c in rest.trim_prefix("-").bytes {
    if c == '.' {
      is_past_point = true
      continue
    }

    digits = digits.times(Fraction(10, 1)).plus(Fraction(c.to_digit(10) else break, 1))
    if is_past_point { unit = unit.times(Fraction(1, 10)) }
  }

  Printed { number: digits.times(unit), unit }
}

// Whether it's right to its last digit, and to two places at least. A float has some 15 digits.
fn Printed.is_rounding_of(self, number: F64) -> Bool {
  error = (@number.to_float() - number.abs()).abs()
  error <= min(@unit.to_float(), 0.01) / 2.0 + number.abs() * 1e-15
}

fn view_of(watch: Watch, terms: Terms, verdict: Verdict) -> FindingView {
  sources = Sources {
    table_id: "t",
    year: 2024,
    issue: 1,
    earlier: Edition { year: 2019, issue: 1 },
  }

  finding = Finding { beat_name: "Eastside", watch, terms, sources, verdict }
  var state = State {}
  state.tables.put("t", CensusTable { title: "Vacant homes", areas: Frozen.of(Set()) })
  finding_view(state, finding)
}

// Checks a finding's words as a reporter would, by comparing the numbers that they show.
fn expect_words_to_agree(watch: Watch, terms: Terms, verdict: Verdict) {
  comparison = match verdict {
    :lead(evidence) => evidence.comparison
    :within_margin(compared) | :below_confidence(compared) | :too_small(compared) => compared
    else => panic("both sides have totals, and either direction is watched")
  }

  FindingView { summary, working: lines, .. } = view_of(watch, terms, verdict)

  (ours, theirs) = (printed_after(lines[2], " is "), printed_after(lines[2], " − "))
  (difference, margin) = (printed_after(lines[2], " = "), printed_after(lines[3], " = "))
  figures = views.comparison_view(comparison)
  expect ours.is_rounding_of(figures.beat.value) and theirs.is_rounding_of(figures.reference.value)
  expect difference.is_rounding_of(figures.difference)
  expect margin.is_rounding_of(figures.combined_margin)

  expect difference.number.exceeds(margin.number) == (verdict is not :within_margin(_))
  subtracted = if ours.number.exceeds(theirs.number) {
    ours.number.minus(theirs.number)
  } else {
    theirs.number.minus(ours.number)
  }

  // No number of places may settle a tie.
  if comparison.difference().squared().minus(comparison.squared_margin()).top.sign() != 0 {
    expect subtracted.exceeds(margin.number) == (verdict is not :within_margin(_))
  }

  if terms.confidence > 90 {
    factor = Fraction(if terms.confidence == 95 { 1_960 } else { 2_576 }, 1_645)
    widened = printed_after(lines[4], " = ")
    expect widened.is_rounding_of(figures.combined_margin * factor.to_float())

    is_confident = verdict is not :within_margin(_) | :below_confidence(_)
    expect difference.number.exceeds(widened.number) == is_confident
    exact_square = comparison.squared_margin().times(factor.squared())
    is_short =
      verdict is :below_confidence(_) and exact_square.exceeds(comparison.difference().squared())
    if is_confident or is_short {
      expect subtracted.exceeds(widened.number) == is_confident
      expect subtracted.exceeds(margin.number.times(factor)) == is_confident
    }
  }

  if terms.at_least > 0 and verdict is :lead(_) | :too_small(_) {
    least = printed_after(lines[lines.size - 1], " is ").number
    expect least.minus(Fraction(terms.at_least.units, 100)).top.sign() == 0
    expect least.exceeds(difference.number) == (verdict is :too_small(_))
    expect least.exceeds(subtracted) == (verdict is :too_small(_))
  }

  if verdict is :lead(evidence) {
    (high, low) = if evidence.direction is :higher { (ours, theirs) } else { (theirs, ours) }
    expect high.number.minus(low.number).exceeds(margin.number)
    expect printed_after(summary, " to ") == ours and printed_after(summary, " from ") == theirs
  }
}

// Each number of digits is about as likely as any other.
fn any_count(edit rng: random.Rng) -> Count { rng.below(10.pow(rng.below(12)) + 1) }

data Area { estimate: Count, margin: Count, base: Count, base_margin: Count }

fn any_area(edit rng: random.Rng) -> Area {
  base = max(any_count(edit rng), 1)
  Area {
    estimate: rng.below(base + 1),
    margin: any_count(edit rng) / 100,
    base,
    base_margin: any_count(edit rng) / 100,
  }
}

fn Area.reading(self, watch: Watch) -> Reading {
  Area { estimate, margin, base, base_margin } = self
  posted = Row { estimate, margin, base, base_margin }
  reading_of(Map.of_pairs([("a", posted)]), Set.of(["a"]), watch.measure)
}

test "the printed numbers bear out the verdict, however close it was" (seed: u64) {
  set_time_limit(5m)
  var rng = random.new(seed)
  for watch in [Watch.count_change, :rate_change] {
    for trial in 0..60 {
      (earlier, later) = (any_area(edit rng), any_area(edit rng))
      levels: [Confidence; 3] = [90, 95, 99]
      hundredths = if watch.measure is :rate { rng.below(2_000) } else { any_count(edit rng) }
      terms = Terms {
        confidence: levels[trial % 3],
        at_least: LeastSize.units(trial % 2 * hundredths),
      }

      unchanged = match watch.measure {
        :count => earlier.estimate
        :rate => Int(i128(earlier.estimate) * later.base / earlier.base)
      }

      // This closes in on the estimates on either side of the margin, and checks each on the way.
      var inside = unchanged, outside = rng.below(2) * later.base
      loop {
        estimate = (inside + outside) / 2
        verdict =
          judge(watch, terms, Area { ..later, estimate }.reading(watch), earlier.reading(watch))
        expect_words_to_agree(watch, terms, verdict)
        if (inside - outside).abs() <= 1 { break }
        if verdict is :lead(_) { outside = estimate } else { inside = estimate }
      }
    }
  }
}
