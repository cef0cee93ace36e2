// Compares the server with a plain model, which is written from the spec and calls none of its
// code.
import format
import json { Json }
import random
import server/scenarios { Reply, TestClient, kill, start }
import ./newsroom

type Reporter = ann | bo
type Topic = vacancy | poverty
type Year = Int where 2021 <= it <= 2024

// Each reporter has room for two beats.
type Slot = Int where 0 <= it < 2
type Area = Int where 0 <= it < 4
type Kind = Int where 0 <= it < 9

// A roll picks one area's figures, or what it lacks. Small numbers make ties and zero bases common.
type Roll = Int where 0 <= it < 2_560

// This picks an interest's terms, and 0 leaves them all out.
type TermsRoll = Int where 0 <= it < 80

type Step =
  | declare(Topic, [Area; 4])
  | publish(Topic, Year, [Roll; 4], citywide: Roll?)
  | reissue_one(Topic, Year, Area, Roll)
  | post_again(Topic, Year, use_table_areas: Bool)
  | retract(Topic, Year)
  | draw(Reporter, Slot, [Area; 2])
  | draw_all(Reporter, Slot, but: Area?)
  | delete_beat(Reporter, Slot)
  | watch(Reporter, Slot, Topic, Kind, TermsRoll)
  | change_terms(which: u8, TermsRoll)
  | delete_interest(Reporter, Slot, Topic, Kind)
  | crash

data Row is Json { area: Text, estimate: Int?, margin: Int?, base: Int?, base_margin: Int? }

data Citywide is Json {
  estimate: Int,
  margin: Int,
  base: Int,
  base_margin: Int,
  confirmed: Bool = false,
}

data Posting is Json {
  rows: List<Row>,
  citywide: Citywide?,
  use_table_areas: Bool = false,
  use_rows_for_citywide: Bool = false,
}

data SentTerms is Json { years_back: Int?, confidence: Int?, at_least: F64? }

data NewInterest is Json {
  beat_id: Text,
  table_id: Text,
  watch: Text,
  terms: format.Flat<SentTerms>,
}

data Terms is Json { years_back: Int?, confidence: Int, at_least: F64 }

// Counts differ by multiples of 3, so some are of just the least size.
fn terms_of(roll: TermsRoll) -> SentTerms {
  levels: [Int?; 4] = [none, 90, 95, 99]
  sizes: [F64?; 5] = [none, 0.0, 3.0, 6.0, 12.5]
  SentTerms {
    years_back: if roll % 4 == 0 { none } else { roll % 4 },
    confidence: levels[roll / 4 % 4],
    at_least: sizes[roll / 16],
  }
}

fn SentTerms.filled_in(self) -> Terms {
  Terms { years_back: @years_back, confidence: @confidence else 90, at_least: @at_least else 0.0 }
}

const codes: List<Text> = ["a", "b", "c", "d"]

const kinds: List<Text> = [
  "count_rising", "count_falling", "count_change", "rate_rising", "rate_falling", "rate_change",
  "above_city", "below_city", "city_gap",
]

fn citywide_of(roll: Roll) -> Citywide {
  estimate = roll % 4 * 3
  Citywide {
    estimate,
    margin: roll / 4 % 4,
    base: estimate + roll / 16 % 2 * 20,
    base_margin: roll / 32 % 2 * 2,
  }
}

// Returns none if the area is left out of the release.
fn row_of(area: Area, roll: Roll) -> Row? {
  (figures, gap) = (citywide_of(roll), roll / 64)
  if gap == 11 { return none }
  Row {
    area: codes[area],
    estimate: if gap == 7 { none } else { figures.estimate },
    margin: if gap == 8 { none } else { figures.margin },
    base: if gap == 9 { none } else { figures.base },
    base_margin: if gap == 10 { none } else { figures.base_margin },
  }
}

// The sums of the estimates, their squared margins, the bases and their squared margins.
type Sums = (Int, Int, Int, Int)

fn sums_of(rows: [Row], areas: [Text], is_rate: Bool) -> Sums? {
  var x = 0, x_squares = 0, y = 0, y_squares = 0
  for area in codes.filter(code => areas.has(code)) {
    row = try rows.first_where(each => each.area == area)
    x += try row.estimate
    x_squares += (try row.margin).pow(2)
    if is_rate {
      y += try row.base
      y_squares += (try row.base_margin).pow(2)
    }
  }

  if not is_rate {
    (x, x_squares, 1, 0)
  } else if y == 0 {
    none
  } else {
    (x, x_squares, y, y_squares)
  }
}

fn value_of(sums: Sums) -> F64 { F64(sums.0) / F64(sums.2) }

fn margin_of(sums: Sums) -> F64 {
  (F64(sums.1) + value_of(sums).powi(2) * F64(sums.3)).sqrt() / F64(sums.2)
}

data Lead { ours: Sums, theirs: Sums, earlier_year: Int? }

fn Lead.difference(self) -> F64 { value_of(@ours) - value_of(@theirs) }

fn Lead.margin(self) -> F64 {
  (margin_of(@ours).powi(2) + margin_of(@theirs).powi(2)).sqrt()
}

// `city` is the year's own areas.
data Release { posting: Posting, city: List<Text>, issue: Int }

fn Release.citywide(self) -> Sums? {
  own = @posting.citywide else return sums_of(@posting.rows, @city, true)
  if own.base == 0 { return none }
  (own.estimate, own.margin.pow(2), own.base, own.base_margin.pow(2))
}

// With a base of zero, nothing else about the figures is kept.
fn Release.has_own_citywide(self) -> Bool {
  own = @posting.citywide else return false
  if own.base > 0 { return @citywide() != sums_of(@posting.rows, @city, true) }
  not has_no_base(Release { ..self, posting: Posting { ..@posting, citywide: none } })
}

data Beat { id: Text, areas: List<Text> }
data Question { reporter: Reporter, slot: Slot, topic: Topic, kind: Text, terms: Terms }

// `told` has what the reporter was last told of each year. None is a lead that has been withdrawn.
data Interest { id: Text, question: Question, told: Map<Int, Lead?> = Map() }

type Model {
  editor: TestClient,
  reporters: List<TestClient>,
  cities: Map<Topic, List<Text>> = Map(),
  releases: Map<(Topic, Int), Release> = Map(),
  issue_counts: Map<(Topic, Int), Int> = Map(),  // how many each year has ever had
  beats: Map<(Reporter, Int), Beat> = Map(),
  interests: List<Interest> = [],  // oldest first
  corrections: List<(Reporter, Text)> = [],
  kinds_of_correction: Set<Text> = Set(),
}

fn Model.years(self, topic: Topic) -> List<Int> {
  @releases.keys().filter_map(((each, year)) => if each == topic { year } else { none })
}

fn Model.lead(self, question: Question, year: Int) -> Lead? {
  @lead_in((try @beats.get((question.reporter, question.slot))).areas, question, year)
}

fn Model.lead_in(self, areas: [Text], question: Question, year: Int) -> Lead? {
  Question { topic, kind, terms, .. } = question
  (release, is_rate) = (try @releases.get((topic, year)), not kind.starts_with("count"))
  ours = try sums_of(release.posting.rows, areas, is_rate)
  lead = if kind.contains("city") {
    Lead { ours, theirs: try release.citywide(), earlier_year: none }
  } else {
    before = match terms.years_back {
      some(count) => year - count
      none => try @years(topic).filter(other => other < year).max()
    }

    rows = (try @releases.get((topic, before))).posting.rows
    Lead { ours, theirs: try sums_of(rows, areas, is_rate), earlier_year: before }
  }

  // With numbers this small, only an exact tie comes within 1e-12 of its margin.
  difference = lead.difference()
  if difference.abs() <= lead.margin() + 1e-12 { return none }
  if difference < 0.0 and (kind.contains("rising") or kind.contains("above")) { return none }
  if difference > 0.0 and (kind.contains("falling") or kind.contains("below")) { return none }
  if terms.confidence == 95 and difference.abs() <= lead.margin() * 1.96 / 1.645 + 1e-12 {
    return none
  }

  if terms.confidence == 99 and difference.abs() <= lead.margin() * 2.576 / 1.645 + 1e-12 {
    return none
  }

  size = difference.abs() * if is_rate { 100.0 } else { 1.0 }
  if size < terms.at_least - 1e-9 { return none }
  lead
}

// Every area that could be offered with the newest release's lead, best first, and its difference.
fn Model.areas_to_offer(self, question: Question) -> List<(Text, F64)>? {
  year = try @years(question.topic).max()
  whole = try @lead(question, year)
  areas = codes.filter(code => @beats[(question.reporter, question.slot)].areas.has(code))
  if areas.size == 1 { return [] }

  var found = List<(Text, F64)>()
  for area in areas {
    own = @lead_in([area], question, year) else continue
    if own.difference() * whole.difference() < 0.0 { continue }
    difference = own.difference() * if question.kind.starts_with("count") { 1.0 } else { 100.0 }
    ahead = found.count(((_, other)) => other.abs() > difference.abs() - 1e-9)
    found.insert(ahead, (area, difference))
  }

  found
}

data ShownStart is Json { area: Text, difference: F64 }
data ShownInterest is Json { start_with: List<ShownStart>? }

fn Model.expect_starts(self, question: Question, reply: Reply) {
  expect reply.status() is 200 | 201
  shown = json.decode<ShownInterest>(reply.body).start_with
  due = @areas_to_offer(question)
  expect (shown is none) == (due is none)
  (some(starts), some(areas)) = (shown, due) else return

  expect starts.size == min(areas.size, 3)
  for index, entry in starts {
    expect entry.area == areas[index].0 and (entry.difference - areas[index].1).abs() < 1e-9
  }
}

// Works every lead out again, whatever has changed.
fn Model.settle(edit self) {
  for index in 0..@interests.size {
    Interest { id, question, .. } = copy @interests[index]
    for year in 2021..=2024 {
      now = @lead(question, year)
      was = @interests[index].told.get(year) else {
        if now is not none and @years(question.topic).max() == year {
          @interests[index].told[year] = now
        }

        continue
      }

      if was == now { continue }
      word = match (was, now) {
        (none, _) => "reinstated"
        (_, none) => "withdrawn"
        (some(before), some(after)) => if before.difference() * after.difference() > 0.0 {
          "revised"
        } else {
          "reversed"
        }
      }

      @corrections.push((question.reporter, "{id} {question.kind} {year} {word}"))
      _ = @kinds_of_correction.add(word)
      @interests[index].told[year] = now
    }
  }
}

// If it's refused for areas that the year doesn't have, it's posted again with any other rows. If
// it's refused for a citywide figure, that's confirmed, and if for having none, the rows are used.
fn Model.publish(edit self, topic: Topic, year: Int, take wanted: Posting) {
  path = "/tables/{topic.name}/releases/{year}"
  var city = copy @cities[topic], posting = wanted
  if @releases.get((topic, year)) is some(before) and not posting.use_table_areas {
    city = before.city
  }

  posting.rows.sort_by(row => row.area[..])
  if posting.rows.find_where(row => not city.has(row.area)) is some(index) {
    refusal = @editor.put(path, json.encode(posting))
    expect refusal.status() == 400 and refusal.text_at("field") == "rows[{index}].area"
    expect refusal.contains("use_table_areas") == @cities[topic].has(posting.rows[index].area)
    posting.rows.retain(row => city.has(row.area))
  }

  if posting.rows.is_empty() { return }

  var sent = copy posting
  if posting.citywide is some(own) and first_slip(own, posting.rows) is some((field, typed, sum)) {
    refusal = @editor.put(path, json.encode(posting))
    expect refusal.status() == 400 and refusal.text_at("field") == field
    expect newsroom.numbers_in(refusal) == [typed, sum]
    sent.citywide = Citywide { ..own, confirmed: true }
  }

  if posting.citywide is none and @releases.get((topic, year))?.has_own_citywide() == true {
    refusal = @editor.put(path, json.encode(posting))
    expect refusal.status() == 400 and refusal.text_at("field") == "citywide"
    sent.use_rows_for_citywide = true
  }

  unused_issue = (@issue_counts.get((topic, year)) else 0) + 1
  var release = Release { posting, city, issue: unused_issue }, status = 201
  if @releases.get((topic, year)) is some(before) {
    is_same = before.posting.rows == posting.rows
      and Set.of(before.city) == Set.of(city)
      and before.citywide() == release.citywide()
      and (release.citywide() is not none or has_no_base(before) == has_no_base(release))
    if is_same { release.issue = before.issue }
    status = 200
  }

  reply = @editor.put(path, json.encode(sent))
  expect reply.status() == status and reply.int_at("issue") == release.issue
  is_shown = release.has_own_citywide() and posting.citywide?.base != 0
  expect json.decode<Posting>(@editor.get(path).body).citywide
    == if is_shown { posting.citywide } else { none }

  if release.issue == unused_issue { @issue_counts.increment((topic, year)) }
  @releases[(topic, year)] = release
}

// The first citywide field that's too far from the rows, with its number and their sum.
fn first_slip(own: Citywide, rows: [Row]) -> (Text, Int, Int)? {
  for (field, typed, given) in [
    ("estimate", own.estimate, rows.filter_map(row => row.estimate)),
    ("base", own.base, rows.filter_map(row => row.base)),
  ] {
    sum = F64(given.sum())
    if not given.is_empty() and (F64(typed) < sum / 2.0 or F64(typed) > sum * 2.0) {
      return ("citywide.{field}", typed, given.sum())
    }
  }

  none
}

// Whether a city without a rate has a base of zero, as opposed to a missing figure.
fn has_no_base(release: Release) -> Bool {
  release.posting.citywide is not none or release.city.all(area => release.posting.rows.any(row => {
    row.area == area
      and row.estimate is not none
      and row.margin is not none
      and row.base == 0
      and row.base_margin is not none
  }))
}

fn Model.draw(edit self, reporter: Reporter, slot: Slot, areas: List<Text>) {
  (client, drawing) =
    (@reporters[Int(reporter)], newsroom.drawing("Beat", areas.map(area => area[..])))
  reply = match @beats.get((reporter, slot)) {
    some(beat) => client.put("/beats/{beat.id}", drawing)
    none => client.post("/beats", drawing)
  }

  @beats[(reporter, slot)] = Beat { id: reply.text_at("id"), areas }
}

fn Question.is_valid(self) -> Bool { @terms.years_back is none or not @kind.contains("city") }

fn Model.watch(edit self, question: Question, sent: SentTerms) {
  Question { reporter, slot, topic, kind, .. } = question
  beat = @beats.get((reporter, slot)) else return
  new = NewInterest {
    beat_id: beat.id,
    table_id: topic.name,
    watch: kind,
    terms: format.Flat { value: sent },
  }

  reply = @reporters[Int(reporter)].post("/interests", json.encode(new))
  if not question.is_valid() {
    expect reply.status() == 400
    return
  }

  if @interests.any(interest => interest.question == question) {
    expect reply.status() == 409
    return
  }

  if @years(topic).max() is some(newest) {
    expect (reply.text_at("latest.status") == "lead") == (@lead(question, newest) is not none)
  }

  @expect_starts(question, reply)
  @interests.push(Interest { id: reply.text_at("id"), question })
}

fn Model.change_terms(edit self, index: Int, sent: SentTerms) {
  id = copy @interests[index].id
  question = Question { ..@interests[index].question, terms: sent.filled_in() }
  reply = @reporters[Int(question.reporter)].put("/interests/{id}", json.encode(sent))
  if not question.is_valid() {
    expect reply.status() == 400
  } else if @interests.any(other => other.id != id and other.question == question) {
    expect reply.status() == 409
  } else {
    expect reply.status() == 200
    @expect_starts(question, reply)
    @interests[index].question = question
  }
}

// Takes a step on the server and in the model.
fn Model.take_step(edit self, step: Step) {
  match step {
    :declare(topic, areas) => {
      @cities[topic] = areas.map(area => codes[area])
      body = json.object().put("title", topic.name).put("areas", @cities[topic]).finish()
      expect @editor.put("/tables/{topic.name}", body).status() is 200 | 201
    }
    :publish(topic, year, rolls, citywide) => {
      rows = List.filled_by(4, area => row_of(area, rolls[area])).filter_map(row => row)
      @publish(topic, year, Posting { rows, citywide: citywide.map(citywide_of) })
    }
    :reissue_one(topic, year, area, roll) => {
      var posting = copy (@releases.get((topic, year)) else return).posting
      posting.rows.retain(row => row.area != codes[area])
      if row_of(area, roll) is some(row) { posting.rows.push(row) }
      @publish(topic, year, Posting { ..posting, use_table_areas: false })
    }
    :post_again(topic, year, use_table_areas) => {
      posting = copy (@releases.get((topic, year)) else return).posting
      @publish(topic, year, Posting { ..posting, use_table_areas })
    }
    :retract(topic, year) => {
      status = if @releases.swap_remove((topic, year)) is none { 404 } else { 204 }
      expect @editor.delete("/tables/{topic.name}/releases/{year}").status() == status
    }
    :draw(reporter, slot, areas) => @draw(reporter, slot, areas.map(area => codes[area]))
    :draw_all(reporter, slot, but) =>
      @draw(reporter, slot, [3, 2, 1, 0].filter(area => but != area).map(area => codes[area]))
    :delete_beat(reporter, slot) => {
      beat = @beats.swap_remove((reporter, slot)) else return
      expect @reporters[Int(reporter)].delete("/beats/{beat.id}").status() == 204
      @interests.retain(it => it.question.reporter != reporter or it.question.slot != slot)
    }
    :watch(reporter, slot, topic, kind, roll) => {
      sent = terms_of(roll)
      @watch(Question { reporter, slot, topic, kind: kinds[kind], terms: sent.filled_in() }, sent)
    }
    :change_terms(which, roll) => if not @interests.is_empty() {
      @change_terms(which % @interests.size, terms_of(roll))
    }
    :delete_interest(reporter, slot, topic, kind) => {
      oldest = @interests.find_where(it => {
        it.question == Question { ..it.question, reporter, slot, topic, kind: kinds[kind] }
      })

      interest = @interests.remove(oldest else return)
      expect @reporters[Int(reporter)].delete("/interests/{interest.id}").status() == 204
    }
    :crash => {
      kill()
      start([])
    }
  }
}

// The parts of an inbox that are compared.
data ShownTotal is Json { sum: Int, squared_margin: i128 }

data ShownSide is Json {
  estimate: ShownTotal,
  base: ShownTotal = ShownTotal { sum: 1, squared_margin: 0 },
}

data ShownFigures is Json { beat: ShownSide, reference: ShownSide, combined_margin: F64 }
data ShownEdition is Json { year: Int, issue: Int }

data ShownLead is Json {
  interest_id: Text,
  beat_id: Text,
  table_id: Text,
  watch: Text,
  terms: format.Flat<Terms>,
  year: Int,
  issue: Int,
  earlier: ShownEdition?,
  figures: ShownFigures,
}

data ShownFinding is Json { watch: Text, year: Int }
data ShownCorrection is Json { id: Text, interest_id: Text, kind: Text, was: ShownFinding }
data ShownInbox is Json { leads: List<ShownLead>, corrections: List<ShownCorrection> }

fn ShownSide.sums(self) -> Sums {
  (@estimate.sum, Int(@estimate.squared_margin), @base.sum, Int(@base.squared_margin))
}

fn Model.inbox(self, reporter: Reporter, query: Str) -> ShownInbox {
  json.decode<ShownInbox>(@reporters[Int(reporter)].get("/inbox{query}").body)
}

// With no year, each table's newest release is wanted.
fn Model.expect_leads(self, reporter: Reporter, wanted: Int?) {
  var due = Map<Text, (Question, Int)>()
  for interest in @interests.filter(it => it.question.reporter == reporter) {
    year = wanted else @years(interest.question.topic).max() else continue
    if interest.told.get(year) is some(some(_)) { due[interest.id] = (interest.question, year) }
  }

  leads = @inbox(reporter, if wanted is some(year) { "?year={year}" } else { "" }).leads
  expect leads.map(shown => shown.interest_id).sorted() == due.keys().sorted()

  var last_strength = F64.infinity()
  for shown in leads {
    (question, year) = due[shown.interest_id]
    Question { slot, topic, kind, .. } = question
    expect shown.beat_id == @beats[(reporter, slot)].id
    expect shown.table_id == topic.name
      and shown.watch == kind
      and shown.terms.value == question.terms
    expect shown.year == year and shown.issue == @releases[(topic, year)].issue

    lead = @lead(question, year) else panic("a lead that's shown is supported")
    expect shown.earlier == lead.earlier_year.map(before => ShownEdition {
      year: before,
      issue: @releases[(topic, before)].issue,
    })

    expect shown.figures.beat.sums() == lead.ours and shown.figures.reference.sums() == lead.theirs

    scale = if kind.starts_with("count") { 1.0 } else { 100.0 }
    expect (shown.figures.combined_margin - lead.margin() * scale).abs() < 1e-9

    strength = lead.difference().abs() / lead.margin()
    expect strength <= last_strength + 1e-9
    last_strength = strength
  }
}

// Returns the reporter's corrections, and dismisses them.
fn Model.take_corrections(self, reporter: Reporter) -> List<Text> {
  @inbox(reporter, "").corrections.map(shown => {
    expect @reporters[Int(reporter)].delete("/corrections/{shown.id}").status() == 204
    "{shown.interest_id} {shown.was.watch} {shown.was.year} {shown.kind}"
  })
}

fn Model.play(edit self, steps: [Step]) {
  for step in steps {
    @take_step(step)
    @settle()
    for reporter in Reporter.all {
      @expect_leads(reporter, none)
      for year in 2021..=2024 { @expect_leads(reporter, year) }
      due: List<Text> =
        @corrections.filter_map(((to, text)) => if to == reporter { text } else { none })
      expect @take_corrections(reporter).sorted() == due.sorted()
    }

    @corrections.clear()
    for interest in @interests {
      question = interest.question
      @expect_starts(question, @reporters[Int(question.reporter)].get("/interests/{interest.id}"))
    }
  }
}

// Ann's first beat has every watch on vacancy, and some again with terms. The other beats overlap
// it, and watch both tables.
fn open_model() -> Model {
  editor = newsroom.log_in("editor")
  var model = Model { editor, reporters: Reporter.all.map(it => newsroom.hire(editor, it.name)) }
  for step in [
    Step.declare(:vacancy, [0, 1, 2, 2]),
    :declare(:poverty, [0, 1, 2, 3]),
    :draw(:ann, 0, [0, 1]),
    :draw(:ann, 1, [2, 2]),
    :draw(:bo, 0, [1, 2]),
    :draw(:bo, 1, [0, 3]),
  ] {
    model.take_step(step)
  }

  for kind in 0..9 { model.take_step(:watch(:ann, 0, :vacancy, kind, 0)) }
  for (kind, roll) in [(2, 34), (2, 11), (5, 77), (5, 2), (8, 72)] {
    model.take_step(:watch(:ann, 0, :vacancy, kind, roll))
  }

  for kind in [2, 5, 8] {
    model.take_step(:watch(:ann, 1, :poverty, kind, 0))
    model.take_step(:watch(:bo, 0, :vacancy, kind, 0))
    model.take_step(:watch(:bo, 1, :poverty, kind, 0))
  }

  model
}

type Steps = List<Step> where it.size <= 12

with scenarios

test "the inboxes agree with the model after every step" (first: [[Roll; 4]; 3], steps: Steps) {
  set_time_limit(5m)
  newsroom.with_server(() => {
    var model = open_model()
    model.play([
      :publish(:vacancy, 2021, first[0], none),
      :publish(:vacancy, 2023, first[1], none),
      :publish(:poverty, 2022, first[2], none),
    ])
    model.play(steps)
  })
}

fn any_step(edit rng: random.Rng) -> Step {
  (reporter, slot) = (Reporter.all[rng.below(2)], rng.below(2))
  (topic, year, kind) = (Topic.all[rng.below(2)], 2021 + rng.below(4), rng.below(9))
  rolls: [Roll; 4] = [rng.below(2_560), rng.below(2_560), rng.below(2_560), rng.below(2_560)]
  areas: [Area; 4] = [rng.below(4), rng.below(4), rng.below(4), rng.below(4)]
  match rng.below(46) {
    0..=8 => :publish(topic, year, rolls, none)
    9..=11 => :publish(topic, year, rolls, rng.below(2_560))
    12..=16 => :reissue_one(topic, year, areas[0], rolls[0])
    17..=18 => :post_again(topic, year, rolls[0] % 2 == 0)
    19..=22 => :retract(topic, year)
    23 => :declare(topic, areas)
    24 => :declare(topic, [3, 2, 1, 0])
    25..=28 => :draw(reporter, slot, [areas[0], areas[1]])
    29 => :delete_beat(reporter, slot)
    30..=35 => :watch(reporter, slot, topic, kind, rng.below(2) * rng.below(80))
    36..=38 => :delete_interest(reporter, slot, topic, kind)
    39..=44 => :change_terms(u8(rng.below(256)), rng.below(80))
    else => :crash
  }
}

// Generated histories are short, and lean toward zeros. These are long, and evenly mixed.
test "the inboxes agree with the model through a long history" {
  set_time_limit(5m)
  var rng = random.new(each(1..=5))
  steps = List.filled_by(250, _ => any_step(edit rng))
  newsroom.with_server(() => {
    var model = open_model()
    model.play(steps)
    expect model.kinds_of_correction.size == 4
  })
}

// The other histories seldom have more areas to offer than there's room for.
test "the areas to start with agree with the model in wider beats" {
  set_time_limit(5m)
  newsroom.with_server(() => {
    var model = open_model(), rng = random.new(1), counts = Set<Int>()
    model.play([:declare(:vacancy, [0, 1, 2, 3]), :draw_all(:ann, 0, none), :draw_all(:bo, 0, 1)])
    for _ in 0..100 {
      // No roll under 64 lacks a figure.
      rolls: [Roll; 4] = [rng.below(64), rng.below(64), rng.below(64), rng.below(64)]
      model.play([:publish(:vacancy, 2021 + rng.below(4), rolls, none)])
      counts.extend(model.interests.filter_map(it => model.areas_to_offer(it.question)?.size))
    }

    expect counts == Set.of([0, 1, 2, 3, 4])
  })
}
