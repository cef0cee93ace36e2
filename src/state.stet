// The stored data. `State.rules`, at the end, holds every change to rules.stet and limits.stet.
import server/saved_state { Tx }
import server/store
import ./corrections { Correction }
import ./figures { Areas, Rows }
import ./findings { Finding }
import ./in_step { is_in_step }
import ./limits
import ./readings { Reading }
import ./rules
import ./terms { Terms }
import ./verdicts { Watch }

// Reporters have role 0.
pub const editor_role = 1

const id_letters = ascii_set_where(c => c is 'a'..='z' | '0'..='9' | '-' | '_')

pub type TableId = Text
  where 1 <= it.size <= 64 and it.bytes.all(c => id_letters.has(c)),
    "must be 1 to 64 lower-case letters, digits, hyphens or underscores"

pub type Title = Text
  where not it.is_blank() and it.char_count() <= 120, "must be 1 to 120 characters"

// `areas` is the whole city, at the level that this table is published for.
pub data CensusTable { title: Title, areas: Frozen<Areas> }

pub type Year = Int where 1000 <= it <= 9999

pub const first_census = 1790

// One year's figures. `issue` starts at 1, and goes up with each reissue, even after a retraction.
// `rows` has a row for each of the year's areas, even one that wasn't posted.
pub data Release { issue: Int, posted_at: Moment, rows: Rows, citywide_rate: Reading }

pub data Beat { name: Title, areas: Frozen<Areas> }

pub data Interest { beat_id: Text, table_id: TableId, watch: Watch, terms: Terms = Terms {} }
  where terms.years_back is none or watch.against is :earlier_year

pub data InterestIndexes {
  beat: store.Index<(Text, Text)>,
  census_table: store.Index<Text>,
  own_table: store.Index<(Text, Text)>,
  question: store.Index<(Text, Text, Text, Text, Int, Int, Int)>,
}

pub InterestIndexes is store.Indexes<(Text, Text), Interest> {
  fn add_keys(edit self, key: (Text, Text), interest: Interest) {
    @beat.add((key.0, interest.beat_id))
    @census_table.add(interest.table_id)
    @own_table.add((key.0, interest.table_id))

    // No `years_back` is 0, so that can stand for none.
    Terms { years_back, confidence, at_least } = interest.terms
    @question.add_unique(
      (
        key.0,
        interest.beat_id,
        interest.table_id,
        interest.watch.name,
        years_back else 0,
        confidence,
        at_least.units,
      )
    )
  }
}

pub data LeadIndexes { release: store.Index<(Text, Int)> }

pub LeadIndexes is store.Indexes<(Text, Text, Int), Finding> {
  fn add_keys(edit self, _key: (Text, Text, Int), lead: Finding) {
    @release.add((lead.sources.table_id, lead.sources.year))
  }
}

pub data CorrectionIndexes { lead: store.Index<(Text, Text, Int)> }

pub CorrectionIndexes is store.Indexes<(Text, Text), Correction> {
  fn add_keys(edit self, key: (Text, Text), correction: Correction) {
    @lead.add((key.0, correction.interest_id, correction.was.sources.year))
  }
}

pub type State {
  pub tables: store.Table<Text, CensusTable> = store.Table(),
  pub releases: store.Table<(Text, Int), Frozen<Release>> = store.Table(),  // by table and year

  // By table and year, the issue that was last retracted.
  pub retracted: store.Table<(Text, Int), Int> = store.Table(),

  // The keys of these begin with the reporter's id.
  pub beats: store.Table<(Text, Text), Beat> = store.Table(),
  pub interests: store.Table<(Text, Text), Interest, store.InMemory, InterestIndexes> =
    store.Table(),

  // By reporter, interest and year, the current finding wherever there has ever been a lead. A lead
  // is standing while its verdict is `:lead`, and is otherwise withdrawn.
  pub leads: store.Table<(Text, Text, Int), Finding, store.InMemory, LeadIndexes> = store.Table(),
  pub corrections: store.Table<(Text, Text), Correction, store.InMemory, CorrectionIndexes> =
    store.Table(),
}

pub State is store.Tables

// The years that a table has releases for, oldest first.
pub fn State.years(self, table_id: Str) -> List<Int> {
  claim every year: Int {
    result.has(year) == (@releases.row((table_id, year)) is not none)
  }

  claim every i in 0..result.size {
    every j in 0..i { result[j] < result[i] }
  }

  @releases.all().under(table_id).keys().map(((_, year)) => year)
}

// The highest number that a year's issues have had, or 0 if there have been none.
pub fn State.last_issue(self, key: (Text, Int)) -> Int {
  max(@releases.get(key)?.issue else 0, @retracted.get(key) else 0)
}

pub fn State.remove_interest(edit self, reporter: Str, id: Str) {
  claim if is_in_step(old self) { is_in_step(self) }
  claim identical(self, State { ..old self, interests: @interests, leads: @leads })
  claim @interests.differs_only_at(old @interests, (reporter, id))
    and @interests.row((reporter, id)) is none

  _ = @leads.remove_range(:under((reporter, id)))
  @interests.remove((reporter, id))
}

pub fn State.remove_beat(edit self, reporter: Str, id: Str) {
  claim if is_in_step(old self) { is_in_step(self) }
  claim @beats.row((reporter, id)) is none

  keys = @interests.all_with_key(it => it.beat, (reporter, id)).keys()
  for done, (_, interest_id) in keys {
    invariant if is_in_step(old self) { is_in_step(self) }
    invariant every key: (Text, Text) {
      @interests.row(key) is none or identical(@interests.row(key), (old self).interests.row(key))
    }

    invariant every i in 0..done { @interests.row((reporter, keys[i].1)) is none }

    @remove_interest(reporter, interest_id)
  }

  @beats.remove((reporter, id))
}

// Deletes a batch of a removed member's rows, and returns false if there were none left.
// Corrections go last, since a release can send more of them for as long as there's a beat. The
// library calls it as that member.
pub fn State.remove_some_rows(edit self, member: Str) -> Bool {
  claim if is_in_step(old self) { is_in_step(self) }

  // A new table won't compile until it's listed here.
  State { tables: _, releases: _, retracted: _, beats: _, interests: _, leads: _, corrections: _ } =
    self
  if @beats.keys_in(:under(member)).first() is some((_, id)) {
    @remove_beat(member, id)
    return true
  }

  not @corrections.remove_range(:under(member), limit: 1_000).is_empty()
}

pub const database = saved_state.Database<State>.new()

pub State is saved_state.Stored {
  keeps_members = true

  // This runs after every change. If a rule is broken, nothing is saved.
  fn rules(before: State, after: State, edit tx: Tx) {
    // A new table won't compile until it's listed here.
    State {
      tables: _,
      releases: _,
      retracted: _,
      beats: _,
      interests: _,
      leads: _,
      corrections: _,
    } = after

    rules.guard_census_tables(before, after, edit tx)
    rules.guard_desks(before, after, edit tx)
    rules.guard_leads(before, after, edit tx)
    limits.guard(before, after, edit tx)

    // Every saved lead is what the current figures give, and every lead that a newest release gives
    // is saved. Working that out again here would double a reissue's time, so it's proved instead.
    if not tx.skips_proof {
      proved require if is_in_step(before) { is_in_step(after) }
    }
  }
}
