// The stored data, and the rules that every change to it follows.
import server/saved_state { Tx }
import server/store
import ./figures { Areas }

// Reporters have role 0.
pub const editor_role = 1

const id_letters = ascii_set_where(c => c is 'a'..='z' | '0'..='9' | '-' | '_')

pub type TableId = Text where 1 <= it.size <= 64 and it.bytes.all(c => id_letters.has(c))

pub type Title = Text
  where not it.is_blank() and it.char_count() <= 120, "must be 1 to 120 characters"

// `areas` is the whole city, at the level that this table is published for.
pub data CensusTable { title: Title, areas: Frozen<Areas> }

pub type State { pub tables: store.Table<Text, CensusTable> = store.Table() }
pub State is store.Tables

pub const database = saved_state.Database<State>.new()

pub State is saved_state.Stored {
  keeps_members = true

  // This runs after every change. If a rule is broken, nothing is saved.
  fn rules(before: State, after: State, edit tx: Tx) {
    // A new table won't compile until it's listed here.
    State { tables } = after

    by_editor = tx.role >= editor_role
    only_editors = tables.all_changes(before.tables, (_, _, _) => by_editor)
    tx.guard_rule("only an editor changes the census tables", only_editors)

    tx.guard_rule(
      "there are at most 1,000 tables",
      tables.size() <= 1_000,
      message: "There are too many tables.",
    )
  }
}
