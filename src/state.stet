// The stored data, and the rules that every change to it has to follow.
import server/saved_state
import server/store
import ./names { Name }
import ./pattern { Pattern }
import ./refusal { Refusal }
import ./stock { Copies }

// Nothing can be withdrawn until a number of copies is agreed.
pub data Journal { pattern: Pattern, agreed: Copies? }

pub type State { journals: store.Table<Name, Journal> = store.Table() }

pub State is store.Tables

pub const database = saved_state.Database<State>.new()

pub State is saved_state.Stored {
  fn rules(_before: State, _after: State, edit _tx: saved_state.Tx) {}
}

pub fn State.journal(self, name: Name) -> Journal {
  @journals.get(name) else fail Refusal(:missing, "there's no journal {name}")
}

pub fn State.set_pattern(edit self, name: Name, pattern: Pattern) {
  @journals.put(name, Journal { pattern, agreed: @journals.get(name)?.agreed })
}

pub fn State.agree(edit self, name: Name, copies: Copies) {
  @journals.put(name, Journal { ..@journal(name), agreed: copies })
}
