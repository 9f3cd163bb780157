// The saved events. Nothing that's worked out from them is saved, so a late event can't leave a
// report out of date.
import server/saved_state
import server/store
import ./events { Entry, EntryId }
import ./rejection { Rejection }

pub type State { pub readonly entries: store.Table<EntryId, Entry> = store.Table() }

pub State is store.Tables

pub const database = saved_state.Database<State>.new()

pub State is saved_state.Stored {
  fn rules(before: State, after: State, edit tx: saved_state.Tx) {
    entries_are_kept = after.entries.all_old_rows(before.entries, _ => false)
    tx.guard_rule("an entry is never changed or removed", entries_are_kept)
  }
}

// Adding the same entry again changes nothing, so a sender can always retry.
pub fn State.add_entry(edit self, id: EntryId, entry: Entry) {
  match @entries.get(id) {
    none => @entries.insert(id, entry)
    some(saved) => if saved != entry { fail Rejection.conflict }
  }
}
