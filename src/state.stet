// The saved records. Only what excavators wrote is saved, and never a conclusion drawn from it.
import server/saved_state
import server/store
import ./records { Record }
import ./refusal { Refusal }

pub const max_records = 50_000

pub data Filed { record: Record }

// Records are numbered from 1, in the order in which they were accepted.
pub type State { pub readonly filed: store.Table<Int, Filed> = store.Table(max_rows: max_records) }

pub State is store.Tables

pub const database = saved_state.Database<State>.new()

pub State is saved_state.Stored {
  fn rules(before: State, after: State, edit tx: saved_state.Tx) {
    are_kept = after.filed.all_old_rows(before.filed, _ => false)
    tx.guard_rule("a record is never altered or erased", are_kept)
  }
}

// Returns the record's number.
pub fn State.file(edit self, take record: Record) -> Int {
  if @filed.size() >= max_records { fail Refusal.cave_is_full }
  number = @filed.size() + 1
  @filed.insert(number, Filed { record })
  number
}
