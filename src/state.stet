// The saved records. Only what excavators wrote is saved, and never a conclusion drawn from it.
import server/saved_state
import server/store
import ./order
import ./records { Entry, Record }
import ./refusal { Refusal }
import ./site { Site }

pub const max_records = 50_000

pub data Filed { record: Record }

// Records are numbered from 1, in the order in which they were accepted.
pub type State { pub readonly filed: store.Table<Int, Filed> = store.Table(max_rows: max_records) }

pub State is store.Tables

pub const database = saved_state.Database<State>.new()

pub State is saved_state.Stored {
  // This runs after every change, and nothing is saved if a rule is broken.
  fn rules(before: State, after: State, edit tx: saved_state.Tx) {
    are_kept = after.filed.all_old_rows(before.filed, _ => false)
    tx.guard_rule("a record is never altered or erased", are_kept)

    has_order = order.ranks(Site.of(after.standing())) is not none
    tx.guard_rule("no deposit is older than itself", has_order)
  }
}

// The records that count, oldest first.
pub fn State.standing(self) -> List<Entry> {
  var entries = List<Entry>()
  for row in @filed.all() {
    entries.push(Entry { label: :filed(row.key()), record: row.value().record })
  }

  entries
}

// Returns the records with their new numbers.
pub fn State.file(edit self, added: [Record]) -> List<Entry> {
  if added.size > max_records - @filed.size() { fail Refusal.cave_is_full }
  var entries = List<Entry>()
  for record in added {
    number = @filed.size() + 1
    @filed.insert(number, Filed { record })
    entries.push(Entry { label: :filed(number), record })
  }

  entries
}
