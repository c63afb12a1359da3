// The saved records. Only what excavators wrote is saved, and never a conclusion drawn from it.
import server/saved_state
import server/store
import ./records { Deposit, Entry, Record }
import ./refusal { Refusal }
import ./sequence { Sequence }
import ./site { Site }

pub const max_records = 50_000

// A withdrawn record stays on file, but no longer counts.
pub data Filed { record: Record, is_withdrawn: Bool = false }

// Records are numbered from 1, in the order in which they were accepted.
pub type State { pub readonly filed: store.Table<Int, Filed> = store.Table(max_rows: max_records) }

pub State is store.Tables

pub const database = saved_state.Database<State>.new()

pub fn State.new() -> State { State {} }

pub State is saved_state.Stored {
  // This runs after every change, and nothing is saved if a rule is broken.
  fn rules(before: State, after: State, edit tx: saved_state.Tx) {
    are_kept = after.filed.all_changes(before.filed, (_, was, now) => {
      earlier = was else return true
      now is some(later) and later.record == earlier.record
    })

    tx.guard_rule("a record is never altered or erased", are_kept)

    has_sequence = Sequence.of(Site.of(after.standing())) is not none
    tx.guard_rule("no deposit is older than itself", has_sequence)
  }
}

// The records that count, oldest first.
pub fn State.standing(self) -> List<Entry> { @entries_where(filed => not filed.is_withdrawn) }

pub fn State.withdrawn_from(self, deposit: Deposit) -> List<Entry> {
  @entries_where(filed => filed.is_withdrawn and filed.record.deposit == deposit)
}

fn State.entries_where(self, is_wanted: fn(Filed) -> Bool) -> List<Entry> {
  var entries = List<Entry>()
  for row in @filed.all() {
    filed = row.value()
    if is_wanted(filed) {
      entries.push(Entry { label: :filed(row.key()), record: filed.record })
    }
  }

  entries
}

// Returns the records with their new numbers.
pub fn State.file(edit self, added: [Record]) -> List<Entry> {
  if added.size > max_records - @filed.size() { fail Refusal.cave_is_full }
  var entries = List<Entry>()
  for record in added {
    number = @filed.size() + 1
    @filed.insert(number, Filed { record })
    entries.push(Entry { label: :filed(number), record })
  }

  entries
}

pub fn State.withdraw(edit self, label: records.Label) {
  :filed(number) = label else panic("only an accepted record is withdrawn")
  edit filed = @filed.get_to_edit(number) else panic("a record is never erased")
  filed.is_withdrawn = true
}
