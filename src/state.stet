// The saved records. Only what excavators wrote is saved, and never a conclusion drawn from it.
import server/saved_state
import server/store
import ./chains
import ./nearby
import ./records { Deposit, Entry, is_recorded, Label, Record, Role, SampleCode }
import ./refusal { Refusal }
import ./sequence { Sequence }
import ./site { Site }

pub const max_records = 50_000

// A withdrawn record stays on file, but no longer counts.
pub data Filed { record: Record, is_withdrawn: Bool = false }

// These find the records that stand. They aren't saved, but built at each start.
pub data Indexes {
  role: store.Index<(Text, Int)>,
  code: store.Index<Text>,
  gist: store.Index<(Text, Text)>,
}

pub Indexes is store.Indexes<Int, Filed> {
  fn add_keys(edit self, _number: Int, filed: Filed) {
    if filed.is_withdrawn { return }
    @gist.add(gist(filed.record))
    own = filed.record.deposit
    match filed.record.finding {
      :description(_) => {}
      :sample(sample) => {
        @role.add(key(own, :sampled))
        @code.add(sample.code)
      }
      :relationship(:matches, other) => {
        @role.add(key(own, :matched))
        @role.add(key(other, :matched))
      }
      :relationship(_, other) => {
        @role.add(key(own, :younger))
        @role.add(key(other, :older))
      }
    }
  }
}

fn key(deposit: Deposit, role: Role) -> (Text, Int) { (deposit, Int(role)) }

// How many bytes of a description the index keeps. Any number gives the same answers, since
// `with_record` goes on to compare whole records. More would cost memory, and fewer would cost
// time.
const gist_size = 32

// Enough of a record to tell it from nearly all others.
fn gist(record: Record) -> (Text, Text) {
  match record.finding {
    :description(words) => (record.deposit, words.first_bytes(gist_size))
    :relationship(_, other) => (record.deposit, other)
    :sample(sample) => (record.deposit, sample.code)
  }
}

// Records are numbered from 1, in the order in which they were accepted.
pub type State {
  pub readonly filed: store.Table<Int, Filed, store.InMemory, Indexes> =
    store.Table(max_rows: max_records),
}

pub State is store.Tables

pub const database = saved_state.Database<State>.new()

pub fn State.new() -> State { State {} }

pub State is saved_state.Stored {
  // This runs after every change, and nothing is saved if a rule is broken.
  fn rules(before: State, after: State, edit tx: saved_state.Tx) {
    are_kept = after.filed.all_changes(before.filed, (_, was, now) => {
      earlier = was else return true
      now is some(later) and later.record == earlier.record
    })

    kept_records = tx.keeps_rule("a record is never altered or erased", are_kept)
    proved require kept_records

    are_one_way = after.filed.all_changes(before.filed, (_, was, now) => {
      later = now else return true
      if was is some(earlier) {
        later.is_withdrawn or not earlier.is_withdrawn
      } else {
        not later.is_withdrawn
      }
    })

    kept_one_way =
      tx.keeps_rule("a record is filed standing, and is withdrawn for good", are_one_way)
    proved require kept_one_way

    // `surely_agrees` looks only at records that are numbered after the old ones, which is how
    // every command files them. An edit that made one stand under any other number needs the whole
    // cave.
    are_numbered_last = after.filed.all_changes(before.filed, (number, _, now) => {
      stands = now is some(filed) and not filed.is_withdrawn
      not stands or number > before.filed.size()
    })

    has_sequence = (are_numbered_last and after.surely_agrees(before)) or after.has_sequence()
    tx.guard_rule("no deposit is older than itself", has_sequence)

    // **The records always agree,** so the rule above never turns a submission back.
    if not tx.skips_proof {
      proved require if chains.agree(before.accepted()) { has_sequence }
      proved require if chains.agree(before.accepted()) { chains.agree(after.accepted()) }
    }
  }
}

pub proof fn new_cave_agrees() { claim chains.agree(State {}.accepted()) }

fn State.has_sequence(self) -> Bool {
  claim result == not chains.is_contradictory(@accepted())

  standing = @standing()
  proof chains.fewer_agree(standing, @accepted())
  proof chains.fewer_agree(@accepted(), standing)
  Sequence.of(Site.of(standing)) is not none
}

// Looks only near the records that come after those of `before`, and returns false if it can't
// tell. Any that were withdrawn need no look, since fewer records can't make a contradiction.
fn State.surely_agrees(self, before: State) -> Bool {
  claim if result and @has_new_records_last(before) and chains.agree(before.accepted()) {
    chains.agree(@accepted())
  }

  added = @filed_after(before.filed.size())
  proof if @has_new_records_last(before) {
    chains.fewer_agree(@accepted(), before.accepted() + added)
  }

  nearby.surely_agree(before, added)
}

// Each record that stands either stood before, or is numbered after all that were then on file. The
// store's rule tests that as `are_numbered_last`, from just the rows that changed.
spec fn State.has_new_records_last(self, before: State) -> Bool {
  every entry in @accepted() {
    before.stands(entry) or entry.label.number() > before.filed.size()
  }
}

fn State.filed_after(self, last: Int) -> List<Entry> {
  claim every entry: Entry {
    if @stands(entry) and entry.label.number() > last { result.has(entry) }
  }

  as_entries(@filed.all().after(last).to_list())
}

// What the first two rules ask of a change, for the claims of the functions that make one.
pub spec fn State.keeps_records(self, before: State) -> Bool {
  every number: Int {
    match (before.filed.row(number), @filed.row(number)) {
      (some(was), some(now)) =>
        now.record == was.record and (now.is_withdrawn or not was.is_withdrawn)
      (some(_), none) => false
      (none, some(now)) => not now.is_withdrawn
      (none, none) => true
    }
  }
}

// Whether this is a record on file, under its own number, that hasn't been withdrawn.
pub spec fn State.stands(self, entry: Entry) -> Bool { @has(entry, false) }

pub spec fn State.has_withdrawn(self, entry: Entry) -> Bool { @has(entry, true) }

spec fn State.has(self, entry: Entry, is_withdrawn: Bool) -> Bool {
  entry.label is :filed(number)
    and @filed.row(number) is some(filed)
    and filed.record == entry.record
    and filed.is_withdrawn == is_withdrawn
}

// All the entries that stand, for claims.
pub spec fn State.accepted(self) -> [Entry] {
  opaque

  claim every entry: Entry { result.has(entry) == @stands(entry) }

  @filed.entries()
    .filter(row => not row.1.is_withdrawn)
    .map(row => Entry { label: :filed(row.0), record: row.1.record })
}

// The records that count, oldest first.
pub fn State.standing(self) -> List<Entry> {
  // **Just those that stand.** No withdrawn record is in the list, and no other is left out.
  claim every entry: Entry { result.has(entry) == @stands(entry) }

  @entries(is_withdrawn: false)
}

// The records that no longer count, oldest first.
pub fn State.withdrawn(self) -> List<Entry> {
  claim every entry: Entry { result.has(entry) == @has_withdrawn(entry) }

  @entries(is_withdrawn: true)
}

fn State.entries(self, is_withdrawn: Bool) -> List<Entry> {
  claim every entry in result { @has(entry, is_withdrawn) }
  claim every entry: Entry {
    if @has(entry, is_withdrawn) { result.has(entry) }
  }

  var entries = List<Entry>()
  for row in @filed.all() {
    invariant every number: Int {
      if @filed.row(number) is some(listed) and listed.is_withdrawn == is_withdrawn {
        _rest.rows_left().has(number)
          or entries.has(Entry { label: :filed(number), record: listed.record })
      }
    }

    filed = row.value()
    if filed.is_withdrawn == is_withdrawn {
      entries.push(Entry { label: :filed(row.key()), record: filed.record })
    }
  }

  entries
}

// The standing records that give a deposit this role.
pub fn State.with_role(self, deposit: Deposit, role: Role) -> List<Entry> {
  claim every entry: Entry {
    result.has(entry) == (@stands(entry) and entry.record.gives_role(deposit, role))
  }

  as_entries(@filed.all_with_key(it => it.role, key(deposit, role)).to_list())
}

// The standing records that say just this.
pub fn State.with_record(self, record: Record) -> List<Entry> {
  claim every entry: Entry {
    result.has(entry) == (@stands(entry) and entry.record == record)
  }

  @with_gist(gist(record)).filter(entry => entry.record == record)
}

fn State.with_gist(self, wanted: (Text, Text)) -> List<Entry> {
  claim every entry: Entry {
    result.has(entry) == (@stands(entry) and gist(entry.record) == wanted)
  }

  as_entries(@filed.all_with_key(it => it.gist, wanted).to_list())
}

fn as_entries(rows: [(Int, Filed)]) -> List<Entry> {
  rows.map(row => Entry { label: :filed(row.0), record: row.1.record })
}

pub fn State.count_with_role(self, deposit: Deposit, role: Role) -> Int {
  @filed.count_by(it => it.role, key(deposit, role))
}

// Whether a sample that stands has this code.
pub fn State.has_code(self, code: SampleCode) -> Bool {
  claim result or every entry in @accepted() { entry.record.sample()?.code != code }

  not @filed.all_with_key(it => it.code, code).keys().is_empty()
}

pub fn State.check_room(self, count: Size) {
  if count > max_records - @filed.size() { fail Refusal.cave_is_full }
}

// Returns the records with their new numbers.
pub fn State.file(edit self, added: [Record]) -> List<Entry> {
  claim @keeps_records(old self)
  claim fails == (old @filed.size() + added.size > max_records)
  claim if succeeds { result.map(entry => entry.record) == added }
  claim if succeeds {
    every record: Record { is_recorded(result, record) == added.has(record) }
  }

  claim if succeeds {
    every entry: Entry {
      @stands(entry) == ((old self).stands(entry) or result.has(entry))
    }
  }

  claim if succeeds {
    every entry in result {
      entry.label is :filed(number) and (old @filed).row(number) is none
    }
  }

  @check_room(added.size)
  var entries = List<Entry>()
  for record in added {
    number = @filed.size() + 1
    @filed.insert(number, Filed { record })
    entries.push(Entry { label: :filed(number), record })
  }

  entries
}

pub fn State.withdraw(edit self, labels: [Label]) {
  claim @keeps_records(old self) and @filed.size() == old @filed.size()
  claim every entry: Entry {
    @stands(entry) == ((old self).stands(entry) and not labels.has(entry.label))
  }

  claim every number: Int {
    (@filed.row(number) is none) == ((old @filed).row(number) is none)
  }

  for label in labels {
    :filed(number) = label else panic("only an accepted record is withdrawn")
    is_on_file = @filed.update(number, filed => filed.is_withdrawn = true)
    if not is_on_file { panic("a record is never erased") }
  }
}
