// These tests break the store's rules on purpose, which no command does.
import ./helpers { record_of }

// Whether the rules allow this edit, once A/1 is 40 to 50 years old and lies above A/2. Record #3
// has been withdrawn.
fn is_allowed(make_edit: fn(edit State) fails Refusal) -> Bool {
  var before = State.new()
  _ = before.file([
    record_of("A/1 above A/2"),
    record_of("A/1 sample S 40 50"),
    record_of("A/1 cuts A/9"),
  ])
  before.withdraw([:filed(3)])
  var after = copy before, tx = saved_state.fake_tx("", Moment.epoch())
  make_edit(edit after)
  saved_state.run_rules(before, after, edit tx)
  tx.broken_rule is none
}

fn may_file(line: Str) -> Bool {
  is_allowed(state => { _ = state.file([record_of(line)]) })
}

test "a contradiction can't be saved, even if no search finds it" {
  expect may_file("A/2 above A/3") and may_file("A/2 sample T 0 40")
  expect not may_file("A/2 above A/1") and not may_file("A/2 sample T 0 39")
}

test "a contradiction can't be saved under a number that's out of turn" {
  loop_back = Filed { record: record_of("A/2 above A/1") }
  expect not is_allowed(state => state.filed.put(each(0, 9), loop_back))
}

test "a record can be withdrawn, but not altered or erased" {
  expect is_allowed(state => state.withdraw([:filed(1)]))
  expect not is_allowed(state => state.filed.remove(2))
  expect not is_allowed(state => state.filed.put(1, Filed { record: record_of("A/1 cuts A/2") }))
}

test "a withdrawn record can be recorded again, but not brought back" {
  expect may_file("A/1 cuts A/9")
  expect not is_allowed(state => state.filed.put(3, Filed { record: record_of("A/1 cuts A/9") }))
}

test "a record can't be filed as withdrawn already" {
  record = record_of("A/1 cuts A/8")
  expect not is_allowed(state => state.filed.put(4, Filed { record, is_withdrawn: true }))
}
