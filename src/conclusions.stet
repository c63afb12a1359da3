// What follows from the saved records. It's worked out afresh for each report.
import ./ages { Age, Side }
import ./chains
import ./records { Deposit, Entry }
import ./sequence { Sequence }
import ./site { Site }
import ./state { State }

pub fn accepted_sequence(state: State) -> Sequence {
  // **Nothing outlives a withdrawal.** The sequence comes from the records that stand, and no
  // others.
  claim every entry: Entry { result.site.entries.has(entry) == state.stands(entry) }

  Sequence.of(Site.of(state.standing())) else panic("the store refuses contradictory records")
}

// **A rename to an unused name changes no limit,** of that deposit or any other. The first
// `require` is what `changes.submit` claims of a rename, and the last is what `accepted_sequence`
// does.
pub proof fn renaming_changes_no_limit(
  before: State,
  after: State,
  from: Deposit,
  to: Deposit,
  was: Sequence,
  now: Sequence,
  side: Side,
  age: Age,
) {
  require chains.are_renamed(before.accepted(), after.accepted(), from, to)
  require not chains.is_mentioned(before.accepted(), to)
  require every entry: Entry {
    was.site.entries.has(entry) == before.stands(entry)
      and now.site.entries.has(entry) == after.stands(entry)
  }

  claim every deposit, name in was.site.deposits {
    now.site.number_of(chains.new_name(name, from, to)) is some(renamed)
      and now.limit(renamed, side, age)?.years == was.limit(deposit, side, age)?.years
  } by {
    prove every entry in was.site.entries { before.accepted().has(entry) }
    prove every entry in now.site.entries { after.accepted().has(entry) }
    prove every entry in before.accepted() { was.site.entries.has(entry) }
    prove every entry in after.accepted() { now.site.entries.has(entry) }
    prove chains.are_renamed(was.site.entries, now.site.entries, from, to)
    was.keeps_limits(now, from, to, deposit, side, age)
  }
}
