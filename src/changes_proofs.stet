// What the claims of changes.stet mean, and the lemmas behind them.
part of changes

// `Draft.asks_to_withdraw`, of the change that a draft comes to.
spec fn Change.asks_to_withdraw(self, entry: Entry) -> Bool {
  opaque
  @dropped.has(entry.label) or @subject.names(entry)
}

spec fn Change.knows_repeats(self, state: State) -> Bool {
  every entry: Entry {
    @repeated.has(entry) == (state.stands(entry) and is_recorded(@lines, entry.record))
  }
}

pub spec fn does_as_asked(before: State, after: State, change: Change, receipt: Receipt) -> Bool {
  withdraws_as_asked(before, after, change, receipt)
    and files_as_asked(before, after, change, receipt)
}

// Each record that the change asks to withdraw is either withdrawn or kept, and only a dropped one
// may be kept. No other is touched.
spec fn withdraws_as_asked(before: State, after: State, change: Change, receipt: Receipt) -> Bool {
  every entry: Entry {
    receipt.withdrawn.has(entry) == (before.stands(entry) and not after.stands(entry))
      and receipt.kept.has(entry)
        == (before.stands(entry) and after.stands(entry) and change.asks_to_withdraw(entry))
      and (if receipt.withdrawn.has(entry) { change.asks_to_withdraw(entry) })
      and (if receipt.kept.has(entry) { not change.subject.names(entry) })
  }
}

// Each line stands afterward, as a new record unless one said the same already. Nothing else is
// new.
spec fn files_as_asked(before: State, after: State, change: Change, receipt: Receipt) -> Bool {
  (every entry: Entry {
    receipt.filed.has(entry) == (after.stands(entry) and not before.stands(entry))
  })
    and (every entry in receipt.filed { is_recorded(change.lines, entry.record) })
    and (every entry: Entry {
      receipt.unchanged.has(entry)
        == (before.stands(entry)
          and after.stands(entry)
          and is_recorded(change.lines, entry.record))
    })
    and every line in change.lines {
      is_recorded(receipt.filed, line.record) != is_recorded(receipt.unchanged, line.record)
    }
}

// A renaming's lines are just the standing records that mention the old name, with the new one.
spec fn Change.has_renamed_lines(self, state: State) -> Bool {
  :renaming(from, to) = @subject else return true
  every record: Record {
    is_recorded(@lines, record) == any entry in state.accepted() {
      mentions(entry.record, from) and chains.renamed(entry.record, from, to) == record
    }
  }
}

spec fn Change.may_be_refused(self, state: State) -> Bool {
  @is_missing(state)
    or state.filed.size() + @lines.size > max_records
    or (@subject is :renaming(_, _) and any line in @lines { line.record.is_match_in_one_trench() })
}

spec fn Change.is_missing(self, state: State) -> Bool {
  match @subject {
    :sheet(_) => false
    :separation(one, other) => one == other or not are_matched(state.accepted(), one, other)
    :withdrawal(number) => state.filed.row(number) is none
    :renaming(_, _) => @lines.is_empty()
  }
}

// All that would stand if the change were accepted as it is.
spec fn Change.proposal(self, state: State) -> [Entry] {
  opaque

  claim every entry: Entry {
    result.has(entry)
      == (@lines.has(entry) or (state.stands(entry) and not @asks_to_withdraw(entry)))
  }

  state.accepted().filter(entry => not @asks_to_withdraw(entry)) + @lines
}

// ## Proofs

proof fn Change.leaves_others_agreeing(self, state: State, proposed: [Entry]) {
  require every entry in proposed { state.stands(entry) or @lines.has(entry) }
  claim if agree(state.accepted()) { @subject.is_the_only_risk(proposed) }

  if @subject is :sheet(deposit) | :renaming(_, deposit) {
    chains.fewer_agree(
      proposed.filter(entry => not mentions(entry.record, deposit)),
      state.accepted(),
    )
  } else {
    // Any other change only takes records away.
    chains.fewer_agree(proposed, state.accepted())
  }
}

spec fn Change.only_adds(self) -> Bool {
  @subject is :sheet(_) and every entry: Entry { not @asks_to_withdraw(entry) }
}

// `proposed` is the proposal, but for lines that repeat a record in it.
spec fn Change.is_tried_on(self, state: State, proposed: [Entry], set_aside: [Entry]) -> Bool {
  is_among(@proposal(state), proposed)
    and (every entry in proposed { @proposal(state).has(entry) })
    and every entry: Entry {
      set_aside.has(entry) == (state.stands(entry) and @asks_to_withdraw(entry))
    }
}

// Each record that it asks to withdraw is either withdrawn or kept, and only a dropped one is kept.
spec fn Change.accounts_for(self, state: State, settlement: Settlement) -> Bool {
  (every entry: Entry {
    settlement.withdrawn.has(entry)
      == (state.stands(entry) and @asks_to_withdraw(entry) and not settlement.kept.has(entry))
  })
    and every entry in settlement.kept {
      state.stands(entry) and @asks_to_withdraw(entry) and not @subject.names(entry)
    }
}

// With `standing` left, no withdrawn record could go back, any separated deposits are apart, and
// `not_restored` is what they had lost.
spec fn Change.is_justified(
  self,
  before: State,
  withdrawn: [Entry],
  not_restored: [Entry],
  standing: [Entry],
) -> Bool {
  (every entry in withdrawn { @subject.rules_out(entry, standing) })
    and (if @subject is :separation(one, other) {
      one == other or not are_matched(standing, one, other)
    })
    and every entry: Entry {
      not_restored.has(entry)
        == (before.has_withdrawn(entry) and @subject.has_lost(entry, standing))
    }
}

// Nothing depends on the labels of what stands, or on its order.
proof fn Change.stays_justified(
  self,
  before: State,
  withdrawn: [Entry],
  not_restored: [Entry],
  standing: [Entry],
  same: [Entry],
) {
  require is_among(standing, same), is_among(same, standing)
  claim if @is_justified(before, withdrawn, not_restored, standing) {
    @is_justified(before, withdrawn, not_restored, same)
  }

  claim if agree(standing) { agree(same) }

  // A record that couldn't go back among the one list can't among the other.
  @subject.rules_out_among_more(standing, same)
}

proof fn Change.leaves_standing(self, before: State, after: State, receipt: Receipt) {
  require does_as_asked(before, after, self, receipt)

  spec planned = @proposal(before) + receipt.kept
  claim if agree(planned) { agree(after.accepted()) }
  claim if @is_justified(before, receipt.withdrawn, receipt.not_restored, planned) {
    @is_justified(before, receipt.withdrawn, receipt.not_restored, after.accepted())
  }

  @stays_justified(before, receipt.withdrawn, receipt.not_restored, planned, after.accepted())
}

proof fn Change.leaves_renamed(self, before: State, after: State, receipt: Receipt) {
  require does_as_asked(before, after, self, receipt)
  require @has_renamed_lines(before), if @subject is :renaming(_, _) { @dropped.is_empty() }
  claim if @subject is :renaming(from, to) {
    chains.are_renamed(before.accepted(), after.accepted(), from, to)
  }

  if @subject is :renaming(from, to) {
    prove is_among(receipt.filed, after.accepted())
      and is_among(receipt.unchanged, after.accepted())
  }
}
