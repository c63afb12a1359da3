// What records mean when they're put end to end. The claims about conflicts and the sequence are
// in these terms, which know nothing of how the server searches.
import ./records { Deposit, Entry, is_recorded, Record, Sample }

// Any list of entries, however long.
pub spec data Chain { entries: List<Entry> }

// Where a record leads from a deposit: down to one that it lies above or cuts, or across a match,
// whichever of the two sheets that's on.
pub spec fn step(record: Record, from: Deposit) -> Deposit? {
  :relationship(relation, other) = record.finding else return none
  if record.deposit == from { return other }
  if relation is :matches and other == from { record.deposit } else { none }
}

// Where the entries lead, in order. It's none if one doesn't go on from the one before it.
pub spec fn end_of(chain: [Entry], from: Deposit) -> Deposit? {
  last = chain.last() else return from
  step(last.record, try end_of(chain[..chain.size - 1], from))
}

pub spec fn is_match(record: Record) -> Bool { record.finding is :relationship(:matches, _) }

pub spec fn are_matches(chain: [Entry]) -> Bool {
  every entry in chain { is_match(entry.record) }
}

// Labels are ignored, since a line gets a new one when it's accepted.
pub spec fn is_among(chain: [Entry], entries: [Entry]) -> Bool {
  every entry in chain { is_recorded(entries, entry.record) }
}

pub spec fn joins(chain: [Entry], one: Deposit, other: Deposit) -> Bool {
  are_matches(chain) and end_of(chain, one) == other
}

// Whether some chain of these entries leads from one deposit to the other. It's all matches, or
// else it has a step down, and then `from` is the younger.
pub spec fn leads(entries: [Entry], from: Deposit, to: Deposit, by_matches: Bool) -> Bool {
  any chain: Chain {
    is_among(chain.entries, entries)
      and end_of(chain.entries, from) == to
      and are_matches(chain.entries) == by_matches
  }
}

// Whether the two are the same deposit, by any number of these entries' matches.
pub spec fn are_matched(entries: [Entry], one: Deposit, other: Deposit) -> Bool {
  leads(entries, one, other, true)
}

// A loop comes back to where it started, and not by matches alone.
pub spec fn is_loop(chain: [Entry], deposit: Deposit) -> Bool {
  end_of(chain, deposit) == deposit and not are_matches(chain)
}

pub spec fn has_loop(entries: [Entry]) -> Bool {
  any deposit: Deposit { leads(entries, deposit, deposit, false) }
}

// A sample, the way down from its deposit, and a sample there that's too young for it.
pub spec fn is_clash(chain: [Entry]) -> Bool {
  chain.size >= 2
    and chain[0].record.finding is :sample(upper)
    and chain[chain.size - 1].record.finding is :sample(lower)
    and are_inverted(upper, lower, are_matches(chain[1..chain.size - 1]))
    and end_of(chain[1..chain.size - 1], chain[0].record.deposit)
      == chain[chain.size - 1].record.deposit
}

// The upper sample is wholly the older, and their kinds don't account for that. If matches alone
// join their deposits, it may be that the deposit built up slowly.
pub spec fn are_inverted(upper: Sample, lower: Sample, by_matches: Bool) -> Bool {
  lower.range.oldest is some(oldest)
    and upper.range.youngest > oldest
    and upper.kind is not :reworked
    and lower.kind is not :intrusive
    and not (by_matches and upper.kind is :spot and lower.kind is not :plain)
}

pub spec fn has_clash(entries: [Entry]) -> Bool {
  any chain: Chain { is_among(chain.entries, entries) and is_clash(chain.entries) }
}

// Whether some deposit would be older than itself, by its relationships or by its dates.
pub spec fn is_contradictory(entries: [Entry]) -> Bool { has_loop(entries) or has_clash(entries) }

// One sample code, recorded in two different ways.
pub spec fn share_a_code(one: Record, other: Record) -> Bool {
  one != other
    and one.finding is :sample(first)
    and other.finding is :sample(second)
    and first.code == second.code
}

pub spec fn has_code_twice(entries: [Entry]) -> Bool {
  any one in entries {
    any other in entries { share_a_code(one.record, other.record) }
  }
}

// What holds of the records that have been accepted.
pub spec fn agree(entries: [Entry]) -> Bool {
  not is_contradictory(entries) and not has_code_twice(entries)
}

pub spec fn mentions(record: Record, deposit: Deposit) -> Bool {
  record.deposit == deposit or (record.finding is :relationship(_, other) and other == deposit)
}

pub spec fn new_name(deposit: Deposit, from: Deposit, to: Deposit) -> Deposit {
  if deposit == from { to } else { deposit }
}

// The record with one deposit in another's place, and all else the same.
pub spec fn renamed(record: Record, from: Deposit, to: Deposit) -> Record {
  Record {
    deposit: new_name(record.deposit, from, to),
    finding: match record.finding {
      :relationship(relation, other) => :relationship(relation, new_name(other, from, to))
      :description(_) | :sample(_) => record.finding
    },
  }
}

pub spec fn has_renamed(before: [Entry], after: [Entry], from: Deposit, to: Deposit) -> Bool {
  every entry in before { is_recorded(after, renamed(entry.record, from, to)) }
}

// `after` has each of the records with the new name, and no others.
pub spec fn are_renamed(before: [Entry], after: [Entry], from: Deposit, to: Deposit) -> Bool {
  has_renamed(before, after, from, to) and every entry in after {
    any was in before { renamed(was.record, from, to) == entry.record }
  }
}

pub spec fn agree_apart_from(entries: [Entry], deposit: Deposit) -> Bool {
  opaque
  agree(entries.filter(entry => not mentions(entry.record, deposit)))
}

pub spec fn is_mentioned(chain: [Entry], deposit: Deposit) -> Bool {
  any entry in chain { mentions(entry.record, deposit) }
}

// ## Proofs

pub proof fn end_of_both(first: [Entry], second: [Entry], from: Deposit) {
  claim end_of(first + second, from)
    == if end_of(first, from) is some(middle) { end_of(second, middle) } else { none }

  if second.size > 0 { end_of_both(first, second[..second.size - 1], from) }
}

// How far along a chain it passes a deposit that it mentions.
pub spec fn passing(chain: [Entry], from: Deposit, deposit: Deposit) -> Int {
  claim 0 <= result <= chain.size
  claim if end_of(chain, from) is not none and is_mentioned(chain, deposit) {
    end_of(chain[..result], from) == deposit
  }

  if chain.size == 0 or end_of(chain, from) == deposit { return chain.size }
  passing(chain[..chain.size - 1], from, deposit)
}

// The same loop, begun at a deposit that it mentions.
pub spec fn turned(chain: [Entry], from: Deposit, deposit: Deposit) -> Chain {
  opaque

  claim result.entries.size == chain.size and every entry in result.entries { chain.has(entry) }
  claim if is_loop(chain, from) and is_mentioned(chain, deposit) {
    is_loop(result.entries, deposit)
  }

  at = passing(chain, from, deposit)
  prove chain[..at] + chain[at..] == chain
  proof end_of_both(chain[..at], chain[at..], from)
  proof end_of_both(chain[at..], chain[..at], deposit)
  Chain { entries: chain[at..] + chain[..at] }
}

pub proof fn is_among_more(fewer: [Entry], more: [Entry]) {
  require is_among(fewer, more)
  claim every chain: Chain {
    if is_among(chain.entries, fewer) { is_among(chain.entries, more) }
  }
}

pub proof fn leads_by(entries: [Entry], chain: Chain, from: Deposit) {
  require is_among(chain.entries, entries)
  claim if end_of(chain.entries, from) is some(to) {
    leads(entries, from, to, are_matches(chain.entries))
  }
}

pub proof fn leads_on(
  entries: [Entry],
  from: Deposit,
  middle: Deposit,
  to: Deposit,
  first: Bool,
  second: Bool,
) {
  require leads(entries, from, middle, first), leads(entries, middle, to, second)
  claim leads(entries, from, to, first and second)

  prove every one: Chain {
    every other: Chain {
      if is_among(one.entries, entries)
          and end_of(one.entries, from) == middle
          and is_among(other.entries, entries)
          and end_of(other.entries, middle) == to {
        leads(entries, from, to, are_matches(one.entries) and are_matches(other.entries))
      }
    }
  } by {
    end_of_both(one.entries, other.entries, from)
  }
}

pub proof fn samples_clash(entries: [Entry], upper: Entry, lower: Entry, by_matches: Bool) {
  require entries.has(upper), entries.has(lower)
  require leads(entries, upper.record.deposit, lower.record.deposit, by_matches)
  require upper.record.finding is :sample(one)
    and lower.record.finding is :sample(other)
    and are_inverted(one, other, by_matches)
  claim has_clash(entries)

  prove every between: Chain {
    if is_among(between.entries, entries)
        and are_matches(between.entries) == by_matches
        and end_of(between.entries, upper.record.deposit) == lower.record.deposit {
      has_clash(entries)
    }
  } by {
    whole = Chain { entries: [upper] + between.entries + [lower] }
    prove whole.entries[1..whole.entries.size - 1] == between.entries
    prove is_among(whole.entries, entries) and is_clash(whole.entries)
  }
}

pub proof fn fewer_agree(fewer: [Entry], more: [Entry]) {
  require is_among(fewer, more)
  claim if has_loop(fewer) { has_loop(more) }
  claim if has_clash(fewer) { has_clash(more) }
  claim if has_code_twice(fewer) { has_code_twice(more) }
}

pub proof fn only_relationships_lead(entries: [Entry], added: Entry) {
  claim every chain: Chain {
    every from: Deposit {
      if added.record.finding is not :relationship(_, _)
          and is_among(chain.entries, entries + [added])
          and end_of(chain.entries, from) is not none {
        is_among(chain.entries, entries)
      }
    }
  }
}

// If the records that don't mention a deposit agree, whatever is wrong involves it.
pub proof fn faults_mention(entries: [Entry], deposit: Deposit) {
  claim if agree_apart_from(entries, deposit) and has_code_twice(entries) {
    is_mentioned(entries, deposit)
  }

  claim every chain: Chain {
    if agree_apart_from(entries, deposit)
        and is_among(chain.entries, entries)
        and is_clash(chain.entries) {
      is_mentioned(chain.entries, deposit)
    }
  }

  claim every chain: Chain {
    every from: Deposit {
      if agree_apart_from(entries, deposit)
          and is_among(chain.entries, entries)
          and is_loop(chain.entries, from) {
        is_mentioned(chain.entries, deposit)
      }
    }
  }

  others = entries.filter(entry => not mentions(entry.record, deposit))
  prove every chain: Chain {
    if is_among(chain.entries, entries) and not is_mentioned(chain.entries, deposit) {
      is_among(chain.entries, others)
    }
  }
}
