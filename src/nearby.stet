// Checks new records against just those that are near them, so that a sheet costs no more in a
// large cave than in a small one. It can only say that they agree. If it can't tell, the caller
// checks the whole cave, which is also where every conflict is found.
part nearby_proofs

import ./ages { Side }
import ./chains { agree, are_matches, Chain, end_of, is_among, leads, step }
import ./records { Deposit, Entry, Record, Role, Sample, SampleCode, Years }
import ./state { State }

// A search takes a step for each lookup, and for each record that it reads. Its budget begins at
// this many steps, which is enough for most. A "limit" in this module is always an age limit.
const first_budget = 32

// The records that stand, and some that are about to.
data Cave { state: read State, added: [Entry] }

// Returns false if it can't tell.
pub fn surely_agree(state: State, added: [Entry]) -> Bool {
  claim terminates
  claim if result and agree(state.accepted()) { agree(state.accepted() + added) }

  // Each lookup reads all that's been added, and a renaming may add half a cave.
  if added.size > records.max_lines { return false }

  // It gives up while it has still cost much less than checking the whole cave will.
  var spare_steps = 4 * first_budget + state.filed.size() / 16
  for done, entry in added {
    invariant if agree(state.accepted()) { agree(state.accepted() + added[..done]) }

    cave = Cave { state, added: added[..done] }
    var budget = first_budget
    while not cave.admits(entry, budget) {
      decreases spare_steps

      budget *= 2
      if budget > spare_steps { return false }
      spare_steps -= budget
    }
  }

  true
}

fn Cave.admits(self, entry: Entry, budget: Int) -> Bool {
  claim if result and agree(@entries()) { agree(@entries() + [entry]) }

  proof chains.only_relationships_lead(@entries(), entry)
  match entry.record.finding {
    :description(_) => true
    :sample(sample) => {
      own = Place { deposit: entry.record.deposit, by_matches: true }
      var steps = budget
      proof sample_agrees(@entries(), entry, sample)
      not @has_code(sample.code)
        and @can_carry(:at_least, sample, own, edit steps)
        and @can_carry(:at_most, sample, own, edit steps)
    }
    :relationship(relation, other) => {
      own = entry.record.deposit
      is_match = relation is :matches
      proof relationship_agrees(@entries(), entry, other)
      @can_link(own, other, is_match, budget)
        and (not is_match or @can_link(other, own, true, budget))
    }
  }
}

// Either end will do, so it's quick if little is new above the younger or below the older.
fn Cave.can_link(self, younger: Deposit, older: Deposit, is_match: Bool, budget: Int) -> Bool {
  claim if result and agree(@entries()) {
    is_safe_link(@entries(), :at_least, younger, older, is_match)
  }

  proof link_is_safe_both_ways(@entries(), younger, older, is_match)
  @can_link_from(:at_least, younger, older, is_match, budget)
    or @can_link_from(:at_most, older, younger, is_match, budget)
}

// Looks at all that a link from `near` to `far` would newly put beyond `near`.
fn Cave.can_link_from(
  self,
  side: Side,
  near: Deposit,
  far: Deposit,
  is_match: Bool,
  budget: Int,
) -> Bool {
  claim if result and agree(@entries()) { is_safe_link(@entries(), side, near, far, is_match) }

  // The link changes nothing for what's beyond `near` already, so the search can stop there.
  known = @known_beyond(side, near, budget)
  var steps = budget
  search = @search(side, far, edit steps, it => known.has_reached(it))
  if not search.is_complete { return false }
  for place in search.places {
    invariant every seen in search.places {
      _rest.has(seen) or not agree(@entries()) or is_safe_at(@entries(), side, near, is_match, seen)
    }

    back = Place { deposit: near, by_matches: is_match and place.by_matches }
    if place.deposit == near and not back.by_matches { return false }
    samples = @samples(place.deposit, edit steps) else return false
    for done, sample in samples {
      invariant every earlier in samples[..done] {
        not agree(@entries()) or meets_no_clash(@entries(), side.opposite(), earlier, back)
      }

      if not @can_carry(side.opposite(), sample, back, edit steps) { return false }
    }
  }

  proof search.finds_every_risk(@entries(), side, near, far, is_match)
  true
}

// Whether the sample's limit on this side can be carried on from a place, and meet no clash.
fn Cave.can_carry(self, side: Side, sample: Sample, from: Place, edit steps: Int) -> Bool {
  claim if result and agree(@entries()) { meets_no_clash(@entries(), side, sample, from) }

  bound = side.bound(sample) else return true

  // What's beyond a limit that's as tight already agrees with that one.
  search = @search(side, from.deposit, edit steps, it => @has_limit(it, side, bound.years))
  if not search.is_complete { return false }
  for place in search.places {
    invariant every seen in search.places {
      _rest.has(seen) or has_no_clash_at(@entries(), side, sample, from, seen)
    }

    others = @samples(place.deposit, edit steps) else return false
    if others.any(it => clashes(side, sample, it, from.by_matches and place.by_matches)) {
      return false
    }
  }

  proof search.finds_every_clash(@entries(), side, sample, from)
  true
}

// The first sample's limit is carried to the other's deposit.
fn clashes(side: Side, sample: Sample, other: Sample, by_matches: Bool) -> Bool {
  claim result == are_inverted(side, sample, other, by_matches)

  (upper, lower) = if side is :at_least { (sample, other) } else { (other, sample) }
  minimum = Side.at_least.bound(upper) else return false
  maximum = Side.at_most.bound(lower) else return false
  minimum.years > maximum.years and (minimum.is_whole or maximum.is_whole or not by_matches)
}

// Whether it finds a sample of this deposit, or of a matched one, whose limit is at least as tight.
// It has a small budget of its own, since missing one only makes the caller look further.
fn Cave.has_limit(self, deposit: Deposit, side: Side, years: Years) -> Bool {
  claim if result { is_limited(@entries(), deposit, side, years) }

  var steps = first_budget
  for place in @matched_with(deposit, side, edit steps) {
    for sample in @samples(place.deposit, edit steps) else return false {
      if side.bound(sample) is some(bound) and side.slack(bound.years) <= side.slack(years) {
        return true
      }
    }
  }

  false
}

// A deposit, and whether matches alone led to it.
data Place { deposit: Deposit, by_matches: Bool }

// It isn't complete if it ran out of steps. From its `stops` it followed only matches.
data Search { places: Set<Place>, stops: Set<Deposit> = Set(), is_complete: Bool = false }

fn Search.has_reached(self, deposit: Deposit) -> Bool {
  @places.has(Place { deposit, by_matches: true })
    or @places.has(Place { deposit, by_matches: false })
}

// As much of what's beyond a deposit as the budget reaches. It needn't be complete, so nothing else
// stops it.
fn Cave.known_beyond(self, side: Side, from: Deposit, budget: Int) -> Search {
  claim every place in result.places {
    flows(@entries(), side, from, place.deposit, place.by_matches)
  }

  var steps = budget
  @search(side, from, edit steps, _ => false)
}

// The deposit and those that matches join it to, as far as the steps reach.
fn Cave.matched_with(self, deposit: Deposit, side: Side, edit steps: Int) -> Set<Place> {
  // Their limits on this side are carried to the deposit.
  claim every place in result {
    flows(@entries(), side, place.deposit, deposit, place.by_matches)
  }

  // Every deposit is a stop, so only matches are followed, and either side would find the same
  // ones. The opposite side goes back to where limits come from, which is what the claim needs.
  @search(side.opposite(), deposit, edit steps, _ => true).places
}

// Goes breadth first, the way that this side's limits are carried: down for minimums, and up for
// maximums. From a deposit that's a stop, it follows only matches.
fn Cave.search(
  self,
  side: Side,
  from: Deposit,
  edit steps: Int,
  is_stop: fn(Deposit) -> Bool,
) -> Search {
  // **Nothing invented.**
  claim every place in result.places {
    flows(@entries(), side, from, place.deposit, place.by_matches)
  }

  claim every stop in result.stops { is_stop(stop) }

  // **Nothing missed,** but what's beyond a stop.
  claim if result.is_complete { result.covers_all(@entries(), side, from) }

  var queue: List<Place> = [Place { deposit: from, by_matches: true }], done = 0
  var search = Search { places: Set.of(queue) }
  proof flows_to_itself(@entries(), side, from)
  while done < queue.size {
    decreases steps
    invariant 0 <= done <= queue.size
      and search.places.has(Place { deposit: from, by_matches: true })
    invariant every place: Place { search.places.has(place) == queue.has(place) }
    invariant every place in search.places {
      flows(@entries(), side, from, place.deposit, place.by_matches)
    }

    invariant every stop in search.stops { is_stop(stop) }
    invariant every at in 0..done { search.goes_on_from(@entries(), side, queue[at]) }
    invariant not search.is_complete

    here = queue[done]
    has_stopped = is_stop(here.deposit)
    if has_stopped { search.stops.add(here.deposit) }
    onward = @onward(side, here, has_stopped, edit steps) else return search
    proof flows_onward(@entries(), side, from, here)
    for place in onward {
      if search.places.add(place) { queue.push(place) }
    }

    done += 1
  }

  proof search.misses_nothing(@entries(), side, from)
  Search { ..search, is_complete: true }
}

// The places that are one relationship further on.
fn Cave.onward(self, side: Side, from: Place, only_matches: Bool, edit steps: Int) -> List<Place>? {
  claim result is none or 0 <= steps < old steps
  claim if result is some(places) {
    every place in places { is_onward(@entries(), side, from, place) }
  }

  claim if result is some(places) {
    every entry in @entries() {
      every to: Deposit {
        if passes(entry, side, from.deposit, to)
            and (chains.is_match(entry.record) or not only_matches) {
          places.has(Place {
            deposit: to,
            by_matches: from.by_matches and chains.is_match(entry.record),
          })
        }
      }
    }
  }

  var entries = try @with_role(from.deposit, :matched, edit steps)
  if not only_matches {
    entries += try @with_role(
      from.deposit,
      if side is :at_least { :younger } else { :older },
      edit steps,
    )
  }

  entries.filter_map(entry => {
    :relationship(relation, other) = entry.record.finding else return none
    Place {
      deposit: if other == from.deposit { entry.record.deposit } else { other },
      by_matches: from.by_matches and relation is :matches,
    }
  })
}

fn Cave.samples(self, deposit: Deposit, edit steps: Int) -> List<Sample>? {
  claim if result is some(samples) {
    every sample: Sample {
      samples.has(sample) == has_sample(@entries(), deposit, sample)
    }
  }

  (try @with_role(deposit, :sampled, edit steps)).filter_map(entry => entry.record.sample())
}

// Returns none if there are too many for the steps that are left.
fn Cave.with_role(self, deposit: Deposit, role: Role, edit steps: Int) -> List<Entry>? {
  claim result is none or 0 <= steps < old steps
  claim if result is some(found) {
    every entry: Entry {
      found.has(entry) == (@entries().has(entry) and entry.record.gives_role(deposit, role))
    }
  }

  added = @added.filter(entry => entry.record.gives_role(deposit, role))
  cost = 1 + added.size + @state.count_with_role(deposit, role)
  if cost > steps { return none }
  steps -= cost
  @state.with_role(deposit, role) + added
}

fn Cave.has_code(self, code: SampleCode) -> Bool {
  claim result or every entry in @entries() { entry.record.sample()?.code != code }

  @state.has_code(code) or @added.any(entry => entry.record.sample()?.code == code)
}
