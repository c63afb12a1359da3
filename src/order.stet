// Works out the order in which deposits formed.
import ./chains { are_matches, Chain, end_of, is_among }
import ./records { Deposit, Entry }
import ./site { Site }
import ./walk { follows_links, ties_are_matches }

// Ranks the deposits from the oldest up. Two share a rank only if matches join them. Returns none
// if the observations contradict each other.
pub fn ranks(site: Site) -> List<u32>? {
  claim if result is some(found) { follows_links(found, site.links) }

  // **Only a loop stops it, and every loop does.** Deposits share a rank only if matches join them.
  claim (result is none) == chains.has_loop(site.entries)
  claim if result is some(found) {
    found.size == site.deposits.size and ties_are_matches(site, found)
  }

  found = try walk.finishing_order(site)
  proof ranks_agree_with_records(site, found)
  found
}

pub proof fn ranks_agree_with_records(site: Site, ranked: [u32]) {
  require ranked.size == site.deposits.size, follows_links(ranked, site.links)
  claim not chains.has_loop(site.entries)
  claim every one in 0..ranked.size {
    every other in 0..ranked.size {
      if site.leads(one, other, true) { ranked[one] == ranked[other] }
    }
  }

  prove every chain: Chain {
    every from: Deposit {
      if is_among(chain.entries, site.entries) and chain.entries.size > 0 {
        falls_along(site, ranked, chain.entries, from)
      }
    }
  } by {
    ranks_fall_along_records(site, ranked, chain.entries, from)
  }
}

spec fn falls_along(site: Site, ranked: [u32], chain: [Entry], from: Deposit) -> Bool {
  to = end_of(chain, from) else return true
  upper = ranked.get(site.number(from)) else return false
  lower = ranked.get(site.number(to)) else return false
  if are_matches(chain) { upper == lower } else { upper > lower }
}

proof fn ranks_fall_along_records(site: Site, ranked: [u32], chain: [Entry], from: Deposit) {
  require follows_links(ranked, site.links), is_among(chain, site.entries), chain.size > 0
  claim falls_along(site, ranked, chain, from)

  rest = chain[..chain.size - 1]
  if end_of(rest, from) is some(before) {
    if rest.size > 0 { ranks_fall_along_records(site, ranked, rest, from) }
    site.has_link(chain[rest.size].record, before)
  }
}
