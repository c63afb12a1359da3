// Works out the order in which deposits formed.
import ./chains { are_matches, Chain, end_of, is_among }
import ./records { Deposit, Entry }
import ./walk
import ./site { Link, Site }

// Ranks the deposits from the oldest up. Two share a rank only if matches join them. Returns none
// if the observations contradict each other.
pub fn ranks(site: Site) -> List<u32>? {
  claim if result is some(found) { follows_links(found, site.links) }

  // **No loops.** If there's an order, no chain of observations makes a deposit older than itself.
  claim if result is not none {
    every chain: [Link] { not is_loop(chain, site.links) }
  }

  // **Only a loop stops it,** and deposits share a rank only if matches join them.
  claim (result is none) == chains.has_loop(site.entries)
  claim if result is some(found) {
    found.size == site.deposits.size and walk.ties_are_matches(site, found)
  }

  found = try walk.finishing_order(site)
  proof ranks_agree_with_records(site, found)
  prove every chain: [Link] { not is_loop(chain, site.links) } by {
    ranks_rule_out_loop(found, site.links, chain)
  }

  found
}

pub spec fn follows_links(ranked: [u32], links: [Link]) -> Bool {
  every link in links {
    link.younger < ranked.size
      and link.older < ranked.size
      and ranked[link.younger] >= ranked[link.older]
      and (link.is_match or ranked[link.younger] != ranked[link.older])
  }
}

// Each link of a chain starts at the deposit where the one before it ended.
spec fn is_chain(chain: [Link], links: [Link]) -> Bool {
  chain.size > 0
    and every link in chain { links.has(link) }
    and every i in 1..chain.size { chain[i - 1].older == chain[i].younger }
}

// A loop comes back to where it started, and not by matches alone.
pub spec fn is_loop(chain: [Link], links: [Link]) -> Bool {
  is_chain(chain, links)
    and chain[chain.size - 1].older == chain[0].younger
    and any link in chain { not link.is_match }
}

proof fn ranks_rule_out_loop(ranked: [u32], links: [Link], chain: [Link]) {
  require follows_links(ranked, links)
  claim not is_loop(chain, links)

  if is_chain(chain, links) { ranks_fall_along(ranked, links, chain, chain.size - 1) }
}

proof fn ranks_fall_along(ranked: [u32], links: [Link], chain: [Link], last: Int) {
  require follows_links(ranked, links), is_chain(chain, links), 0 <= last < chain.size
  claim ranked[chain[0].younger] >= ranked[chain[last].older]
  claim if any i in 0..=last { not chain[i].is_match } {
    ranked[chain[0].younger] > ranked[chain[last].older]
  }

  if last > 0 { ranks_fall_along(ranked, links, chain, last - 1) }
}

pub proof fn ranks_agree_with_records(site: Site, ranked: [u32]) {
  require ranked.size == site.deposits.size, follows_links(ranked, site.links)
  claim not chains.has_loop(site.entries)
  claim every one in 0..ranked.size {
    every other in 0..ranked.size {
      if site.leads(one, other, true) { ranked[one] == ranked[other] }
    }
  }

  prove every chain: Chain {
    every from: Deposit {
      if is_among(chain.entries, site.entries) and chain.entries.size > 0 {
        falls_along(site, ranked, chain.entries, from)
      }
    }
  } by {
    ranks_fall_along_records(site, ranked, chain.entries, from)
  }
}

spec fn falls_along(site: Site, ranked: [u32], chain: [Entry], from: Deposit) -> Bool {
  to = end_of(chain, from) else return true
  upper = ranked.get(site.number(from)) else return false
  lower = ranked.get(site.number(to)) else return false
  if are_matches(chain) { upper == lower } else { upper > lower }
}

proof fn ranks_fall_along_records(site: Site, ranked: [u32], chain: [Entry], from: Deposit) {
  require follows_links(ranked, site.links), is_among(chain, site.entries), chain.size > 0
  claim falls_along(site, ranked, chain, from)

  rest = chain[..chain.size - 1]
  if end_of(rest, from) is some(before) {
    if rest.size > 0 { ranks_fall_along_records(site, ranked, rest, from) }
    site.has_link(chain[rest.size].record, before)
  }
}
