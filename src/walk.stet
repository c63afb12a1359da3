// Walks down through the layers, depth first. Matched deposits make a group, which is ranked once
// all that's below it has been. It doesn't recurse, since a cave may be 50,000 layers deep.
import ./chains
import ./network { Network }
import ./site { Link, Site }

// A group is known by its leader, the first of its deposits that the walk met.
data Walk {
  leaders: List<Size?>,  // none for a deposit that hasn't been met
  ranks: List<u32?>,     // those of the leaders whose groups are finished
  next_rank: u32 = 0,
  cursors: List<Size>,    // the next link to follow from each deposit
  path: List<Size> = [],  // the deposits that are being explored, the deepest last
}

// Returns each deposit's rank, or none if the walk comes back to a group that it's still below.
pub fn finishing_order(site: Site) -> List<u32>? {
  claim if result is none { chains.has_loop(site.entries) }
  claim if result is some(found) {
    found.size == site.deposits.size
      and follows_links(found, site.links)
      and ties_are_matches(site, found)
  }

  down = site.downward()
  count = site.deposits.size
  var walk = Walk {
    leaders: List.filled(count, none),
    ranks: List.filled(count, none),
    cursors: down.first,
  }

  for start in 0..count {
    invariant walk.is_valid(site) and walk.path.size == 0
    invariant every earlier in 0..start { walk.leaders[earlier] is not none }

    if walk.leaders[start] is none { walk.begin(site, start) }
    while walk.path.last() is some(deposit) {
      decreases walk.work_left(site)
      invariant walk.is_valid(site)
        and every earlier in 0..=start { walk.leaders[earlier] is not none }

      if walk.cursors[deposit] == site.links.size {
        walk.leave(site)
      } else if not walk.follow(site, down) {
        return none
      }
    }
  }

  walk.ranks_of_deposits(site)
}

// A deposit ranks above those that it lies on or cuts, and level with those that it matches.
pub spec fn follows_links(ranked: [u32], links: [Link]) -> Bool {
  every link in links {
    link.younger < ranked.size
      and link.older < ranked.size
      and if link.is_match {
        ranked[link.younger] == ranked[link.older]
      } else {
        ranked[link.younger] > ranked[link.older]
      }
  }
}

pub spec fn ties_are_matches(site: Site, ranked: [u32]) -> Bool {
  every one in 0..ranked.size {
    every other in 0..ranked.size {
      if ranked[one] == ranked[other] { site.leads(one, other, true) }
    }
  }
}

fn Walk.begin(edit self, site: Site, start: Size) {
  proved require @is_valid(site), @path.size == 0, start < @leaders.size and @leaders[start] is none
  claim @is_valid(site) and @has_met_all(old self) and @leaders[start] is not none

  proof site.leads_to_itself(start)
  @leaders[start] = start
  @path.push(start)
}

// Takes the deepest deposit's next link. Returns false if that closes a loop.
fn Walk.follow(edit self, site: Site, down: Network) -> Bool {
  proved require @is_valid(site), site.is_downward(down)
  proved require @path.last() is some(deposit) and @cursors[deposit] < site.links.size
  claim if result { @is_further(old self, site) } else { chains.has_loop(site.entries) }

  deposit = @path[@path.size - 1]
  link = site.links[@cursors[deposit]]
  leader = @leaders[deposit] else panic("the path's deposits have been met")
  other = @leaders[link.older] else {
    @enter(site, link, leader)
    return true
  }

  is_settled = if link.is_match { other == leader } else { @ranks[other] is not none }
  if not is_settled {
    proof @closes_loop(site, link, leader, other)
    return false
  }

  @pass(site, down, deposit)
  true
}

fn Walk.enter(edit self, site: Site, link: Link, leader: Size) {
  proved require @is_valid(site), site.links.has(link), @path.last() == link.younger
  proved require @leaders[link.younger] == leader, @leaders[link.older] is none
  claim @is_further(old self, site)

  proof site.leads_to_itself(link.older)
  proof site.leads_along(link)
  proof site.leads_on(leader, link.younger, link.older, true, link.is_match)
  prove if link.is_match { site.leads(link.older, leader, true) } by {
    site.leads_on(link.older, link.younger, leader, true, true)
  }

  prove every upper in @path {
    if not link.is_match { site.leads(@leader(upper), link.older, false) }
  } by {
    site.leads_on(@leader(upper), leader, link.older, false, false)
  }

  @leaders[link.older] = if link.is_match { leader } else { link.older }
  @path.push(link.older)
}

fn Walk.pass(edit self, site: Site, down: Network, deposit: Size) {
  proved require @is_valid(site), site.is_downward(down), @path.last() == deposit
  proved require @cursors[deposit] < site.links.size and @is_settled(site.links[@cursors[deposit]])
  claim @is_further(old self, site)

  @cursors[deposit] = down.next[@cursors[deposit]]
}

// The deepest deposit has no links left. If it's a leader, nor has the rest of its group.
fn Walk.leave(edit self, site: Site) {
  proved require @is_valid(site),
    @path.last() is some(deposit) and @cursors[deposit] == site.links.size
  claim @is_further(old self, site)

  deposit = @path.pop() else panic("the path isn't empty")
  if @leaders[deposit] == deposit {
    @ranks[deposit] = @next_rank
    @next_rank += 1
  }
}

fn Walk.ranks_of_deposits(self, site: Site) -> List<u32> {
  proved require @is_valid(site), @path.size == 0, every leader in @leaders { leader is not none }
  claim result.size == site.deposits.size and ties_are_matches(site, result)
  claim follows_links(result, site.links)

  prove every one in 0..@leaders.size {
    every other in 0..@leaders.size {
      if @leader(one) == @leader(other) { site.leads(one, other, true) }
    }
  } by {
    site.leads_on(one, @leader(one), other, true, true)
  }

  @leaders.map(
    leader => @ranks[leader else panic("all have been met")] else panic("all are finished")
  )
}

// ## Proofs

spec fn Walk.leader(self, deposit: Int) -> Int { (@leaders.get(deposit) else none) else -1 }

spec fn Walk.is_further(self, before: Walk, site: Site) -> Bool {
  @is_valid(site) and @has_met_all(before) and @work_left(site) < before.work_left(site)
}

// Each deposit is entered and left once, and each link is passed once.
spec fn Walk.work_left(self, site: Site) -> Int {
  2 * @leaders.count(leader => leader is none)
    + @path.size
    + @cursors.sum(at => site.links.size - at)
}

spec fn Walk.has_met_all(self, before: Walk) -> Bool {
  @leaders.size == before.leaders.size
    and every deposit, leader in before.leaders { leader is none or @leaders[deposit] is not none }
}

spec fn Walk.is_valid(self, site: Site) -> Bool {
  @leaders.size == site.deposits.size
    and @ranks.size == site.deposits.size
    and @cursors.size == site.deposits.size
    and (every deposit in 0..@leaders.size { @is_grouped(site, deposit) })
    and @has_distinct_ranks()
    and @goes_down(site)
    and (every deposit, at in @cursors {
      at == site.links.size or (at < site.links.size and site.links[at].younger == deposit)
    })
    and every at, link in site.links { at >= @cursors[link.younger] or @is_settled(link) }
}

// A deposit that's been met is matched with its leader, and each is finished or still on the path.
spec fn Walk.is_grouped(self, site: Site, deposit: Int) -> Bool {
  leader = @leaders[deposit] else return @ranks[deposit] is none
  leader < @leaders.size
    and @leaders[leader] == leader
    and site.leads(leader, deposit, true)
    and site.leads(deposit, leader, true)
    and (@ranks[leader] is not none or @path.has(leader))
    and (@cursors[deposit] == site.links.size or @path.has(deposit))
}

spec fn Walk.has_distinct_ranks(self) -> Bool {
  every one, rank in @ranks {
    if rank is some(it) {
      it < @next_rank and every other in 0..one { @ranks[other] != rank }
    }
  }
}

// The path's groups are unfinished, and each is younger than the next. A leader comes first in its
// group.
spec fn Walk.goes_down(self, site: Site) -> Bool {
  (every deposit in @path {
    deposit < @leaders.size and @leaders[deposit] is some(leader) and @ranks[leader] is none
  })
    and every j in 0..@path.size {
      every i in 0..j {
        @leader(@path[i]) != @path[j]
          and (@leader(@path[i]) == @leader(@path[j])
            or site.leads(@leader(@path[i]), @leader(@path[j]), false))
      }
    }
}

// The ranks will agree with this link, however the walk goes on.
spec fn Walk.is_settled(self, link: Link) -> Bool {
  upper = @leaders[link.younger] else return false
  lower = @leaders[link.older] else return false
  if link.is_match { return upper == lower }
  @ranks[lower] is some(below) and if @ranks[upper] is some(above) { above > below }
}

proof fn Walk.closes_loop(self, site: Site, link: Link, leader: Size, other: Size) {
  require @is_valid(site), site.links.has(link), @path.last() == link.younger
  require @leaders[link.younger] == leader, @leaders[link.older] == other
  require if link.is_match { other != leader } else { @ranks[other] is none }
  claim chains.has_loop(site.entries)

  // A finished group has followed all its matches, so this one's is still on the path.
  prove @ranks[other] is none

  // So it leads down to this group, and the link leads back to it.
  prove other == leader or site.leads(other, leader, false)

  site.leads_along(link)
  site.leads_on(leader, link.younger, link.older, true, link.is_match)
  site.leads_on(leader, link.older, other, link.is_match, true)
  site.leads_on(leader, other, leader, link.is_match, false)
}
