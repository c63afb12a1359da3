// Carries laboratory ages through the layers.
import ./records { Years }
import ./site { Dating, Link, Site }

// A minimum age is carried down to older deposits, and a maximum age up to younger ones.
pub type Side = at_least | at_most

// The tightest limit on one side of a deposit's age. It comes from the sample at `dating`, which is
// `distance` links away, and it arrived by `link`. That's none for the deposit's own sample.
pub data Limit { years: Years, dating: Size, link: Size?, distance: Size }

pub fn Side.source(self, link: Link) -> Size {
  if self is :at_least { link.younger } else { link.older }
}

pub fn Side.target(self, link: Link) -> Size {
  if self is :at_least { link.older } else { link.younger }
}

fn Side.bound(self, dating: Dating) -> Years {
  if self is :at_least { dating.range.youngest } else { dating.range.oldest }
}

// On either side, a tighter limit has less slack.
fn Side.slack(self, years: Years) -> Int {
  if self is :at_least { -years } else { years }
}

// Returns each deposit's limit, or none where no sample limits it.
//
// The tightest samples go first, so the first limit to reach a deposit is final. Samples that tie
// spread together, so each deposit is explained by the nearest of them.
pub fn limits(site: Site, side: Side) -> List<Limit?> {
  leaving = links_leaving(site, side)
  tightest_first = List
    .filled_by(site.datings.size, at => Size(at))
    .sorted_by(at => side.slack(side.bound(site.datings[at])))
  var found = List<Limit?>.filled(site.deposits.size, none), frontier = List<Size>()
  var spreading: Years? = none
  for at in tightest_first {
    dating = site.datings[at]
    years = side.bound(dating)
    if spreading != years { spread(site, side, leaving, edit found, edit frontier) }
    spreading = years
    if found[dating.deposit] is none {
      found[dating.deposit] = Limit { years, dating: at, link: none, distance: 0 }
      frontier.push(dating.deposit)
    }
  }

  spread(site, side, leaving, edit found, edit frontier)
  found
}

// For each deposit, the positions of the links that carry its limit onward.
fn links_leaving(site: Site, side: Side) -> List<List<Size>> {
  var leaving = List.filled(site.deposits.size, List<Size>())
  for at, link in site.links { leaving[side.source(link)].push(at) }
  leaving
}

// Carries the frontier's limits, breadth first, to all the deposits they reach that have none yet.
fn spread(
  site: Site,
  side: Side,
  leaving: [List<Size>],
  edit found: List<Limit?>,
  edit frontier: List<Size>,
) {
  var done = 0
  while done < frontier.size {
    deposit = frontier[done]
    limit = found[deposit] else panic("the frontier's deposits have limits")
    for at in leaving[deposit] {
      target = side.target(site.links[at])
      if found[target] is none {
        found[target] = Limit { ..limit, link: at, distance: limit.distance + 1 }
        frontier.push(target)
      }
    }

    done += 1
  }

  frontier.clear()
}
