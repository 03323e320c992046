// Decides which searches each tangle gets, in what order, and how far each may go.
//
// Finding the bids that pay the most is weighted set packing, which no known method does quickly
// for every input. So several searches take turns, each of which is quick where another is slow.
// They all keep to a budget, except for `dividing`. That only runs in a small market, where at most
// `dividing.max_bids` bids compete with another, and there nothing bounds its time.
import ./branching
import ./dividing
import ./packing { Finding, Packing }
import ./picking
import ./relaxing
import ./sweeping { Sweeper }
import ./tangles { Tangle }
import ./terms { Money, Offer }

// ## The budget

// These keep the searches that have a budget to some seconds, and some tens of megabytes. A step is
// the work that a sweep does for one draft at one stake or bid, and its width is how many drafts it
// may keep.
pub const max_steps = 20_000_000
const max_width = 32_768

// The steps of the other searches are far quicker, so this many are allowed for each of a sweep's.
// In a small market `relaxing` only needs enough for what it's quick at, as `dividing` follows it.
const branching_steps_per_step = 4
const relaxing_steps_per_step = 100
const brief_relaxing_steps_per_step = 25

// In a tangle with more bids, these searches would seldom finish.
const max_bids_to_branch = 256
const max_bids_to_relax = 256

// What a whole market may spend on the `bid_count` bids that compete with another.
data Budget { steps: Size, width: Size, bid_count: Size }

fn Budget.new(groups: [Tangle], steps: Size) -> Budget {
  // A bid that shares nothing needs no search, so it takes none of the others' budget.
  contested = groups.filter(tangle => tangle.bids.size > 1)
  bid_count = contested.sum(tangle => tangle.bids.size)
  steps_per_draft = 1 + bid_count + contested.sum(tangle => tangle.stake_count)
  Budget { steps, width: (steps / steps_per_draft).clamp(1, max_width), bid_count }
}

// How far the searches of one tangle may go.
data Plan {
  last_width: Size,
  relaxing_steps: Int? = none,  // With none, `relaxing` has no turn.
  must_finish: Bool = false,    // Whether `dividing` has one.
}

// Choices make each step of a sweep slower, and call for `relaxing`. So that the search takes no
// longer for that, a tangle with a choice gets half the width.
fn Budget.plan_for(self, tangle: Tangle) -> Plan {
  last_width = if tangle.has_choice { @width.ceil_div(2) } else { @width }
  share = @steps * tangle.bids.size / @bid_count
  if @bid_count <= dividing.max_bids {
    Plan { last_width, relaxing_steps: share * brief_relaxing_steps_per_step, must_finish: true }
  } else if tangle.has_choice {
    Plan { last_width, relaxing_steps: share * relaxing_steps_per_step }
  } else {
    Plan { last_width }
  }
}

// ## The order of the searches

// Returns the positions of the chosen offers, in order, and the most that any combination could
// pay.
pub fn search(offers: [Offer], steps: Size) -> (List<Size>, Money) {
  groups = tangles.split(offers)
  budget = Budget(groups, steps)
  findings = groups.map(tangle => match tangle.bids {
    [bid] => Finding {
      best: Packing { positions: [bid.position], cents: bid.cents },
      ceiling: bid.cents,
    }
    else => search_tangle(tangle, budget.plan_for(tangle))
  })

  (
    findings.flat_map(found => found.best.positions).sorted(),
    Money.units(findings.sum(found => found.ceiling)),
  )
}

const first_width = 8
const width_growth = 8

// Sweeps with more and more drafts until it's sure. Each sweep gives the next an amount to beat,
// which rules out most drafts early. Large bundles leave a sweep unsure even of a few dozen bids,
// so `branching` has a turn after each one. If all of that leaves it unsure, `relaxing` may have a
// turn, `picking` sees that the seller couldn't do better by hand, and `dividing` may finish.
fn search_tangle(tangle: Tangle, plan: Plan) -> Finding {
  bid_count = tangle.bids.size
  sweeper = Sweeper.new(tangle)
  by_price = tangle.order_by(bid => -bid.cents)
  var found = Finding { ceiling: sweeper.total_worth() }
  var width = min(first_width, plan.last_width)
  loop {
    sweeper.improve(width, edit found)
    if not found.is_sure() and bid_count <= max_bids_to_branch {
      branching.improve(tangle, width * bid_count * branching_steps_per_step, edit found)
    }

    // A narrow sweep can leave stakes free for the sake of a draft that it later drops.
    found.best.top_up(tangle.bids, by_price)
    if found.is_sure() { return found }
    if width == plan.last_width { break }
    width = min(width * width_growth, plan.last_width)
  }

  if plan.relaxing_steps is some(steps) and bid_count <= max_bids_to_relax {
    relaxing.improve(tangle, steps, edit found)
    found.best.top_up(tangle.bids, by_price)
  }

  picking.improve(tangle, edit found.best)
  if plan.must_finish and not found.is_sure() { dividing.finish(tangle, edit found) }
  found
}
