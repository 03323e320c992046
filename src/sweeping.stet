// Finds the bids in a tangle that pay the most, by sweeping through its stakes in order.
//
// It keeps a draft for each way of using the stakes that lie ahead. If there are too many drafts,
// it drops the least promising, and remembers the most that they could have made. So it always ends
// soon, and it knows whether its answer is the best.
import bitset { BitSet }
import ./packing { Finding, Packing }
import ./tangles { Tangle }

// What every sweep of one tangle needs, whatever its width.
pub type Sweeper { worths: List<Int>, moves: List<List<Move>> }

pub fn Sweeper.new(tangle: Tangle) -> Sweeper {
  worths = tangle.appraise()
  moves = moves_by_stake(tangle, worths)
  Sweeper { worths, moves }
}

// No combination pays more than this.
pub fn Sweeper.total_worth(self) -> Int { @worths.sum() }

// One way to settle a stake: by the bid at `position`, or with none, by leaving it to no bid.
// `loss` is how much less that brings in than the stakes are worth.
data Move { position: Size?, later_stakes: BitSet, loss: Int }

// A bid is listed under its first stake. Each stake's moves are in order of loss.
fn moves_by_stake(tangle: Tangle, worths: [Int]) -> List<List<Move>> {
  var moves = List.filled(tangle.stake_count, List<Move>())
  for stake, worth in worths {
    moves[stake].push(Move { position: none, later_stakes: BitSet.new(), loss: worth })
  }

  for bid in tangle.bids {
    moves[bid.stakes[0]].push(Move {
      position: bid.position,
      later_stakes: BitSet.of(bid.stakes[1..]),
      loss: bid.stakes.sum(stake => worths[stake]) - bid.cents,
    })
  }

  for edit of_stake in moves { of_stake.sort_by_int(move => move.loss) }
  moves
}

// The bids that a draft has chosen, latest first. Drafts share their common part.
data Trail { position: Size, earlier: Frozen<Trail>? }

// `ceiling` is what the chosen bids pay, plus the worth of the stakes that are still free. It never
// rises, and after the last stake it's just what they pay.
data Draft { taken_ahead: BitSet, ceiling: Int, trail: Frozen<Trail>? }

// Improves the bids or the ceiling that have been found, with at most `width` drafts at each stake.
pub fn Sweeper.improve(self, width: Size, edit found: Finding) {
  var drafts: List<Draft> = [
    Draft { taken_ahead: BitSet.new(), ceiling: @total_worth(), trail: none },
  ]
  var highest_dropped = 0
  for stake, moves in @moves {
    var beam = Beam { width, floor: found.best.cents }
    for draft in take drafts { beam.advance(draft, stake, moves) }
    beam.narrow()
    highest_dropped = max(highest_dropped, beam.floor)
    drafts = beam.drafts.values()
  }

  if drafts.first() is some(winner) {
    found.best = Packing { positions: winner.positions(), cents: winner.ceiling }
  }

  found.ceiling = min(found.ceiling, max(found.best.cents, highest_dropped))
}

fn Draft.positions(self) -> List<Size> {
  var positions = List<Size>(), rest = copy @trail
  while rest is some(trail) {
    positions.push(trail.position)
    rest = trail.earlier
  }

  positions
}

// The drafts that have settled one more stake. Of two that take the same stakes ahead, only the
// higher matters. No draft that was turned away for being too low had a ceiling above `floor`.
data Beam { width: Size, floor: Int, drafts: Map<List<u64>, Draft> = Map() }

fn Beam.advance(edit self, take draft: Draft, stake: Size, moves: [Move]) {
  if draft.taken_ahead.remove(stake) { return @add(draft) }

  for move in moves {
    ceiling = draft.ceiling - move.loss
    if ceiling <= @floor { return }
    if draft.taken_ahead.has_any(move.later_stakes) { continue }

    var next = Draft { ..draft, ceiling }
    next.taken_ahead.add_all(move.later_stakes)
    if move.position is some(position) {
      next.trail = Frozen.of(Trail { position, earlier: draft.trail })
    }

    @add(next)
  }
}

fn Beam.add(edit self, take draft: Draft) {
  if draft.ceiling <= @floor { return }
  if @drafts.get(draft.taken_ahead.key()) is some(rival) and rival.ceiling >= draft.ceiling {
    return
  }

  key = copy draft.taken_ahead.key()
  @drafts.put(key, draft)
  if @drafts.size > 2 * @width { @narrow() }
}

// Keeps the `width` highest drafts. Ties at the edge go to the earlier ones.
fn Beam.narrow(edit self) {
  if @drafts.size <= @width { return }

  var ceilings = @drafts.map((_, draft) => draft.ceiling)
  ceilings.sort_by_int(ceiling => -ceiling)
  @floor = ceilings[@width]
  var room_for_ties = ceilings[..@width].count(ceiling => ceiling == @floor)
  floor = @floor
  @drafts.retain((_, draft) => {
    if draft.ceiling == floor { room_for_ties -= 1 }
    draft.ceiling > floor or (draft.ceiling == floor and room_for_ties >= 0)
  })
}
