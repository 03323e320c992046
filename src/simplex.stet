// Finds the most that bids could pay if any share of each could be accepted (the simplex method).
//
// It works in floats, so its answer is only advice, and nothing may rely on its being exact.
import bitset { BitSet }

const tolerance = 1e-7
const least_gain = 1e-4  // In cents.
const max_pivots_per_bid = 10

// `shares` has one for each bid. `worths` has one for each group, for each unit of its room. No bid
// pays more than the room that it takes is worth, and all the room is worth what the shares pay.
// `steps` is the work that it took.
pub data Optimum { shares: List<F64>, worths: List<F64>, steps: Int }

// The shares of these bids may add up to at most `room`.
pub data Group { bids: BitSet, room: Int = 1 }

// A bid that's in no group gets no share.
pub fn solve(prices: [Int], groups: [Group]) -> Optimum {
  var tableau = Tableau.new(prices, groups)
  for _ in 0..max_pivots_per_bid * prices.size {
    (row, column) = tableau.next_pivot() else break
    tableau.pivot(row, column)
  }

  var shares = List.filled(prices.size, 0.0), worths = List.filled(groups.size, 0.0)
  for row, variable in tableau.basis {
    if variable is :share(bid) { shares[bid] = tableau.rows[row][prices.size] }
  }

  for column, variable in tableau.columns {
    if variable is :room(group) { worths[group] = tableau.rows[groups.size][column] }
  }

  Optimum { shares, worths, steps: tableau.steps }
}

type Variable = share(bid: Size) | room(group: Size)

// Each variable in `basis` has a row, which ends with its value. Those in `columns` are at 0, and
// one last row has what's lost by raising each of them.
data Tableau { rows: List<List<F64>>, basis: List<Variable>, columns: List<Variable>, steps: Int }

fn Tableau.new(prices: [Int], groups: [Group]) -> Tableau {
  var rows = List.filled(groups.size + 1, List.filled(prices.size + 1, 0.0))
  for row, group in groups {
    for bid in group.bids.iter() {
      rows[row][bid] = 1.0
      rows[groups.size][bid] = -F64(prices[bid])
    }

    // If the groups all had just the same room, the pivots could go round in a circle.
    rows[row][prices.size] = F64(group.room) + tolerance * F64(row + 1).sin()
  }

  Tableau {
    rows,
    basis: List.filled_by(groups.size, group => Variable.room(group)),
    columns: List.filled_by(prices.size, bid => Variable.share(bid)),
    steps: rows.size * prices.size,
  }
}

// Returns the row that runs out first, in the column that gains the most.
fn Tableau.next_pivot(self) -> (Size, Size)? {
  losses = @rows[@basis.size][..@columns.size]
  column = try losses.find_min_by(loss => loss)
  if losses[column] > -least_gain { return none }

  row = try @rows[..@basis.size].find_min_by(cells => {
    if cells[column] > tolerance { cells[@columns.size] / cells[column] } else { F64.infinity() }
  })

  if @rows[row][column] > tolerance { (row, column) } else { none }
}

// Has the variables of this row and column change places.
fn Tableau.pivot(edit self, row: Size, column: Size) {
  var scaled = copy @rows[row]
  divisor = replace(edit scaled[column], 1.0)
  for edit cell in scaled { cell /= divisor }

  for edit cells in @rows {
    factor = replace(edit cells[column], 0.0)
    @steps += 4  // Reading down a column is slower than along a row.
    if factor.abs() < 1e-11 { continue }
    for at, cell in scaled { cells[at] -= factor * cell }
    @steps += scaled.size
  }

  @rows[row] = scaled
  swap(edit @basis[row], edit @columns[column])
}
