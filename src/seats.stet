// Limits the connections that each buyer's key has open, so that one buyer can't fill the listener.
// A new key starts afresh, since whoever has the old one may be slow to leave.
import ./login { KeyHash }

const max_seats = 16  // A phone's dropped connection may linger for minutes, so leave some spare.

// A connection holds one of these until it ends, however that happens.
pub unique type Seat { key: KeyHash, number: Int } cleanup Seats.release(key, number)

pub fn take_seat(key: KeyHash) -> Seat? { Seat { key, number: try Seats.reserve(key) } }

shared port Seats = Seating { reserve, release }

default Seats = Seating {}

type Seating { taken: Map<KeyHash, Set<Int>> = Map(), last_number: Int = 0 }

fn Seating.reserve(edit self, key: KeyHash) -> Int? {
  edit numbers = @taken.get_or_insert(key, Set())
  if numbers.size >= max_seats { return none }
  @last_number += 1
  numbers.add(@last_number)
  @last_number
}

fn Seating.release(edit self, key: KeyHash, number: Int) {
  edit numbers = @taken.get(key) else return
  numbers.swap_remove(number)
  if numbers.is_empty() { @taken.swap_remove(key) }
}
