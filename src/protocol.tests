import ./terms { Party }

// Returns the price in cents, or none if it's refused.
fn price_in(sender: Party, line: Str) -> Int? {
  request = parse(sender, line) catch :bad_price { return none }
  match request {
    :command(:offer(_, price, _, _)) | :command(:counter(_, price, _, _)) => price.units
    else => panic("it isn't an offer")
  }
}

// Returns every run of 0, 1 and 9 of this size, with its value.
fn digit_runs(size: Int) -> List<(Text, Int)> {
  if size == 0 { return [("", 0)] }
  digit_runs(size - 1)
    .flat_map(((run, value)) => [0, 1, 9].map(digit => ("{run}{digit}", value * 10 + digit)))
}

test "a price is read exactly with up to two digits after its dot, and refused with more" {
  sender = each(Party.seller, Party.buyer("ann"))
  start = each("COUNTER ann/1", if sender is :seller { "OFFER ann" } else { "OFFER" })
  places = each(0..=5)
  for (whole, whole_value) in digit_runs(each(0..=2)) {
    for (fraction, fraction_value) in digit_runs(places) {
      cents = whole_value * 100 + fraction_value * 100 / 10.pow(places)
      expected: Int? = if places <= 2 and cents > 0 { cents } else { none }
      expect price_in(sender, "{start} {whole}.{fraction} cups") == expected
    }
  }
}
