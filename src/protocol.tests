import ./terms { Party }

// Returns the price in cents, or none if it's refused.
fn price_in(sender: Party, line: Str) -> Int? {
  request = parse(sender, line) catch :bad_price { return none }
  match request {
    :command(:offer(_, price, _, _)) | :command(:counter(_, price, _, _)) => price.units
    else => panic("it isn't an offer")
  }
}

// Returns every run of 0, 1 and 9 of this size, with its value.
fn digit_runs(size: Int) -> List<(Text, Int)> {
  if size == 0 { return [("", 0)] }
  digit_runs(size - 1)
    .flat_map(((run, value)) => [0, 1, 9].map(digit => ("{run}{digit}", value * 10 + digit)))
}

test "a price is read exactly with up to two digits after its dot, and refused with more" {
  sender = each(Party.seller, Party.buyer("ann"))
  start = each("COUNTER ann/1", if sender is :seller { "OFFER ann" } else { "OFFER" })
  places = each(0..=5)
  for (whole, whole_value) in digit_runs(each(0..=2)) {
    for (fraction, fraction_value) in digit_runs(places) {
      cents = whole_value * 100 + fraction_value * 100 / 10.pow(places)
      expected: Int? = if places <= 2 and cents > 0 { cents } else { none }
      expect price_in(sender, "{start} {whole}.{fraction} cups") == expected
    }
  }
}

// Returns the refusal, or "OK" and the mark that was read.
fn verdict_on(sender: Party, words: [Text], gap: Str) -> Text {
  request = parse(sender, "{words[0]} {words[1..].join(gap)}") catch e { return e.words() }
  match request {
    :command(:offer(_, _, _, mark)) | :command(:counter(_, _, _, mark)) => "OK {mark else ""}"
    else => panic("it isn't an offer")
  }
}

const good_mark = "@gift"
const some_words: List<Text> = ["ann", "ann/1", "5", "jug", "5@", "a@b", "@", "@Bad", good_mark]

// Returns every list of this many of those words.
fn word_runs(size: Int) -> List<List<Text>> {
  if size == 0 { return [[]] }
  word_runs(size - 1).flat_map(run => some_words.map(word => run + [word]))
}

test "a bad or misplaced mark is refused first, and a good one changes no other refusal" {
  sender = each(Party.seller, Party.buyer("ann"))
  (verb, gap) = (each("OFFER", "COUNTER"), each(" ", " \t"))
  for words in word_runs(each(1..=4)) {
    first_mark = words.find_where(word => word.starts_with("@")) else continue
    verdict = verdict_on(sender, [Text(verb)] + words, gap)
    if words[first_mark..] == [good_mark] {
      unmarked = verdict_on(sender, [Text(verb)] + words[..first_mark], gap)
      expect verdict == if unmarked == "OK " { "OK gift" } else { unmarked }
    } else {
      expect verdict == "bad name"
    }
  }
}
