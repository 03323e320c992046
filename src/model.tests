// Plays random haggles through the protocol, beside a model that shares no code with the server.
import random
import ./stall { news, open_stall, send }
import ./state { State }

const buyers: List<Text> = ["ann", "bob", "cy"]
const wares: List<Text> = ["cups", "jug", "lamp", "teapot", "vase"]

type Verb = offer | counter | withdraw | decline | accept

// `id` is ignored by an offer, and `buyer` by the rest. Only an acceptance has `more_ids`, and only
// a counteroffer may have no items.
data Step {
  sender: Text,
  verb: Verb,
  buyer: Text,
  id: Text,
  more_ids: List<Text> = [],
  price: Int,
  items: List<Text>,
  mark: Text = "",  // Such as " @gift".
}

// Often names an offer that has ended, is yet to be made or is in another chat.
fn random_step(edit rng: random.Rng) -> Step {
  buyer = buyers[rng.below(3)]
  sender: Text = match rng.below(8) {
    0..=2 => "seller"
    3 => buyers[rng.below(3)]
    else => buyer
  }

  Step {
    sender,
    verb: if rng.below(2) == 0 { :offer } else { Verb.all[rng.below(5)] },
    buyer: if sender == "seller" { buyer } else { sender },
    id: "{buyer}/{1 + rng.below(6)}",
    price: 1 + rng.below(30),
    items: Set.of(List.filled_by(1 + rng.below(2), _ => wares[rng.below(5)])).keys().sorted(),
  }
}

// Blind steps are mostly refused, so half of these answer offers that stand.
fn aimed_step(edit rng: random.Rng, standing: [Note]) -> Step {
  var step = random_step(edit rng)
  if step.verb is :counter and rng.below(2) == 0 { step.items = [] }
  if step.verb is :offer or rng.below(2) == 0 { return step }

  named = rng.choice(standing) else return step
  step.id = named.id
  step.sender = if step.verb is :withdraw { named.from } else { named.to }
  if step.verb is :accept {
    step.more_ids = standing
      .filter(note => (note.to == named.to and note.id != named.id) or rng.below(20) == 0)
      .filter(_ => rng.below(2) == 0)
      .map(note => note.id)
  }

  step
}

// One of the names is also an item's.
fn random_mark(edit rng: random.Rng) -> Text { ["", "", " @gift", " @gift", " @jug"][rng.below(5)] }

fn Step.line(self) -> Text {
  terms = "{@price} {@items.join(" ")}{@mark}"
  match @verb {
    :offer => if @sender == "seller" { "OFFER {@buyer} {terms}" } else { "OFFER {terms}" }
    :counter => "COUNTER {@id} {terms}"
    :withdraw | :decline | :accept => "{@verb.name} {@id} {@more_ids.join(" ")}"
  }
}

// Takes an item off or stocks it, whether or not that's allowed.
data StockChange { sender: Text, is_unstock: Bool, item: Text }

fn random_stock_change(edit rng: random.Rng) -> StockChange {
  StockChange {
    sender: if rng.below(5) == 0 { buyers[rng.below(3)] } else { "seller" },
    is_unstock: rng.below(3) == 0,
    item: wares[rng.below(5)],
  }
}

fn StockChange.line(self) -> Text {
  if @is_unstock { "UNSTOCK {@item}" } else { "STOCK {@item}" }
}

fn stall_with_wares() -> State {
  var stall = open_stall()
  for item in ["jug", "lamp"] { expect send(edit stall, "seller", "STOCK {item}") == "OK" }
  stall
}

// ## The model

data Note { id: Text, buyer: Text, from: Text, to: Text, price: Int, items: List<Text>, mark: Text }

fn Note.is_in_choice_with(self, other: Note) -> Bool {
  not @mark.is_empty() and (@buyer, @mark) == (other.buyer, other.mark)
}

fn Note.terms(self) -> Text { "{@price}.00 {@items.join(" ")}{@mark}" }

data Model {
  made: List<Note> = [],
  ended: Set<Text> = Set(),
  withdrawn: Set<Text> = Set(),
  deals: List<Note> = [],
  taken_off: Set<Text> = Set(),
  // Each has a buyer, and an ENDED or CROSSED line in their chat.
  endings: List<(Text, Text)> = [],
}

fn Model.is_available(self, items: [Text]) -> Bool {
  not items.any(item => @taken_off.has(item) or @deals.any(deal => deal.items.has(item)))
}

fn Model.is_settled(self, buyer: Text, mark: Text) -> Bool {
  not mark.is_empty() and @deals.any(deal => deal.buyer == buyer and deal.mark == mark)
}

fn Model.standing(self) -> List<Note> {
  @made.filter(note => not @ended.has(note.id) and @is_available(note.items))
}

// Returns whether the step is allowed.
fn Model.play(edit self, step: Step) -> Bool {
  if step.verb is :offer {
    mark = if step.mark.is_empty() { @last_mark(step) } else { step.mark }
    return @add_offer(Step { ..step, mark }, step.buyer)
  }

  if step.verb is :accept { return @accept(step.sender, [step.id] + step.more_ids) }

  standing = @standing()
  named = standing.first_where(note => note.id == step.id) else return false
  if step.sender != if step.verb is :withdraw { named.from } else { named.to } { return false }
  if step.verb is :counter {
    items = if step.items.is_empty() { named.items } else { step.items }
    if not @is_available(items) or @is_settled(named.buyer, step.mark) { return false }
    mark = if step.mark.is_empty() { named.mark } else { step.mark }
    @end(named, "countered by {@next_id(named.buyer)}")
    return @add_offer(Step { ..step, items, mark }, named.buyer)
  }

  if step.verb is :withdraw { @withdrawn.add(named.id) }
  @end(named, if step.verb is :withdraw { "withdrawn" } else { "declined" })
  true
}

// The mark of the sender's last offer in that chat for the same bundle, unless they withdrew it.
fn Model.last_mark(self, step: Step) -> Text {
  last = @made.last_where(
    note => (note.buyer, note.from, note.items) == (step.buyer, step.sender, step.items)
  ) else return ""
  if @withdrawn.has(last.id) { "" } else { last.mark }
}

// Returns the reply.
fn Model.change_stock(edit self, change: StockChange) -> Text {
  item = change.item
  if change.sender != "seller" { return "ERR seller only" }
  if not change.is_unstock {
    if not @taken_off.has(item) { return "ERR exists {item}" }
    @taken_off.swap_remove(item)
    return "OK"
  }

  if not @is_available([item]) { return "ERR unavailable {item}" }
  for note in @standing() {
    if note.items.has(item) { @end(note, "unstocked {item}") }
  }

  @taken_off.add(item)
  "OK"
}

fn Model.end(edit self, note: Note, how: Str) {
  @ended.add(note.id)
  @endings.push((note.buyer, "ENDED {note.id} {how}"))
}

fn Model.accept(edit self, sender: Text, ids: [Text]) -> Bool {
  standing = @standing()
  named = ids.flat_map(id => standing.filter(note => note.id == id and note.to == sender))
  taken = named.flat_map(note => note.items)
  if named.size != ids.size or Set.of(taken).size != taken.size { return false }
  if named.any(note => named.count(other => other.is_in_choice_with(note)) > 1) { return false }

  @deals.extend(named)
  for note in standing {
    sold = note.items.filter(item => taken.has(item)).join(",")
    left = note.items.filter(item => not taken.has(item)).join(",")
    if ids.has(note.id) { continue }
    if not sold.is_empty() {
      @end(note, if left.is_empty() { "sold {sold}" } else { "sold {sold} left {left}" })
    } else if named.first_where(deal => deal.is_in_choice_with(note)) is some(deal) {
      @end(note, "chose {deal.id}")
    }
  }

  true
}

fn Model.next_id(self, buyer: Text) -> Text {
  "{buyer}/{@made.count(note => note.buyer == buyer) + 1}"
}

fn Model.add_offer(edit self, step: Step, buyer: Text) -> Bool {
  if not @is_available(step.items) or @is_settled(buyer, step.mark) { return false }
  id = @next_id(buyer)

  // Its own, the replaced offer's and the crossed one's.
  var marks: List<Text> = [step.mark, "", ""]
  for note in @standing() {
    if note.buyer != buyer or note.items != step.items { continue }
    if note.from == step.sender {
      @end(note, "replaced by {id}")
      marks[1] = note.mark
    } else {
      @endings.push((buyer, "CROSSED {note.id} {id}"))
      marks[2] = note.mark
    }
  }

  to: Text = if step.sender == "seller" { buyer } else { "seller" }
  mark = marks.first_where(mark => not mark.is_empty()) else ""
  @made.push(Note { id, buyer, from: step.sender, to, price: step.price, items: step.items, mark })
  true
}

fn most_money(bids: [Note]) -> Int {
  first = bids.first() else return 0
  compatible = bids[1..].filter(
    bid => not bid.items.any(item => first.items.has(item)) and not bid.is_in_choice_with(first)
  )
  max(most_money(bids[1..]), first.price + most_money(compatible))
}

fn listing(lines: [Text]) -> Text { "OK {lines.size}" + lines.map(line => "\n{line}").join("") }

// Listings are in order of buyer, and then of number.
fn id_of(line: Text) -> (Text, Int) {
  (buyer, number) = (line.words().get(1) else panic("no id")).cut('/')
  (buyer, number?.to_int() else panic("no number"))
}

// Returns the offers that someone would take to be standing, going by their news alone.
fn standing_by_news(lines: [Text]) -> List<Text> {
  lines.filter(line => {
    id = line.words().get(1) else panic("no id")
    line.starts_with("OFFER ")
      and not lines.any(
        other => other.starts_with("ENDED {id} ") or other.starts_with("DEAL {id} ")
      )
  })
}

fn expect_agreement(edit stall: State, model: Model) {
  items = wares.filter(item => model.is_available([item])).map(item => "ITEM {item}")
  for reader in buyers + ["seller"] {
    expect send(edit stall, reader, "ITEMS") == listing(items)

    offers = model.standing()
      .filter(note => reader == note.from or reader == note.to)
      .map(note => "OFFER {note.id} {note.from} {note.terms()}")
    deals = model.deals
      .filter(note => reader == note.from or reader == note.to)
      .map(note => "DEAL {note.id} {note.terms()}")
    expect send(edit stall, reader, "OFFERS") == listing(offers.sorted_by(id_of))
    expect send(edit stall, reader, "DEALS") == listing(deals.sorted_by(id_of))
    expect standing_by_news(news(stall, reader)) == offers
    expect news(stall, reader).filter(line => line.starts_with("DEAL ")) == deals

    endings = model.endings
      .filter(((buyer, _)) => reader == "seller" or reader == buyer)
      .map(((_, line)) => line)
    told =
      news(stall, reader).filter(line => line.starts_with("ENDED ") or line.starts_with("CROSSED "))
    expect told.sorted() == endings.sorted()
  }

  most = most_money(model.standing().filter(note => note.to == "seller"))
  expect send(edit stall, "seller", "BEST").starts_with("OK best {most}.00")
}

test "every reply, listing and piece of news agrees with the model" (seed: u64) {
  is_aimed = each(false, true)  // Aimed steps reach more cases, but sell out sooner.
  has_marks = each(false, true)
  changes_stock = each(false, true)
  var rng = random.new(seed), stall = stall_with_wares(), model = Model {}
  for turn in 1..=40 {
    if changes_stock and rng.below(2) == 0 {
      change = random_stock_change(edit rng)
      expect send(edit stall, change.sender, change.line()) == model.change_stock(change)
    }

    var step = if is_aimed { aimed_step(edit rng, model.standing()) } else { random_step(edit rng) }
    if has_marks { step.mark = random_mark(edit rng) }
    expect send(edit stall, step.sender, step.line()).starts_with("OK") == model.play(step)
    if turn % 10 == 0 { expect_agreement(edit stall, model) }
  }

  // The suggestion can be accepted as it's given, and leaves no buyer's offer standing.
  suggestion = send(edit stall, "seller", "BEST")
  ids = suggestion.words().list()[3..].join(" ")
  if not ids.is_empty() { expect send(edit stall, "seller", "ACCEPT {ids}") == "OK" }
  expect send(edit stall, "seller", "BEST") == "OK best 0.00"
}

// ## Raises

// Everyone but the offer's maker carries on while the raise is on its way.
fn overtake(edit stall: State, edit model: Model, edit rng: random.Rng, maker: Str) {
  for _ in 0..rng.below(12) {
    if maker != "seller" and rng.below(6) == 0 {
      change = StockChange { ..random_stock_change(edit rng), sender: "seller" }
      expect send(edit stall, change.sender, change.line()) == model.change_stock(change)
    }

    step = Step { ..aimed_step(edit rng, model.standing()), mark: random_mark(edit rng) }
    if step.sender == maker { continue }
    expect send(edit stall, step.sender, step.line()).starts_with("OK") == model.play(step)
  }
}

// The model only picks the steps here. What's expected owes nothing to the rule for choices.
test "a raise stays in its choice or is refused, whatever the others did first" (seed: u64) {
  var rng = random.new(seed), stall = stall_with_wares(), model = Model {}
  for _ in 0..12 {
    step = Step { ..random_step(edit rng), verb: :offer, mark: random_mark(edit rng) }
    expect send(edit stall, step.sender, step.line()).starts_with("OK") == model.play(step)
  }

  for raised in model.standing().filter(note => not note.mark.is_empty()) {
    var later = copy stall, later_model = copy model
    overtake(edit later, edit later_model, edit rng, raised.from)
    raise = Step {
      sender: raised.from,
      verb: :offer,
      buyer: raised.buyer,
      id: "",
      price: 99,
      items: raised.items,
    }

    if send(edit later, raise.sender, raise.line()).strip_prefix("OK ") is some(id) {
      expect news(later, raised.buyer)
        .has("OFFER {id} {raised.from} 99.00 {raised.items.join(" ")}{raised.mark}")
    }
  }
}

// ## Privacy

// Returns all that Ann sees of a haggle in which the other chats' prices are raised by `markup`.
fn seen_by_ann(seed: u64, has_marks: Bool, markup: Int) -> List<Text> {
  var rng = random.new(seed), stall = stall_with_wares(), seen = List<Text>()
  for _ in 0..40 {
    var step = random_step(edit rng)
    if has_marks { step.mark = random_mark(edit rng) }
    is_in_her_chat = if step.verb is :offer {
      step.buyer == "ann"
    } else {
      step.id.starts_with("ann/")
    }

    if not is_in_her_chat { step.price += markup }
    reply = send(edit stall, step.sender, step.line())
    if step.sender == "ann" { seen.push(reply) }
  }

  for query in ["ITEMS", "OFFERS", "DEALS", "BEST"] { seen.push(send(edit stall, "ann", query)) }
  seen + news(stall, "ann")
}

test "what a buyer sees doesn't depend on anyone else's prices" (seed: u64) {
  has_marks = each(false, true)
  expect seen_by_ann(seed, has_marks, 0) == seen_by_ann(seed, has_marks, 500)
}

test "no line makes the server panic" (sender_is_seller: Bool, verb: Verb, rest: Text) {
  var stall = open_stall()
  reply = send(edit stall, if sender_is_seller { "seller" } else { "ann" }, "{verb.name} {rest}")
  expect reply.starts_with("OK") or reply.starts_with("ERR ")
  expect not reply.contains("\n")
}
