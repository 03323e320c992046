// What's for sale, which offers stand and which deals have closed. Other modules can change these
// only through the methods here.
part market_views

import server/store
import ./refusal { Refusal }
import ./terms {
  Bundle, ChoiceId, Name, Offer, OfferId, Party, Price, Remark, compete, share_a_choice,
}

const max_items = 1_000
const max_standing_offers = 20  // From each side of a chat.

pub data Item { description: Remark, deal: OfferId? = none }

data OfferIndexes {
  buyer: store.Index<Name>,
  item: store.Index<Name>,
  choice: store.Index<ChoiceId>,
}

OfferIndexes is store.Indexes<OfferId, Offer> {
  fn add_keys(edit self, _id: OfferId, offer: Offer) {
    claim every item: Name {
      @item.has(item) == ((old @item).has(item) or offer.items.has(item))
    }

    claim every buyer: Name {
      @buyer.has(buyer) == ((old @buyer).has(buyer) or buyer == offer.id.buyer)
    }

    claim every choice: ChoiceId {
      @choice.has(choice) == ((old @choice).has(choice) or offer.choice_id() == choice)
    }

    @buyer.add(offer.id.buyer)
    for item in offer.items { @item.add(item) }
    if offer.choice_id() is some(choice) { @choice.add(choice) }
  }
}

type Offers = store.Table<OfferId, Offer, store.InMemory, OfferIndexes>

data DealIndexes { choice: store.Index<ChoiceId> }

DealIndexes is store.Indexes<OfferId, Offer> {
  fn add_keys(edit self, _id: OfferId, deal: Offer) {
    if deal.choice_id() is some(choice) { @choice.add_unique(choice) }
  }
}

pub type Market {
  items: store.Table<Name, Item> = store.Table(),
  standing: Offers = store.Table(),
  // The offers that were accepted.
  deals: store.Table<OfferId, Offer, store.InMemory, DealIndexes> = store.Table(),
  // Of the latest offer in each buyer's chat.
  last_numbers: store.Table<Name, Int> = store.Table(),
}

pub Market is store.Tables

// ## What every change has to keep true
// state.stet has these proved of each change that's saved.

pub spec fn Market.is_valid(self) -> Bool {
  // A standing offer can always be honored.
  offers_are_possible = every id: OfferId {
    if @standing.row(id) is some(offer) {
      offer.id == id
        and is_used(@last_numbers, id)
        and @deals.row(id) is none
        and every item in offer.items { is_unsold(@items, item) }
    }
  }

  // Each item of a deal is marked as sold in that deal.
  deals_are_marked = every id: OfferId {
    if @deals.row(id) is some(deal) {
      deal.id == id
        and is_used(@last_numbers, id)
        and every item in deal.items { is_sold_in(@items, item, id) }
    }
  }

  // Nothing else is marked as sold.
  marks_are_deals = every name: Name {
    if @items.row(name)?.deal is some(id) { @deals.row(id) is some(deal) and deal.items.has(name) }
  }

  // A deal has its choice to itself.
  choices_are_settled = every id: OfferId {
    every other: OfferId {
      if @deals.row(id) is some(deal) and other != id {
        not (@deals.row(other) is some(second) and share_a_choice(deal, second))
          and not (@standing.row(other) is some(offer) and share_a_choice(deal, offer))
      }
    }
  }

  offers_are_possible and deals_are_marked and marks_are_deals and choices_are_settled
}

spec fn Market.follows(self, earlier: Market) -> Bool {
  // **A deal is final.**
  deals_are_kept = every id: OfferId {
    earlier.deals.row(id) is none or @deals.row(id) == earlier.deals.row(id)
  }

  // **An id names one exact offer.** Its terms never change, and once it has ended, nothing stands
  // under that id again.
  ids_are_kept = every id: OfferId {
    if is_used(earlier.last_numbers, id) {
      is_used(@last_numbers, id)
        and (@standing.row(id) is none or @standing.row(id) == earlier.standing.row(id))
    }
  }

  // **A new deal is an offer that stood,** on the very same terms.
  deals_had_stood = every id: OfferId {
    @deals.row(id) == earlier.deals.row(id) or @deals.row(id) == earlier.standing.row(id)
  }

  // No sold item goes missing, so its name is never free again.
  sales_are_kept = every name: Name {
    if earlier.items.row(name)?.deal is some(id) { is_sold_in(@items, name, id) }
  }

  deals_are_kept and ids_are_kept and deals_had_stood and sales_are_kept
}

pub spec fn is_sound_change(before: Market, after: Market) -> Bool {
  if before.is_valid() { after.is_valid() and after.follows(before) }
}

// **No item is in two deals.**
pub proof fn nothing_is_sold_twice(market: Market, first: OfferId, second: OfferId, item: Name) {
  require market.is_valid()
  claim if market.deals.row(first) is some(one) and market.deals.row(second) is some(other) {
    first == second or not (one.items.has(item) and other.items.has(item))
  }
}

// **No choice is in two deals.**
pub proof fn nothing_is_chosen_twice(market: Market, first: OfferId, second: OfferId) {
  require market.is_valid()
  claim if market.deals.row(first) is some(one) and market.deals.row(second) is some(other) {
    first == second
      or first.buyer != second.buyer
      or one.choice is none
      or one.choice != other.choice
  }
}

// ## Stocking

pub fn Market.new() -> Market { Market {} }

pub fn Market.stock(edit self, item: Name, description: Remark) {
  claim succeeds == ((old @items).row(item) is none and (old @items).size() < 1_000)
  claim if succeeds {
    @items.row(item) == Item { description } and @items.differs_only_at(old @items, item)
  }

  claim identical(self, Market { ..old self, items: @items })
  claim is_sound_change(old self, self)

  if @items.has(item) { fail Refusal.name_taken(item) }
  if @items.size() >= max_items { fail Refusal.too_many_items }
  @items.insert(item, Item { description })
}

// Takes an item off the stall, and returns the ids of the offers that this ends.
pub fn Market.unstock(edit self, item: Name) -> List<OfferId> {
  claim succeeds == is_unsold(old @items, item)
  claim if succeeds {
    @items.row(item) is none and @items.differs_only_at(old @items, item)
  }

  // An offer goes on standing unless it has the item, and each one that doesn't is reported.
  claim if succeeds {
    every id: OfferId {
      result.has(id) == has_any(old @standing, id, [item])
        and @standing.row(id) == if result.has(id) { none } else { (old @standing).row(id) }
    }
  }

  claim identical(self, Market { ..old self, items: @items, standing: @standing })
  claim is_sound_change(old self, self)

  if not @is_for_sale(item) { fail Refusal.not_for_sale(item) }
  @items.remove(item)
  ids = @standing.all_with_key(it => it.item, item).keys()
  remove_all(edit @standing, ids)
  ids
}

// ## Looking

pub fn Market.unsold(self) -> List<(Name, Item)> {
  claim result == @unsold_entries()

  @items.all().to_list().filter(((_, item)) => item.deal is none)
}

pub fn Market.is_for_sale(self, item: Name) -> Bool {
  claim result == is_unsold(@items, item)

  @items.get(item) is some(found) and found.deal is none
}

// Returns the standing offers that this party may see, in the order of their ids.
pub fn Market.offers_for(self, party: Party) -> List<Offer> {
  claim if party is :buyer(buyer) {
    every offer in result { offer.id.buyer == buyer }
  }

  claim every id: OfferId {
    if @standing.row(id) is some(offer) { result.has(offer) == is_party_to(party, offer) }
  }

  claim if @is_valid() {
    every offer in result { @standing.row(offer.id) == offer }
  }

  claim if @is_valid() and party is :buyer(_) { is_in_order(result) }
  claim if @is_valid() and party is :buyer(buyer) { result == @offers_in(buyer) } by {
    if party is :buyer(buyer) { same_offers_in_order(result, @offers_in(buyer)) }
  }

  match party {
    :seller => @standing.all().values()
    :buyer(buyer) =>
      @standing.all_with_key(it => it.buyer, buyer).to_list().map(((_, offer)) => offer)
  }
}

pub fn Market.deals_for(self, party: Party) -> List<Offer> {
  claim if party is :buyer(buyer) {
    every deal in result { deal.id.buyer == buyer }
  }

  claim every id: OfferId {
    if @deals.row(id) is some(deal) { result.has(deal) == is_party_to(party, deal) }
  }

  claim if @is_valid() {
    every deal in result { @deals.row(deal.id) == deal }
  }

  claim if @is_valid() and party is :buyer(_) { is_in_order(result) }

  deals = @deals.all().values()
  prove if @is_valid() {
    every at in 0..deals.size { deals[at].id == @deals.entries()[at].0 }
  }

  prove if @is_valid() { is_in_order(deals) }
  deals.filter(deal => party.is_in_chat(deal.id.buyer))
}

// An offer in another buyer's chat is refused just as if it didn't exist.
pub fn Market.find(self, party: Party, id: OfferId) -> Offer {
  claim succeeds == @shows(party, id)
  claim if succeeds { @standing.row(id) == result }
  claim if fails refusal { refusal == :no_offer(id) }

  if @standing.get(id) is some(offer) and party.is_in_chat(offer.id.buyer) { return offer }
  fail Refusal.no_offer(id)
}

// Returns the deal that settled this choice, if one has.
fn Market.deal_in(self, choice: ChoiceId) -> Offer? {
  claim if result is some(deal) {
    deal.choice_id() == choice and any id: OfferId { @deals.row(id) == deal }
  } else {
    every id: OfferId { @deals.row(id)?.choice_id() != choice }
  }

  (_, deal) = try @deals.find(it => it.choice, choice)
  deal
}

// ## Haggling

// Makes an offer in that buyer's chat.
pub fn Market.propose(
  edit self,
  party: Party,
  buyer: Name,
  price: Price,
  items: Bundle,
  choice: Name? = none,
) -> Offer {
  // It works exactly when it's in the party's own chat, for unsold items, within their quota, and
  // in no choice that's settled.
  claim succeeds
    == ((party is :seller or party == :buyer(buyer))
      and (every item in items { is_unsold(old @items, item) })
      and (old self).offers_for(:buyer(buyer)).count(offer => is_maker(party, offer)) < 20
      and not (old self).is_settled(buyer, choice))

  claim if (old self).is_valid() and every offer in (old self).offers_in(buyer) {
    not is_maker(party, offer) or offer.items != items
  } {
    if fails refusal {
      (old self).objection(party, buyer, items, choice) == refusal
    } else {
      (old self).objection(party, buyer, items, choice) is none
    }
  }

  claim if succeeds {
    result.id.number == ((old @last_numbers).row(buyer) else 0) + 1
  }

  // Nobody can make an offer in someone else's name.
  claim if succeeds {
    is_maker(party, result)
      and result.id.buyer == buyer
      and result.price == price
      and result.items == items
      and result.choice == choice
  }

  claim if succeeds {
    not is_used(old @last_numbers, result.id)
      and @standing.row(result.id) == result
      and @standing.differs_only_at(old @standing, result.id)
  }

  // The other buyers can't tell that it was made.
  claim if (old self).is_valid() {
    every other: Name { other == buyer or @looks_like(old self, other) }
  }

  claim identical(@deals, old @deals) and identical(@items, old @items)
  claim is_sound_change(old self, self)

  if not party.is_in_chat(buyer) { fail Refusal.no_buyer(buyer) }
  for item in items {
    if not @is_for_sale(item) { fail Refusal.not_for_sale(item) }
  }

  by = party.side()
  if @offers_for(:buyer(buyer)).count(offer => offer.by == by) >= max_standing_offers {
    fail Refusal.too_many_offers
  }

  if choice is some(name) and @deal_in((buyer, name)) is some(deal) {
    fail Refusal.late(:dealt(deal))
  }

  id = OfferId { buyer, number: (@last_numbers.get(buyer) else 0) + 1 }
  offer = Offer { id, by, price, items, choice }
  @last_numbers.put(buyer, id.number)
  @standing.insert(id, offer)
  offer
}

// Ends one of the party's own offers.
pub fn Market.withdraw(edit self, party: Party, id: OfferId) {
  claim succeeds == ((old @standing).row(id) is some(offer) and is_maker(party, offer))
  claim if fails refusal {
    refusal == if (old self).shows(party, id) { :their_offer(id) } else { :no_offer(id) }
  }

  claim if succeeds {
    @standing.row(id) is none and @standing.differs_only_at(old @standing, id)
  }

  claim identical(self, Market { ..old self, standing: @standing })
  claim is_sound_change(old self, self)

  if @find(party, id).by != party.side() { fail Refusal.their_offer(id) }
  @standing.remove(id)
}

// Ends an offer that was made to the party, and returns it.
pub fn Market.decline(edit self, party: Party, id: OfferId) -> Offer {
  claim succeeds == ((old @standing).row(id) is some(offer) and is_receiver(party, offer))
  claim if fails refusal {
    refusal == if (old self).shows(party, id) { :own_offer(id) } else { :no_offer(id) }
  }

  claim if succeeds {
    (old @standing).row(id) == result
      and @standing.row(id) is none
      and @standing.differs_only_at(old @standing, id)
  }

  claim identical(self, Market { ..old self, standing: @standing })
  claim is_sound_change(old self, self)

  offer = @find(party, id)
  if offer.by == party.side() { fail Refusal.own_offer(id) }
  @standing.remove(id)
  offer
}

// A deal, and the offers that it made impossible.
pub data Closing { deal: Offer, rivals: List<Offer> }

pub fn Market.accept(edit self, party: Party, id: OfferId) -> Closing {
  // **Acceptance.** It works exactly when the offer stands and was made to this party, and the deal
  // is that very offer.
  claim succeeds == ((old @standing).row(id) is some(offer) and is_receiver(party, offer))
  claim if fails refusal {
    refusal == if (old self).shows(party, id) { :own_offer(id) } else { :no_offer(id) }
  }

  claim if succeeds {
    (old @standing).row(id) == result.deal
      and @deals.row(id) == result.deal
      and @deals.differs_only_at(old @deals, id)
  }

  claim if fails { identical(self, old self) }
  claim @has_same_stock(old self)
  claim is_sound_change(old self, self)

  // Just its items are sold.
  claim if succeeds {
    every item: Name {
      is_unsold(@items, item) == (is_unsold(old @items, item) and not result.deal.items.has(item))
    }
  }

  // **Rivals end.** An offer goes on standing unless it has one of those items or is in the deal's
  // choice, and each one that doesn't is reported.
  claim if succeeds and (old self).is_valid() {
    every other: OfferId {
      if (old @standing).row(other) is some(offer) {
        is_impossible = compete(offer, result.deal)
        (@standing.row(other) is none) == is_impossible
          and result.rivals.has(offer) == (is_impossible and other != id)
      } else {
        @standing.row(other) is none
      }
    }
  }

  // Nothing else is reported, and nothing twice.
  claim if succeeds and (old self).is_valid() {
    every at, offer in result.rivals {
      (old @standing).row(offer.id) == offer
        and every earlier in 0..at { result.rivals[earlier].id != offer.id }
    }
  }

  deal = @find(party, id)
  if deal.by == party.side() { fail Refusal.own_offer(id) }

  @standing.remove(id)
  @deals.insert(id, deal)
  mark_sold(edit @items, deal.items, id)

  rival_ids = ids_of_rivals(@standing, deal)
  rivals = rival_ids.map(rival => @standing.get(rival) else panic("it was just found"))
  remove_all(edit @standing, rival_ids)
  Closing { deal, rivals }
}

fn mark_sold(edit items: store.Table<Name, Item>, names: [Name], id: OfferId) {
  claim every name: Name {
    if names.has(name) {
      is_sold_in(items, name, id)
    } else {
      items.row(name) == (old items).row(name)
    }
  }

  claim every name: Name {
    items.row(name)?.description == (old items).row(name)?.description
  }

  for name in names {
    item = items.get(name) else panic("an offer's items are in stock")
    items.put(name, Item { ..item, deal: id })
  }
}

fn ids_of_rivals(offers: Offers, deal: Offer) -> List<OfferId> {
  claim every id: OfferId {
    result.has(id) == (offers.row(id) is some(offer) and compete(offer, deal))
  }

  claim every later in 0..result.size {
    every earlier in 0..later { result[earlier] != result[later] }
  }

  var ids = Set<OfferId>()
  for done, item in deal.items {
    invariant every id: OfferId { ids.has(id) == has_any(offers, id, deal.items[..done]) }

    ids.extend(offers.all_with_key(it => it.item, item).keys())
  }

  if deal.choice_id() is some(choice) {
    ids.extend(offers.all_with_key(it => it.choice, choice).keys())
  }

  ids.keys()
}

fn remove_all(edit offers: Offers, ids: [OfferId]) {
  claim every id: OfferId {
    offers.row(id) == if ids.has(id) { none } else { (old offers).row(id) }
  }

  for id in ids { offers.remove(id) }
}

// ## Terms for the claims

pub spec fn Market.offer(self, id: OfferId) -> Offer? { @standing.row(id) }

// This is none if no item has the name, whether sold or unsold.
pub spec fn Market.description(self, item: Name) -> Remark? { @items.row(item)?.description }

// The two have the same items, though they may differ in which are sold.
pub spec fn Market.has_same_stock(self, other: Market) -> Bool {
  every item: Name { @description(item) == other.description(item) }
}

pub spec fn Market.unsold_entries(self) -> [(Name, Item)] {
  @items.entries().filter(((_, item)) => item.deal is none)
}

pub spec fn Market.shows(self, party: Party, id: OfferId) -> Bool {
  @standing.row(id) is some(offer) and is_party_to(party, offer)
}

pub spec fn Market.offers_in(self, buyer: Name) -> [Offer] {
  claim if @is_valid() { is_in_order(result) }
  claim if @is_valid() {
    every offer in result { offer.id.buyer == buyer and @offer(offer.id) == offer }
  }

  claim every id: OfferId {
    if @offer(id) is some(offer) and offer.id.buyer == buyer { result.has(offer) }
  }

  @standing.entries().map(((_, offer)) => offer).filter(offer => offer.id.buyer == buyer)
}

// The party's offers in this chat for any other bundle.
spec fn Market.other_offers(self, party: Party, buyer: Name, items: [Name]) -> [Offer] {
  @offers_in(buyer).filter(offer => is_maker(party, offer) and offer.items != items)
}

pub spec fn Market.next_number(self, buyer: Name) -> Int { (@last_numbers.row(buyer) else 0) + 1 }

// Why this offer would be refused, once it has replaced any of the party's for the same bundle.
pub spec fn Market.objection(
  self,
  party: Party,
  buyer: Name,
  items: [Name],
  choice: Name?,
) -> Refusal? {
  if party is not :seller and party != :buyer(buyer) { return :no_buyer(buyer) }
  if items.find_where(item => not is_unsold(@items, item)) is some(at) {
    return :not_for_sale(items[at])
  }

  if @other_offers(party, buyer, items).size >= 20 { return :too_many_offers }
  :late(:dealt(try @settlement(buyer, try choice)))
}

spec fn Market.is_settled(self, buyer: Name, choice: Name?) -> Bool {
  choice is some(name) and any id: OfferId { @deals.row(id)?.choice_id() == (buyer, name) }
}

// The deal in that buyer's choice of this name.
spec fn Market.settlement(self, buyer: Name, name: Name) -> Offer? {
  claim if result is some(deal) {
    deal.choice_id() == (buyer, name) and any id: OfferId { @deals.row(id) == deal }
  } else {
    not @is_settled(buyer, name)
  }

  @deals.entries().map(((_, deal)) => deal).first_where(deal => deal.choice_id() == (buyer, name))
}

// The two differ at most in their standing offers.
pub spec fn Market.has_same_records(self, other: Market) -> Bool {
  identical(self, Market { ..other, standing: @standing })
}

pub spec fn Market.deal(self, id: OfferId) -> Offer? { @deals.row(id) }

spec fn is_used(last_numbers: store.Table<Name, Int>, id: OfferId) -> Bool {
  id.number <= (last_numbers.row(id.buyer) else 0)
}

spec fn is_unsold(items: store.Table<Name, Item>, name: Name) -> Bool {
  items.row(name) is some(item) and item.deal is none
}

spec fn is_sold_in(items: store.Table<Name, Item>, name: Name, id: OfferId) -> Bool {
  items.row(name) is some(item) and item.deal == id
}

spec fn has_any(offers: Offers, id: OfferId, items: [Name]) -> Bool {
  offers.row(id) is some(offer) and any item in items { offer.items.has(item) }
}

pub spec fn is_maker(party: Party, offer: Offer) -> Bool {
  if offer.by is :seller { party is :seller } else { party == :buyer(offer.id.buyer) }
}

pub spec fn is_receiver(party: Party, offer: Offer) -> Bool {
  if offer.by is :buyer { party is :seller } else { party == :buyer(offer.id.buyer) }
}

spec fn is_party_to(party: Party, offer: Offer) -> Bool {
  is_maker(party, offer) or is_receiver(party, offer)
}

spec fn is_in_order(offers: [Offer]) -> Bool {
  every later in 0..offers.size {
    every earlier in 0..later { offers[earlier].id < offers[later].id }
  }
}
