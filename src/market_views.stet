// What a buyer may know of the market. privacy.stet proves that their replies depend on no more.
part of market

// The two markets have the same items for sale, and the same offers and deals in this buyer's chat.
// They may differ in every other offer and deal, and in who bought what.
pub spec fn Market.looks_like(self, other: Market, buyer: Name) -> Bool {
  same_stock = every name: Name {
    is_unsold(@items, name) == is_unsold(other.items, name)
      and (not is_unsold(@items, name) or @items.row(name) == other.items.row(name))
  }

  same_chat = every id: OfferId {
    id.buyer != buyer or (@offer(id) == other.offer(id) and @deal(id) == other.deal(id))
  }

  @is_valid()
    and other.is_valid()
    and same_stock
    and same_chat
    and @last_numbers.row(buyer) == other.last_numbers.row(buyer)
}

pub proof fn listings_are_alike(one: Market, other: Market, buyer: Name) {
  require one.looks_like(other, buyer)
  claim one.unsold_entries() == other.unsold_entries() by {
    same_members_sorted(one.unsold_entries(), other.unsold_entries(), (a, b) => a.0 < b.0)
  }

  claim one.offers_for(:buyer(buyer)) == other.offers_for(:buyer(buyer)) by {
    same_offers_in_order(one.offers_for(:buyer(buyer)), other.offers_for(:buyer(buyer)))
  }

  claim one.deals_for(:buyer(buyer)) == other.deals_for(:buyer(buyer)) by {
    same_offers_in_order(one.deals_for(:buyer(buyer)), other.deals_for(:buyer(buyer)))
  }
}

// Whether an offer is refused depends only on what's unsold, on its maker's other offers and on the
// deals in its chat.
pub proof fn objections_agree(
  one: Market,
  other: Market,
  party: Party,
  buyer: Name,
  items: [Name],
  choice: Name?,
) {
  require one.is_valid(), other.is_valid()
  require every name: Name { is_unsold(one.items, name) == is_unsold(other.items, name) }
  require every id: OfferId {
    id.buyer != buyer
      or one.offer(id) == other.offer(id)
      or not (is_other_offer(one.offer(id), party, items)
        or is_other_offer(other.offer(id), party, items))
  }

  require every id: OfferId { id.buyer != buyer or one.deal(id) == other.deal(id) }
  claim one.objection(party, buyer, items, choice) == other.objection(party, buyer, items, choice)

  same_offers_in_order(
    one.other_offers(party, buyer, items),
    other.other_offers(party, buyer, items),
  )
}

spec fn is_other_offer(row: Offer?, party: Party, items: [Name]) -> Bool {
  row is some(offer) and is_maker(party, offer) and offer.items != items
}

proof fn same_offers_in_order(some_offers: [Offer], others: [Offer]) {
  require is_in_order(some_offers), is_in_order(others)
  require every offer in some_offers { others.has(offer) }
  require every offer in others { some_offers.has(offer) }
  claim some_offers == others

  same_members_sorted(some_offers, others, (a, b) => a.id < b.id)
}
