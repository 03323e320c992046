# Notes

## Open questions about the spec
None.

## Rules that must always hold
1. No item ends up in two deals, and nor does any choice, however requests cross, and across a crash.
2. An acceptance binds only the exact offer that it names, and only while that offer stands.
3. Nobody is bound to a deal unless they made the offer or accepted it.
4. Closing a deal withdraws every offer that it makes impossible, by an item or by its choice, and no
   other, and those buyers are told what remains.
5. A deal that anyone was told of is never undone, even by a crash.
6. Buyers never see each other's prices.
7. A price with more than two digits after its dot never becomes an offer.
8. An `OFFER` without a mark that raises its sender's offer in a choice stays in that choice or is
   refused, whatever the other side did first.
9. Only the seller can take an item off, and only the one that she names. That ends every offer that
   has it, and no other. The item isn't shown as for sale until she stocks it again, even after a
   crash, and stocking it revives no offer.
10. A suggested combination never includes overlapping bundles or two offers of one choice.
11. A combination that's called the best is, and `BEST` finds it whenever fewer than a hundred of the
    buyers' offers share an item or a choice with another, however many share nothing. No suggestion
    pays less than going down the offers by price, or by price per item, and taking each that fits.
    Nor does one gain by adding an offer and dropping those that it overlaps.
12. Each line gets one reply, in the order that the lines were sent.
13. A search never delays the seller's news. Nor does it delay the moment at which her other requests
    take effect, until their connection is owed 32 replies.

## Other rules

### Lines
- Only a line's first word makes it an offer or an answer, so chat binds nobody. That word may be in
  any case.
- A price has only digits and at most one dot, so `.5`, `12.` and `007` are prices, and `1,50` isn't.
- A line that isn't UTF-8 gets `ERR bad text` before anything else. Text with a control character, or
  with a character that changes its direction, gets that too.
- In `OFFER` and `COUNTER`, any word that begins with `@` is a mark. One that's bad or isn't last gets
  `ERR bad name`, whatever else is wrong with the line's words.
- Listings are in order of item name, or of buyer and then offer number.

### Keys and connections
- The seller's key is 16 to 256 ASCII characters with no spaces. Without one, the relay won't start.
- No buyer may be called `seller`.
- After 30 wrong keys, a public address gets one try every 2 seconds, and otherwise `BYE try later`.
  A key of 32 hex digits, as each buyer's is, is taken to be random and is never held back.
- Each of a person's connections gets all of their news. One whose key is replaced may still get the
  news from before that, but nothing later.
- A buyer's connection that's over the limit gets `BYE too many connections`. One that went dead without
  closing counts for a few minutes, and those of a replaced key don't count. The seller has no limit.
- A connection is closed if it takes a minute to sign in or to finish a line, or sends one over 64 KB.

### Offers and choices
- Offers don't expire, even when their maker disconnects.
- The seller may offer the same item to several buyers. The first to accept has it.
- A counteroffer to an offer that has ended is refused, and doesn't become a new offer.
- A side that has used up its messages can still accept, decline and withdraw.
- Which offer a new one replaces or crosses goes by the bundle alone, whatever their choices.
- The sender's last offer for a bundle may be a counteroffer, or from before an item was stocked again.
  If it had no choice or was withdrawn, their earlier ones don't count. A `WITHDRAW` that got
  `ERR late` withdrew nothing.
- A settled choice is the last reason to refuse an offer. For which pair `ERR overlap` names, a choice
  counts as the last item of each of its bundles.
- Only its two sides are told who made a deal, or for how much. An offer in another buyer's chat is
  refused in the same way whether or not it exists.

### Stock and what remains
- `UNSTOCK` of a sold item gets `ERR unavailable`. Old news is sent again as it was, so it may name an
  item that has since been taken off.
- Buyers aren't told of new stock until they ask, or are sent what remains. The same goes for an item
  that's taken off, unless an offer in their chat had it.
- `REMAINS` follows the batch of news that has the `sold`, `chose` or `unstocked` ending. At sign-in it
  follows the news that was missed.

### Searches
- `BEST` may suggest several of one buyer's offers, and they may be accepted together. If several
  combinations pay the same, it may give any of them. A price per item doesn't count a choice as an item.
- One connection's searches run one at a time, and the replies that wait behind them are sent before
  any `BYE`. A shutdown gives searches about 3 seconds, and each that hasn't ended then gets `ERR busy`.
