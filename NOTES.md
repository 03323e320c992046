# Notes

## Open questions about the spec
None.

## Rules that must always hold
1. No item ends up in two deals, and nor does any choice, however requests cross, and across a crash.
2. An acceptance binds only the exact offer that it names, and only while that offer stands.
3. Nobody is bound to a deal unless they made the offer or accepted it.
4. Closing a deal withdraws every offer that it makes impossible, by an item or by its choice, and no
   other, and those buyers are told what remains.
5. A suggested combination never includes overlapping bundles or two offers of one choice, and one
   that's called the best is.
6. Buyers never see each other's prices.
7. A deal that anyone was told of is never undone, even by a crash.
8. A price with more than two digits after its dot never becomes an offer.
9. A search never delays the seller's news. Nor does it delay the moment at which her other requests
   take effect, until their connection is owed 32 replies.
10. Each line gets one reply, in the order that the lines were sent.
11. An item that the seller has taken off isn't shown as for sale until she stocks it again, even
    after a crash.
12. Only the seller can take an item off, and only the one that she names.
13. Taking an item off ends every offer that has it, and no other. Stocking it again revives none.
14. An `OFFER` without a mark that raises its sender's offer in a choice stays in that choice or is
    refused, whatever the other side did first.
15. `BEST` finds the best whenever fewer than a hundred of the buyers' offers share an item or a choice
    with another, however many share nothing.
16. No suggestion pays less than going down the offers by price, or by price per item, and taking each
    that fits. Nor does one gain by adding an offer and dropping those that it overlaps.

## Other rules
- Only a line's first word makes it an offer or an answer. Chat binds nobody.
- Crossed offers make no deal until one is accepted.
- `BEST` counts only the buyers' offers.
- The seller invites each buyer, and each may have 16 connections.
- A hard search may take about 15 seconds.
- Privacy covers what a buyer is sent, and not how long a reply takes.
- Commands may be in any case, but names are lower case. No buyer may be called `seller`.
- The seller's key is 16 to 256 ASCII characters with no spaces. Without one, the server won't start.
- After 30 wrong keys, a public address gets one try every 2 seconds, and otherwise `BYE try later`.
  A key of 32 hex digits, as each buyer's is, is taken to be random and is never held back.
- A person may be connected several times at once, and each connection gets all of their news.
- A buyer's 17th connection gets `BYE too many connections`. One that went dead without closing counts
  for a few minutes, and those of a replaced key don't count. The seller has no such limit.
- Offers don't expire. They go on standing when their maker disconnects or is given a new key.
- The seller may offer the same item to several buyers. The first to accept has it.
- Several of one buyer's offers may be suggested and accepted together, unless they share an item or
  a choice.
- A choice belongs to one chat, and both sides share it. An offer's choice never changes.
- The sender's last offer for a bundle may be a counteroffer, or from before an item was stocked again.
  If it had no choice or was withdrawn, their earlier ones don't count. A `WITHDRAW` that got
  `ERR late` withdrew nothing.
- Which offer a new one replaces or crosses goes by the bundle alone, whatever their choices.
- A deal settles its choice for good. The choice's other offers end as `chose`, or as `sold` if that
  `ACCEPT` sold any of their items. An offer that ends without a deal leaves its choice open.
- Naming a settled choice gets `ERR late` and its deal, but only if nothing else refuses the request.
- For which pair `ERR overlap` names, a choice counts as the last item of each of its bundles.
- In `OFFER` and `COUNTER`, any word that begins with `@` is a mark. One that's bad or isn't last gets
  `ERR bad name`, whatever else is wrong with the line. A line that isn't UTF-8 has no words, and gets
  `ERR bad text`.
- A counteroffer may name another choice, as it may name other items.
- A counteroffer to an offer that has ended is refused, and doesn't become a new offer.
- An offer in another buyer's chat is refused in the same way whether or not it exists.
- Nobody is told who bought an item, or for how much, apart from the two sides of the deal.
- A price has only digits and at most one dot, so `.5`, `12.` and `007` are prices, and `1,50` isn't.
- An offer is for its items as they're described when it arrives, even if its maker only saw an
  earlier description.
- Each item is one of a kind. Taking it off frees its name, and its place among the 1,000.
- A sold item keeps its name and its place for good, so `UNSTOCK` of it gets `ERR unavailable`.
- Buyers aren't told of new stock until they ask, or are sent what remains. The same goes for an item
  that's taken off, unless an offer in their chat had it.
- Old news is sent again as it was, so it may name an item that has since been taken off.
- `REMAINS` has no number, and follows the batch of news that has the `sold`, `chose` or `unstocked`
  ending. At sign-in it follows the news that was missed.
- A connection whose key is replaced may still get the news from before that, but nothing later.
- A side that has used up its messages can still accept, decline and withdraw.
- Text with a control character, or a mark that changes its direction, is refused.
- Listings are in order of item name, or of buyer and then offer number.
- A price per item doesn't count a choice as an item.
- If several combinations pay the same, `BEST` may give any of them.
- A connection is closed if it takes a minute to sign in or to finish a line, or sends one over 64 KB.
- One connection's searches run one at a time.
- The replies that wait behind a search are sent before any `BYE`. A shutdown gives searches about
  3 seconds, and each one that hasn't ended by then gets `ERR busy`.
