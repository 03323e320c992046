# Notes

## Open questions about the spec
- **Does "recognizes offers" mean reading free text?** We took it not to. A line's first word says
  what it is, and nothing that's said in chat binds anyone, since a misread "ok, maybe" would sell
  a teapot.
- **Do two matching offers that cross make a deal?** We took it that only an acceptance does. Both
  offers stand, and both sides are told that they crossed.
- **Do the seller's own offers count toward "the most money"?** We count only the buyers' offers,
  which are the ones that she can close by herself.
- **Who may be a buyer?** We took "private" to mean that the seller invites each one.

## Rules that must always hold
1. No item ends up in two deals.
2. An acceptance binds only the exact offer that it names, and only while that offer stands.
3. Nobody is bound to a deal unless they made the offer or accepted it.
4. Closing a deal withdraws every offer that it makes impossible, and no other, and those buyers are
   told what remains.
5. A suggested combination never includes overlapping bundles, and one that's called the best is.
6. Buyers never see each other's prices.
7. A deal that anyone was told of is never undone, even by a crash.
