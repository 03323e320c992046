# Reviews

## 2027-01-09, at e6a0ba8

Two bugs, both small. Nothing was sold twice or shown to the wrong buyer, and no deal was lost unless
I tampered with the data folder.

### Bugs

**1. Offers that share nothing make `BEST` give up on the others, and miss money.** Five buyers send
20 each of these 100 lines, in order, with their items in stock (Python 3.11):

    def offers(seed, cups, jugs):
        r = random.Random(seed)
        linked = [f"OFFER 10.{r.randrange(100):02} cup{c} jug{j}"
                  for c in range(cups) for j in r.sample(range(jugs), 4)]
        return linked + [f"OFFER 1 book{i}" for i in range(100 - len(linked))]

| Input | Offers that share items | `BEST` after 99 lines | The right answer after 100 | What it said |
|-|-|-|-|-|
| `offers(37, 23, 21)` | 92 | `best 233.26` | `best 234.26` | `good 234.01 at-most 234.96` |
| `offers(25, 20, 22)` | 80 | `best 233.82` | `best 234.82` | `good 234.82 at-most 235.88` |

The last line offers 1.00 for a book that nobody else wants, so it adds just that to the best. In the
first market, accepting the earlier suggestion and that book did bring in 234.26. README.md lets `BEST`
give up only "with more than about a hundred offers that share items or choices". It gave up here
after 0.3 s, and in other markets with as few as 70 such offers. It takes close prices, the most that I
saw it miss was 0.61, and it never called a worse answer the best.

**2. A bad mark doesn't always get `ERR bad name`.** From a buyer, `OFFER 5@ jug @Bad` and
`OFFER 5@2 @g jug` each got `ERR bad price`. NOTES.md says that a mark that's bad or isn't last gets
`ERR bad name`, "whatever else is wrong with the line". Both lines are refused, so only the word is wrong.

### For the owner to decide

I don't count these as bugs, but each could hurt a user. I saw all but the last happen.

- **A buyer can be bound for a description that she never saw.** Bob's `ITEMS` shows `vase Perfect`.
  The seller sends `UNSTOCK vase` and `STOCK vase Cracked at the rim`. Bob's `OFFER 50 vase` then
  stands, and she accepts it. He had no offer standing, so he was told nothing. NOTES.md says that
  "nobody is bound to a price that they named for the old one", which is only so of offers that had
  already arrived. Should a mended description be announced?
- **A raise that crosses with a deal escapes its choice.** Ann has `OFFER 12 teapot @gift` and
  `OFFER 10 jug @gift`, and raises with `OFFER 13 teapot`, which would keep the mark. If the seller's
  `ACCEPT` of the jug gets there first, the raise stands in no choice, and Ann can be sold both. With
  the mark she'd get `ERR late`. Should README.md tell buyers always to repeat it?
- **A journal that's cut short after a crash opens without its later deals.** I closed 20 deals, killed
  the relay, and cut `state.1` to 30% of its contents, as a broken copy might. It started with 2 deals,
  and logged only that 7 bytes "weren't complete lines". After a clean stop, the store refuses a
  shortened journal. Should README.md say how to take a backup?
- **Replacing the data folder under a running relay goes unnoticed.** I moved it aside and put a copy
  in its place. The relay went on confirming deals, which a restart on the copy didn't have.
- **Privacy leaves out timing,** as NOTES.md says. I didn't measure what a buyer could learn that way.

### Tried, with nothing found

- `BEST` on 800 random markets of up to 60 offers, with choices, ties and extreme prices, against a
  separate exact solver, and then accepting each suggestion. No market of under 100 offers in all made
  it give up. With up to 4,000 offers, the slowest search took 4.3 s.
- Fourteen connections haggling, stocking and unstocking through 20 kills. No item was sold twice,
  every confirmed deal was kept, and each reader had just their own news, in order.
- 200 buyers with 16 connections each, through an `UNSTOCK` and a `REKEY`.
- Odd prices, ids, names and Unicode, a line sent a byte at a time, and one cut off before its end.
- 90 seconds of searches on a half-closed connection, and a shutdown during searches. A client that
  read megabytes of replies slowly was reset at the shutdown's deadline.
- A file size limit, a deleted data folder, and a second relay through a link, which were each refused.
  So was a journal that was emptied, deleted or had a byte changed.

## 2027-01-09, at b71466f

One new bug. The code hasn't changed since the review above, so I looked where that one didn't.

### Bugs

**1. `BEST` gives up on a market of 86 offers, and misses money.** One offer is for a piece from each
of several sets of five, and the others are for neighboring pairs within a set. Five buyers send these
lines in order, 20 each until they run out, with their items in stock (Python 3.11):

    def offers(seed, sets):
        r = random.Random(seed)
        lot = "OFFER 10 " + " ".join(f"s{s}-0" for s in range(sets))
        return [lot] + [f"OFFER 10.{r.randrange(100):02} s{s}-{i} s{s}-{(i + 1) % 5}"
                        for s in range(sets) for i in range(5)]

| Input | Offers in all | The right answer | What it said, after 5 to 6 s |
|-|-|-|-|
| `offers(4, 17)` | 86 | `best 367.11` | `good 361.28 at-most 444.16` |
| `offers(4, 19)` | 96 | `best 409.88` | `good 403.84 at-most 497.02` |

The right answer is the two best pairs of each set, tried with the lot and without it, and accepting
that combination did bring in those totals. README.md says that `BEST` "doesn't give up when the buyers
have fewer than a hundred offers in all". It gave up and missed money on all 8 seeds that I tried at
each of 17, 18 and 19 sets, and was right on all 8 at 15 and 16. Unlike bug 1 above, this needs no
unrelated offers, and the market stays under 100. It never called a worse answer the best.

### For the owner to decide

I don't count these as bugs, but each could hurt a user, and I saw each happen.

- **A `good` suggestion can be worse than picking by hand.** Of 201 that I got, 13 paid less than taking
  the offers that fit in order of price, or of price for their size. The worst, among 1,000 offers in
  choices, was 7929.82 against 8717.83. Some gained by swapping in one offer. Should it do that well?
- **The seller can move a buyer out of her choice.** Ann has `OFFER 12 teapot @gift` and
  `OFFER 10 jug @gift`. The seller sends `COUNTER ann/1 14 @x`, and Ann answers `COUNTER 3 13`. `BEST`
  then suggests both, and she's sold both. Her news does show `@x`, but a slip such as `@gifts` is easy
  to miss. Should a counteroffer be able to change the other side's mark?
- **`REKEY` doesn't undo what a thief did.** With Ann's key I offered 900.00 and used up her 2,000
  messages. After `REKEY ann`, her `SAY not me` got `ERR limit messages`, and the seller's `ACCEPT`
  bound her. Should `REKEY` end her offers, or README.md tell the seller to decline them?
- **Timing shows when another chat is busy.** Ann's refused `WITHDRAW` took under 0.1 ms in a quiet
  market, and 0.3 ms just after each of Bob's offers. It was the same for his lowest and highest prices.
- **A weak seller's key isn't protected behind a tunnel,** as README.md warns. One local client made
  over 25,000 guesses a second. Should the relay make her key itself?

### Tried, with nothing found

- `BEST` on 400 random markets of 99 offers at close prices, from 100 up to the highest, and it never
  gave up. On 440 more of up to 4,000 offers, no `best` lost to a greedy pick or to swapping in one offer.
- Thirty searches at once, on four cores and on one, and hanging up on queued searches. Chat never
  waited much over 0.1 s. A search that was slowed to 40 s still got its reply.
- All 200 buyers sending their 2,000 longest lines of chat, and then a kill. It restarted in 2 s with
  460 MB of memory, and sent the seller all 400,000 in 2 s. Neither key that I looked for was on disk.
- A kill while the journal was being rewritten, a file size limit that was reached and then lifted, and
  running short of memory. The first two lost nothing that had been confirmed. In the last two,
  `WITHDRAW` and `REKEY` still worked.
- Syncs that took 3 s. Neither `DEALS` nor a rival's `ERR late` told of a sale before it was on disk.
- One buyer's 16 connections flooding it with `ITEMS`, blank lines or 64 KB lines, or never reading.
  And 400 strangers who never signed in, with few descriptors. Nobody else was held up or shut out.
- Half a line while news kept coming, a restart with a new seller's key, the relay's own lines sent back
  to it, items called `left`, `sold` and `12`, joined emoji, tabs, and the largest ids.
