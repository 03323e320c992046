# Haggle

Haggle is a relay for a seller who is bargaining with several buyers at once, as at a flea market. One
buyer may want the teapot while another wants the teapot and the cups, and the relay sees that nothing
is promised twice. It carries each buyer's private chat with the seller, and sorts out offers and
acceptances that cross in transit. It shows the seller which offers can be combined for the most money.
When a deal closes, it withdraws the offers that have become impossible, and tells those buyers what
remains.

Everyone talks to it in lines of text over TCP.

## Running a sale

These commands build the relay, make a random key for the seller, print that key and start the relay.
Run them in this folder.

    stet build
    export SELLER_KEY=$(openssl rand -hex 16)
    echo $SELLER_KEY
    tmp/main --listen 127.0.0.1:9000

Each person then connects with any line client, such as `nc 127.0.0.1 9000`. The seller signs in with
her key, stocks her items, and gets a key to give to each buyer that she invites.

In the sale below, `>` marks what someone types and `<` marks what they get. Your three keys will
differ, so after each `HELLO` type the one that you were given.

    seller > HELLO 41b8e0c7a95d4f26b3c1d87e0a6f5923
    seller < OK seller
    seller > STOCK teapot Blue, with a chipped lid
    seller < OK
    seller > STOCK cups
    seller < OK
    seller > INVITE ann
    seller < OK 6f1c0b7e52d94a38a1e07c44b9d2f583
    seller > INVITE bob
    seller < OK d03a9e61c7f8425b8e5b12a6f04c97d1
    ann    > HELLO 6f1c0b7e52d94a38a1e07c44b9d2f583
    ann    < OK ann
    bob    > HELLO d03a9e61c7f8425b8e5b12a6f04c97d1
    bob    < OK bob

    ann    > OFFER 12 teapot
    ann    < OK ann/1
    ann    < #1 OFFER ann/1 ann 12.00 teapot
    bob    > OFFER 15 teapot cups
    bob    < OK bob/1
    bob    < #1 OFFER bob/1 bob 15.00 cups teapot
    seller < #1 OFFER ann/1 ann 12.00 teapot
    seller < #2 OFFER bob/1 bob 15.00 cups teapot
    seller > BEST
    seller < OK best 15.00 bob/1
    seller > COUNTER ann/1 14
    seller < OK ann/2
    seller < #3 OFFER ann/2 seller 14.00 teapot
    seller < #4 ENDED ann/1 countered by ann/2
    ann    < #2 OFFER ann/2 seller 14.00 teapot
    ann    < #3 ENDED ann/1 countered by ann/2

    ann    > ACCEPT 2
    ann    < OK
    ann    < #4 DEAL ann/2 14.00 teapot
    bob    < #2 ENDED bob/1 sold teapot left cups
    bob    < REMAINS cups
    seller < #5 DEAL ann/2 14.00 teapot
    seller < #6 ENDED bob/1 sold teapot left cups
    seller > ACCEPT bob/1
    seller < ERR late ENDED bob/1 sold teapot left cups

A buyer who wants one thing or another puts the offers in a **choice**, by ending each with the same
mark. Only one of them can become a deal. The same sale goes on below, where the seller stocks a clock
and a jug, and Bob wants just one of them as a gift.

    seller > STOCK clock
    seller < OK
    seller > STOCK jug
    seller < OK
    bob    > OFFER 12 clock @gift
    bob    < OK bob/2
    bob    < #3 OFFER bob/2 bob 12.00 clock @gift
    bob    > OFFER 10 jug @gift
    bob    < OK bob/3
    bob    < #4 OFFER bob/3 bob 10.00 jug @gift
    seller < #7 OFFER bob/2 bob 12.00 clock @gift
    seller < #8 OFFER bob/3 bob 10.00 jug @gift
    seller > BEST
    seller < OK best 12.00 bob/2
    seller > ACCEPT bob/2
    seller < OK
    seller < #9 DEAL bob/2 12.00 clock @gift
    seller < #10 ENDED bob/3 chose bob/2
    bob    < #5 DEAL bob/2 12.00 clock @gift
    bob    < #6 ENDED bob/3 chose bob/2
    bob    < REMAINS cups jug
    bob    > OFFER 9 jug @gift
    bob    < ERR late DEAL bob/2 12.00 clock @gift

### Keeping a market safe

The relay saves everything in the folder that the variable `DATA` names, or else in `data`, and carries
on from there when it's started again. Use a new folder for each market. The seller's key isn't saved,
so starting with another one replaces it, and the buyers keep theirs.

Copy or move the data folder only once the relay has been stopped cleanly, with Ctrl-C or SIGTERM.
Otherwise the copy may lack deals that were confirmed, and nothing will say so.

The relay has no encryption, so to reach it from another machine, put it behind a TLS proxy or an SSH
tunnel. Nothing slows down guesses that come that way, so the seller's key has to be random.

## The protocol

A client sends lines of text, each of which ends with a line feed, or with a carriage return and a line
feed. Its first line is `HELLO key [seen]`. The relay then sends all the news after number `seen`, or
from the start, so a client that reconnects misses nothing. Each later line gets one reply, which
begins with `OK` or `ERR`. A listing is `OK n` and then n lines.

### Requests

| Anyone may send this | In order to |
|-|-|
| `SAY text` | Chat. The seller names the buyer first, as in `SAY ann text`. |
| `OFFER price item... [@choice]` | Offer one price for a bundle, and get the offer's id. The seller names the buyer first. It replaces the sender's earlier offer in that chat for the same bundle. |
| `COUNTER offer price [item...] [@choice]` | End the other side's offer and make a new one, for the same items unless others are given. |
| `WITHDRAW offer` | End your own offer. |
| `DECLINE offer` | End the other side's offer. |
| `ACCEPT offer...` | Close a deal on each of the other side's offers that's named, or else on none. If two share an item or a choice, the reply is `ERR overlap` and their ids. |
| `ITEMS`, `OFFERS`, `DEALS` | List the unsold items, or the standing offers or the deals in your own chats. |

| Only the seller may send this | In order to |
|-|-|
| `STOCK item [description]` | Put an item up for sale. Each item is one of a kind. |
| `UNSTOCK item` | Take an unsold item off the stall, and end every offer that has it. Its name is then free, so stock it again to mend its description or put it back. Those offers stay ended. But a later offer is for the new description, even if its maker only saw the old one, so use a new name when the change matters. |
| `INVITE buyer` | Get a key to give to a new buyer. |
| `REKEY buyer` | Replace a buyer's key. The old one stops working at once. Their offers go on standing and their messages stay used, so if the key was stolen, `DECLINE` the thief's offers. |
| `BEST` | Get `OK best total offer...`, the buyers' offers that together pay the most, with no item or choice twice. Pass the ids to `ACCEPT`. |

An offer's id is its chat and a number, as in `ann/2`, which Ann may shorten to `2`.

### News

News arrives between replies, never inside a listing, and goes to both sides of its chat. Each reader
has their own numbers.

| News | What it means |
|-|-|
| `#n SAID from to text` | Someone sent a line of chat. |
| `#n OFFER offer maker price item... [@choice]` | This offer now stands. |
| `#n CROSSED offer offer` | Each side has an offer for the same bundle. Both stand until one is answered. |
| `#n ENDED offer how` | It was `withdrawn`, `declined`, `countered by offer` or `replaced by offer`. Or a deal took some of its items, and `how` is `sold item,... [left item,...]`. Or a deal settled its choice, and `how` is `chose offer`, unless that `ACCEPT` also sold any of its items. Or the seller took one of its items off, and `how` is `unstocked item`. |
| `#n DEAL offer price item... [@choice]` | This offer was accepted. |
| `REMAINS item...` | These are all the items that are unsold now. A buyer gets this after a deal or an `UNSTOCK` has ended one of the offers in their chat, and from then on whenever they sign in. |

### Refusals

When two requests cross, the one that reaches the relay first wins. The other gets `ERR late` and the
news that ended its offer. Other refusals begin with `unknown`, `usage`, `bad`, `exists`,
`unavailable`, `yours`, `theirs`, `overlap`, `limit`, `seller only`, `signed out` or `busy`, and
change nothing. `ERR unsaved` means that the request couldn't be saved. After `ERR unsure`, or no
reply, it may have been, and the news will show. `BYE reason` means that the relay is hanging up.

### Choices

A choice belongs to one chat, and both sides share it. An offer's choice never changes, though a
counteroffer to it may name another. A deal settles its choice for good: the choice's other offers end,
and a new one that names it gets `ERR late` and the deal. An offer that ends in any other way leaves
its choice open.

An `OFFER` without a mark is treated as naming the choice of its sender's last offer in that chat for
the same bundle, standing or not, unless they withdrew that offer. So a raise that arrives after its
choice was settled gets `ERR late` too. If that gives no choice, or it's a `COUNTER`, an offer without
a mark takes the choice of the first of these that has one: the offer that it counters, the one that it
replaces, the one that it crosses. **Only repeating the mark is always safe.** To buy again, use a new
mark.

### The best combination

`BEST` always finds the best if fewer than a hundred of the buyers' offers share an item or a choice
with another, however many share nothing. With more, it may give up its search. It then replies
`OK good total at-most ceiling offer...`, and no combination pays more than that ceiling.

A `good` total is at least what the seller would get by going down the buyers' offers from the highest
price, or the highest price per item, with ties in the order of `OFFERS`, and taking each that fits.
Nor can she gain by adding one of them and dropping those that share an item or a choice with it.

No search has a time limit. When a hundred or more offers compete, the search has a limit on its work,
and only the swaps that improve a `good` answer are outside it. When fewer compete, it has no limit at
all, because it has to find the best. So its time is only measured: the hardest markets that were
tried, of either size, took some seconds, and you should allow about 15.

The connection that asked carries on during a search. Its news keeps coming, and its later lines take
effect as they arrive. Replies keep the order of their lines, so theirs wait behind that of `BEST`.
Each reply tells of the market as it was when its line was taken up, so news that came ahead of it may
be more recent. A client that closes its sending side still gets every reply.

### Limits

The name of an item, a buyer or a choice is 1 to 32 of `a-z`, `0-9` and `-`. A price is from 0.01 to
1000000000, with at most two digits after its dot, so `1.500` gets `ERR bad price`. Text is up to 1,000
bytes, and a bundle has up to 20 items. A market has up to 200 buyers and 1,000 items, counting those
that are sold but not those that were taken off. Each side of a chat may have 20 offers standing, and
may send 2,000 offers and lines of chat in all. A buyer may have 16 connections open at once. Once a
connection is owed 32 replies, counting that of `BEST`, its further lines are left unread until some
have gone out.

## How sure it is

`stet prove` checks the proofs, and `stet test --scripts` runs the tests.

### What's proved

The proofs suppose that Stet's store works as it says, that the market began empty, and that only this
program has changed it. They say nothing of a request that panics. Apart from one rule about prices,
they begin once a line has been parsed, and end before a reply or a piece of news is worded and sent.

These hold for every change that's saved:
- No item or choice is in two deals, and a deal is never changed or removed.
- Each new deal is an offer that stood until then, on the very same terms.
- Every standing offer is for items that are on the stall and unsold, and is in no choice that a deal
  has settled. A sold item is never taken off, so its name is never free again.
- An offer's terms never change, and once it has ended, nothing stands under its id again.

These hold for every command:
- Only `ACCEPT` makes a deal. When it succeeds, it closes every offer that it names and no other, and
  each of them stood and was made to its sender. If they're all such offers, it's only turned down if
  two share an item or a choice, or the news says that one has ended.
- A new offer is in its sender's name, and on the terms that they sent. A counteroffer that names no
  items has those of the offer that it answers. An offer without a mark takes its choice in the order
  given above, or has none.
- If the news shows that someone's last offer for a bundle had a choice, and not that it was withdrawn,
  their `OFFER` of it without a mark is in that choice or is refused.
- An item only goes off sale by a deal, or by an `UNSTOCK` that names it. `UNSTOCK` works exactly when
  the seller sends it and the item is for sale. The item then stays off until she stocks it again.
- No item's description changes under a standing offer. That doesn't cover an offer that arrives after
  the item was stocked again.
- An offer ends exactly when its maker withdraws or replaces it, its receiver declines or counters it,
  a deal takes one of its items or settles its choice, or the seller takes one of its items off.
- Each new offer, deal and ending is added to the news, and none that didn't happen. When a deal ends
  another offer, the news has which of its items are sold and which are left, or if none is sold, the
  deal that settled its choice. When `UNSTOCK` ends one, the news has the item.

These hold for the parts that requests rely on:
- The reader of prices never takes a word with more than two digits after its dot.
- The market takes an item or an offer exactly when that's allowed, up to 1,000 items and 20 standing
  offers from each side of a chat.
- The items, offers and deals that are looked up for someone are all those that they may see, and no
  others.
- A suggestion has only buyers' offers, and their true total.

These hold for privacy:
- A buyer's replies, their news and its numbers, and `REMAINS` depend only on what's for sale and on
  their own chat, with its offers and deals.
- Saving an offer or a piece of news in another chat changes none of that.

These hold for every connection:
- Only the seller's key is taken for hers, and only a buyer's current key for theirs. Keys are compared
  by their hashes.
- Each request runs as whoever signed in, and only while their key is still good. Their news is looked
  up in their name.
- After a buyer is sent news with a `sold`, `chose` or `unstocked` ending, the relay looks up what
  remains, unless their key has been replaced.

### What's checked as the relay runs

- Every suggestion is checked for two offers that share an item or a choice, and is never shown with
  them. The check itself is proved.
- Every change is checked to leave earlier news as it was.

### What's only tested

Tests check these things about requests, partly by comparing random haggles with a separate model:
- Lines are parsed and replies are worded as described above. That includes marks, and that `OFFER` and
  `COUNTER` use the proved reader of prices.
- Valid commands other than `ACCEPT` and `UNSTOCK` are carried out, so `STOCK`, `OFFER` and `COUNTER`
  pass the market every valid request.
- A refused command changes nothing, which rests on the store discarding its draft.
- `ITEMS`, `OFFERS`, `DEALS` and `REMAINS` show just what was looked up.
- The other side can't change which offer the news shows as someone's last, or whether they withdrew it.
- The news has the right reason for an ending that isn't by a deal or by `UNSTOCK`, and shows a line of
  chat in its sender's name.

They check these things about `BEST`:
- It searches all of the buyers' standing offers, what it calls the best is, and its ceiling is honest.
  It's compared with trying every combination, at budgets that make it give up too, and with a simpler
  method on a long shelf of items.
- It finds the best when fewer than a hundred offers compete.
- Offers that share nothing only add their price, however many others compete.
- No suggestion loses to picking by hand or to one swap, on random markets where it gives up.
- A search delays neither news nor other requests, and each line gets one reply, in order. Random
  haggles during searches are compared with a model, and test/searching.stet has real searches.

They check these things about the whole relay:
- Signing in works as described, news stops when a key is replaced, and one buyer can't shut the others
  out by opening connections.
- Each piece of news reaches both sides of its chat, in order, and again after a reconnect. A buyer gets
  `REMAINS` when it's due, and at each later sign-in.
- Every byte that a buyer is sent is the same whether the other chats are busy or silent, so a whole
  haggle in another chat shows in nothing but what's sold. Privacy doesn't cover how long a reply
  takes, and nothing checks that.
- Of two requests that race, the first wins. A deal or an `UNSTOCK` that anyone heard of survives a
  crash or a power failure.
- A market that an earlier version saved opens as it was.
- On real sockets, the relay copes with the largest market, an `UNSTOCK` that ends all of its offers,
  and a search that uses up its budget (test/run.stet).
- The sale above goes as it's shown.

## The code

The modules are in src/, and most have their tests beside them.

- **talk** handles a connection, with **login** for keys and **protocol** for parsing. **seats** counts
  each buyer's connections.
- **commands** and **queries** carry out requests on the **state**. **offering** makes offers,
  **choices** decides which choice each is in, and **accepting** closes deals.
- **market** has the rules for items, offers and deals, and **chats** stores the **events**.
- **suggestions** answers `BEST`, and **searcher** runs it on a helper thread. The offers are split into
  **tangles**, and **planning** decides which searches each tangle gets, and how far they may go.
- The searches are **sweeping**, **branching**, **relaxing** with its **simplex**, **picking** and
  **dividing**. They share **packing**, which holds what they find, and **rivalry**, which says which
  offers compete.
- **privacy**, **market_views** and **command_terms** are only for the proofs.

The tests in src/scenes/ run the whole relay on a simulated network and disk, and the scripts in test/
run the built program.
