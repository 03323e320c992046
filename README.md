# Haggle

A bargaining relay that connects one seller to several private buyers, over lines of text on TCP. It
carries each chat, sorts out offers and acceptances that cross in transit, and shows the seller which
offers can be combined for the most money. A deal withdraws the offers that it makes impossible, and
those buyers are told what remains.

## Running it

    stet build
    SELLER_KEY=choose-a-long-secret tmp/main --listen 127.0.0.1:9000

Connect with any line client, such as `nc 127.0.0.1 9000`. Everything is saved in the folder that
`DATA` names, or in `data`. Use a new folder for each market. The relay has no encryption, so beyond
this machine put it behind a TLS proxy or an SSH tunnel.

Here's a sale. Each person has a connection of their own, `>` is what they type, and `<` is what they
get. The buyers' keys will differ.

    seller > HELLO choose-a-long-secret
    seller < OK seller
    seller > STOCK teapot Blue, with a chipped lid
    seller < OK
    seller > STOCK cups
    seller < OK
    seller > INVITE ann
    seller < OK 6f1c0b7e52d94a38a1e07c44b9d2f583
    seller > INVITE bob
    seller < OK d03a9e61c7f8425b8e5b12a6f04c97d1
    ann    > HELLO 6f1c0b7e52d94a38a1e07c44b9d2f583
    ann    < OK ann
    bob    > HELLO d03a9e61c7f8425b8e5b12a6f04c97d1
    bob    < OK bob

    ann    > OFFER 12 teapot
    ann    < OK ann/1
    ann    < #1 OFFER ann/1 ann 12.00 teapot
    bob    > OFFER 15 teapot cups
    bob    < OK bob/1
    bob    < #1 OFFER bob/1 bob 15.00 cups teapot
    seller < #1 OFFER ann/1 ann 12.00 teapot
    seller < #2 OFFER bob/1 bob 15.00 cups teapot
    seller > BEST
    seller < OK best 15.00 bob/1
    seller > COUNTER ann/1 14
    seller < OK ann/2
    seller < #3 OFFER ann/2 seller 14.00 teapot
    seller < #4 ENDED ann/1 countered by ann/2
    ann    < #2 OFFER ann/2 seller 14.00 teapot
    ann    < #3 ENDED ann/1 countered by ann/2

    ann    > ACCEPT 2
    ann    < OK
    ann    < #4 DEAL ann/2 14.00 teapot
    bob    < #2 ENDED bob/1 sold teapot left cups
    bob    < REMAINS cups
    seller < #5 DEAL ann/2 14.00 teapot
    seller < #6 ENDED bob/1 sold teapot left cups
    seller > ACCEPT bob/1
    seller < ERR late ENDED bob/1 sold teapot left cups

## The protocol

The first line is `HELLO key [seen]`. The relay then sends all the news after number `seen`, or from
the start, so a client that reconnects misses nothing. Each later line gets one reply, `OK …` or
`ERR …`. A listing is `OK n` and then n lines.

| Anyone may send | To |
|-|-|
| `SAY text` | Chat. The seller names the buyer first, as in `SAY ann text`. |
| `OFFER price item...` | Offer one price for a bundle, and get the offer's id. The seller names the buyer first. It replaces the sender's earlier offer in that chat for the same bundle. |
| `COUNTER offer price [item...]` | End the other side's offer and make a new one, for the same items unless others are given. |
| `WITHDRAW offer` | End your own offer. |
| `DECLINE offer` | End the other side's offer. |
| `ACCEPT offer...` | Close a deal on each of the other side's offers that's named, or else on none. |
| `ITEMS`, `OFFERS`, `DEALS` | List the unsold items, or the standing offers or the deals in your own chats. |

| Only the seller may send | To |
|-|-|
| `STOCK item [description]` | Put an item up for sale. |
| `INVITE buyer` | Get a key to give to a new buyer. |
| `REKEY buyer` | Replace a buyer's key. The old one stops working at once. |
| `BEST` | Get `OK best total offer...`, the buyers' offers that together pay the most. Pass the ids to `ACCEPT`. |

An offer's id is its chat and a number, as in `ann/2`, which Ann may shorten to `2`.

With hundreds of offers that overlap each other, `BEST` may give up its search. It then replies
`OK good total at-most ceiling offer...`, and no combination pays more than that ceiling. The limit is
on its work and not on the clock: searches that used it up have taken from 1 to 7 seconds. The chats
carry on meanwhile, but the connection that asked gets nothing more until its reply.

News arrives between replies, and goes to both sides of its chat. Each reader has their own numbers.

| News | Means |
|-|-|
| `#n SAID from to text` | A line of chat. |
| `#n OFFER offer maker price item...` | This offer now stands. |
| `#n CROSSED offer offer` | Each side has an offer for the same bundle. Both stand until one is answered. |
| `#n ENDED offer how` | It was `withdrawn`, `declined`, `countered by offer` or `replaced by offer`. Or a deal took some of its items, and `how` is `sold item,... [left item,...]`. |
| `#n DEAL offer price item...` | This offer was accepted. |
| `REMAINS item...` | All that's unsold now. A buyer gets this after a deal has ended one of the offers in their chat. |

When two requests cross, the one that reaches the relay first wins. The other gets `ERR late` and the
news that ended its offer. Other refusals begin with `unknown`, `usage`, `bad`, `exists`,
`unavailable`, `yours`, `theirs`, `overlap`, `limit`, `seller only`, `signed out` or `busy`, and
change nothing. `ERR unsaved` means that the request couldn't be saved. After `ERR unsure`, or no
reply, it may have been, and the news will show. `BYE reason` means that the relay is hanging up.

**Limits.** A name is 1 to 32 of `a-z`, `0-9` and `-`. A price is from 0.01 to 1000000000, text is up
to 1,000 bytes, and a bundle has up to 20 items. A market has up to 1,000 items and 200 buyers. Each
side of a chat may have 20 offers standing, and may send 2,000 offers and lines of chat in all.

## How sure it is

**Proved of every change that's saved,** given that the store works as it says:
- No item is in two deals, and a deal is never changed or removed.
- Every standing offer is for items that are unsold.
- An offer's terms never change, and once it has ended, nothing stands under its id again.

**Proved of the market and the chats:**
- Accepting an offer works exactly when it stands and was made to the person who accepts it. The deal
  is that very offer, and it's the only one that's added.
- A deal ends just the offers that share an item with it, and hands back each one to be announced.
- An offer is made in its sender's name. Only its maker can withdraw it, and only its receiver can
  decline it.
- The news, offers and deals that are looked up for a buyer are all from that buyer's own chat.

**Checked at run time:** A suggestion is checked for overlapping bundles on every call, and is never
shown with one. (That check is proved, and so is that the suggestion has only buyers' offers from
those it was given, and their true total.) Every change is checked to leave earlier news as it was.

**Only tested:**
- That `BEST` finds the most money and gives an honest ceiling, against trying every combination.
- Sign-in, parsing and wording, and that each command passes the right person and offer to the market
  and posts the right news. Random haggles are compared with a separate model.
- That nothing else a buyer sees depends on the other buyers' prices.
- That `ACCEPT` of several offers closes all or none, and that buyers are told what remains.
- Requests that race, and that a deal that anyone heard of survives a crash or a power failure.
- The largest market, on real sockets (test/run.stet).

## The code

- **talk** handles a connection, with **login** for keys and **protocol** for parsing.
- **commands** and **queries** carry out requests on the **state**.
- **market** has the rules for items, offers and deals, and **chats** stores the **events**.
- **suggestions** answers `BEST`. It splits the offers into **tangles**, which **packing** searches.
