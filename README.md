# Back In Stock Waves
A broker that tells waiting shoppers about restocks in waves sized to the stock, so three returned items don't summon three thousand people. Shoppers' apps and the shop talk to it in lines of text over TCP. Watches, stock and notices are saved to disk.

## Running it
    stet build
    export SHOP_TOKENS=shop:change-this-shop-token SHOPPER_KEY=change-this-signing-key
    tmp/main --listen 127.0.0.1:7400 --warm-up 0s

| Setting | Meaning |
|-|-|
| `SHOP_TOKENS` | The shop's tokens, as `name:token` pairs with commas between |
| `SHOPPER_KEY` | A secret of at least 16 bytes, with which the shop signs its shoppers' names |
| `--listen HOST:PORT` | Where to listen |
| `--data DIR` | The folder for its data (`data`) |
| `--pause 10m` | How long a wave has to buy before the next is sent |
| `--warm-up 10s` | How long apps get to reconnect after a start, before the first wave |

Then, in bash with the same two variables, Ann watches a coat and the shop restocks it:

    signature=$(printf ann | openssl dgst -sha256 -hmac "$SHOPPER_KEY" -r | cut -c1-64)
    exec 3<>/dev/tcp/127.0.0.1/7400 4<>/dev/tcp/127.0.0.1/7400
    printf 'SHOPPER ann %s\nWATCH coat M,L * 5000\n' "$signature" >&3
    printf 'SHOP change-this-shop-token\nSTOCK coat M red 3 4500\n' >&4
    head -3 <&3

She gets `OK`, `OK 1` and `NOTICE 1 coat M red 4500`.

The broker doesn't encrypt its connections, so put a TLS proxy between it and the Internet.

## The protocol
A request is one line of words, of up to 4,096 bytes. A name is 1 to 64 printable ASCII characters other than space, `,` and `*`, and is compared exactly. A price is a whole number, such as cents. An *item* is one size and color of a product.

| The shop sends | Meaning |
|-|-|
| `SHOP token` | Its first line |
| `STOCK product size color quantity price` | This is the item's stock and price now |
| `SOLD shopper product size color left` | The shopper bought the item, and this many are left |
| `STATUS product size color` | Replies like `OK stock=3 wave=15 per_sale=5.0`, with the notices in the current wave and the product's estimate |

| An app sends | Meaning |
|-|-|
| `SHOPPER name signature` | Its first line. The shop gives it the signature, which is the name's HMAC-SHA-256 in hex |
| `WATCH product sizes colors max_price` | Joins the line, and replies `OK ticket`. Sizes and colors are lists like `M,L`, or `*` for any. Sending the same terms again keeps the same ticket |
| `UNWATCH ticket` | Leaves the line |
| `LIST` | Replies `OK n`, and then n lines of `WATCH ticket product sizes colors max_price` |

Between replies, an app is sent `NOTICE id product size color price`. Each new connection is sent the shopper's notices that are still true, so use the id to skip a repeat. A notice doesn't reserve anything.

A reply is `OK …`, or `ERR` and one of these words. A write is on disk before its `OK`.

| Word | Meaning |
|-|-|
| `bad`, `missing`, `full` | A bad name or number, no such ticket, or a quota (NOTES.md). Once signed in, the connection stays open |
| `denied`, `unknown`, `long` | A wrong sign-in, no such command, or too long a line. The connection closes |
| `down` | The broker can't save now, and the write may or may not have happened. The connection closes, so reconnect and send it again |

## How a wave is sized
A wave holds the item's stock times the product's notices per sale, rounded up. That estimate starts at 5, and stays between 1 and 50. It's the notices of earlier waves divided by the purchases of those who were told, with recent waves counting most. A wave that sells out counts for at most half of its notices, since it can't show how few would have been enough.

## What's proved
The proofs take the store library's word for how its tables work.
- **Nobody is passed over.** When a wave gives anyone a notice, it gives one to every connected shopper with an earlier ticket whose watch matches, unless they already have one that's still true. Keeping track of who is connected is only tested.
- **Notices are true.** A notice is given, and its line is made, only for an item that's in stock, and a shopper with a watch that accepts its size, color and price. That the line is made just before it's written is only tested, and one that's already on the network can't be called back.
- **A purchase ends the watch.** It ends each of the buyer's watches that accepts the item, and no others, and never raises the stock.
- **A wave's size** is worked out as the stock times the estimate, which is 1 to 50 notices for each unit. That a wave stops at that size is only tested.
- **Waves go on.** When an item with stock is looked at after its pause, and anyone is waiting for it, someone gets a notice. That it's looked at on time, and that the pause is kept, are only tested.

Every change is checked, before it's saved, for a watch that's edited or that joins ahead of another.

The rest is only tested: the estimate against simulated buyers, who is told against a plain model, sign-in, parsing, delivery, and recovery from crashes and a bad disk. test/crowd.py runs the built broker with 3,000 connected shoppers.

## The code
- **main, talk, shop, shopper, reply** and **protocol** start the server and handle connections. **dispatch** is the background task that sends waves.
- **stock, watches, sessions, line** and **waves** are the rules, as functions on the tables in **state**. Nothing in them waits.
- **catalog, wish** and **estimate** are the plain values that those use.
