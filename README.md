# Back In Stock Waves
A broker that tells waiting shoppers about restocks in waves sized to the stock, so three returned items don't summon three thousand people. Shoppers' apps and the shop talk to it in lines of text over TCP. Watches, stock, notices, passes and unanswered turns are saved to disk.

## Running it
    stet build
    export SHOP_TOKENS=shop:change-this-shop-token SHOPPER_KEY=change-this-signing-key
    tmp/main --listen 127.0.0.1:7400 --warm-up 0s

| Setting | Meaning |
|-|-|
| `SHOP_TOKENS` | The shop's tokens, as `name:token` pairs with commas between |
| `SHOPPER_KEY` | A secret of at least 16 bytes, with which the shop signs its shoppers' names |
| `STET_MEMORY` | The most memory to use, such as `2G`. Give it at least `64M`, since the store keeps several megabytes for itself. By default it's the container's or the machine's |
| `--listen HOST:PORT` | Where to listen |
| `--data DIR` | The folder for its data (`data`) |
| `--pause 10m` | How long a wave has to buy before the next is sent |
| `--warm-up 10s` | How long apps get to reconnect after a start, before the first wave. If shoppers' sign-ins are still backed up then, it goes on until they're answered, for **at most a minute** more. Connections that send nothing don't lengthen it |
| `--lapse-after 24h` | How long a shopper has to answer a question before their watch lapses. It must be above zero |

Then, in bash with the same two variables, Ann watches a coat and the shop restocks it:

    signature=$(printf ann | openssl dgst -sha256 -hmac "$SHOPPER_KEY" -r | cut -c1-64)
    exec 3<>/dev/tcp/127.0.0.1/7400 4<>/dev/tcp/127.0.0.1/7400
    printf 'SHOPPER ann %s\nWATCH coat M,L * 5000\n' "$signature" >&3
    printf 'SHOP change-this-shop-token\nSTOCK coat M red 3 4500\n' >&4
    head -3 <&3

She gets `OK`, `OK 1` and `NOTICE 1 coat M red 4500`.

The broker doesn't encrypt its connections, so put a TLS proxy between it and the Internet.

## The protocol
A request is one line of words, of up to 4,096 bytes. A name is 1 to 64 printable ASCII characters other than space, `,` and `*`, and is compared exactly. A price is a whole number, such as cents. An *item* is one size and color of a product.

| The shop sends | Meaning |
|-|-|
| `SHOP token` | Its first line |
| `STOCK product size color quantity price` | This is the item's stock and price now |
| `SOLD shopper product size color left` | The shopper bought the item, and this many are left |
| `STATUS product size color` | Replies like `OK stock=3 wave=15 per_sale=5.0`, with the notices in the current wave and the product's estimate |

The shop must send one item's `STOCK` and `SOLD` in order, and finish any repeat before its next report. **An old `SOLD … 0` wipes out a later restock,** since the broker can't tell it from a new sale. It also ends any watch for that item that the buyer has made since.

**A request on a closed connection never undoes a later one.** If it reached the broker before its connection closed, it's carried out before whatever the shop, or the same shopper, then sends on another connection, or else it's dropped. It's only dropped if its reply can't be delivered, so read each reply before you close, and repeat a request that got none. Open connections work side by side, in no fixed order. These are the limits:
- A line or a close that's still on the network, or in a proxy, hasn't reached the broker. So an old line that arrives late can still undo a newer one, and so can one whose close arrives late, or whose connection is behind more than a second's backlog of others to be accepted. To be safe from that, wait for the reply to one item's report before you send its next.
- A client that has only finished sending gets every reply, but to the broker it looks closed. Its other connections wait until it's been answered, or until it's dropped for reading nothing for a minute.
- If the newer connection has finished sending too, and the broker finds both closed at once, it has to guess. It takes the one that it read from first to be the older, and one that has only just signed in to be the newer.

| An app sends | Meaning |
|-|-|
| `SHOPPER name signature` | Its first line. The shop gives it the signature, which is the name's HMAC-SHA-256 in hex |
| `WATCH product sizes colors max_price` | Joins the line, and replies `OK ticket`. Sizes and colors are lists like `M,L`, or `*` for any. Sending the same terms again keeps the same ticket |
| `UNWATCH ticket` | Leaves the line |
| `LIST` | Replies `OK n`, and then n lines of `WATCH ticket product sizes colors max_price` |
| `PASS id` | "Not this time." The notice no longer stands, and the shopper keeps their place for the next restock. A repeat changes nothing |
| `UNPASS id` | Takes back a pass. The notice can stand again, with the same id, and can be passed again. For one that isn't passed, it changes nothing |
| `KEEP ticket` | "I still want this." It may be sent at any time |

**Don't send `UNWATCH` at checkout.** The shop's `SOLD` ends the watch, and a purchase doesn't count toward the estimate once the buyer's watch has ended or lapsed.

Between replies, an app is sent `NOTICE id product size color price`. A shopper is given one notice of an item for as long as it stays in stock, unless they buy it and watch again. The notice *stands* whenever a watch of theirs accepts the item at its current price, unless it's passed. Each connection is sent the standing notices that it hasn't had, so use the id to skip a repeat. One that has had a notice isn't sent it again after `UNPASS`, so keep it for your Undo button. A notice doesn't reserve anything.

**An app that never answers will lose its watches.**
- A new notice is a *turn* for the watch at whose place in line it was given, unless it comes less than a pause after that watch's last turn.
- The third unanswered turn opens a question, `CONFIRM ticket product`. While it's open, each of the shopper's connections is sent it once, between replies, and the watch gets notices as usual.
- `KEEP` answers for its watch. `PASS` and `UNPASS` answer for each of the shopper's watches that accepts the item's size and color, unless they change nothing. An answer closes any question, and forgets the turns. Connecting, `LIST` and repeating a `WATCH` aren't answers.
- The watch *lapses* once its question has been open for `--lapse-after`, and its shopper has been connected for the last whole pause without a break. Overlapping connections are no break, but a restart is. It ends as by `UNWATCH`, and the connections that are open then are sent `LAPSED ticket product`. Later ones aren't, so use `LIST` after reconnecting.
- A connection ends once its device stays unreachable, whether or not it's sent anything. **A break can go unnoticed for up to five minutes,** and meanwhile the shopper counts as connected, for waves and for lapses. A silent app stays connected, unless it has stopped reading and its socket is full. Behind a proxy, the broker can only see whether it reaches the proxy, so give that the same limit.

A reply is `OK …`, or `ERR` and one of these words. A write is on disk before its `OK`.

| Word | Meaning |
|-|-|
| `bad`, `missing`, `full` | A bad name or number, no such ticket or notice of this shopper's, or a quota or a lack of memory (NOTES.md). A notice is missing once its item has sold out, or the shopper has bought it. Once signed in, the connection stays open |
| `denied`, `unknown`, `long` | A wrong sign-in, no such command, or too long a line. The connection closes |
| `down` | The broker can't save now, and the write may or may not have happened. The connection closes, so reconnect and send it again |

## How a wave is sized
A wave holds the item's stock times the product's notices per sale, rounded up. That estimate starts at 5, and stays between 1 and 50. It's the notices of earlier waves divided by the purchases of those who were told, with recent waves counting most: a wave that ends fades the earlier ones by 1/400 for each notice that it gave, and by an eighth at most. A wave that sells out adds at most half of its notices, since it can't show how few would have been enough. If it has no counted sale, it changes nothing.

A notice that's passed while its wave is running leaves that wave's count, for `STATUS` and the estimate too. If that makes room, the next in line is told at once. A later pass changes no wave and no estimate.

Taking back a pass changes no wave or estimate either, and whoever was told in the shopper's place keeps their notice. Only a notice's first pass can make room, so passing it again makes none.

## What one account can cost the others
An account's pace isn't limited, so limit it in your proxy if you need to.
- With 100 watches of a product that has 1,000 variants in stock, one account can delay the shop's writes by most of a second by reconnecting. With the longest lists and 32 connections it's up to 5 seconds, or about 2 by watching anew, and it can do that again and again.
- By watching each product in turn, it can take one place in one wave of every item in each restock, and add that one notice to the estimate. Those notices take memory until their items sell out.
- `PASS` and `UNPASS` read through the shopper's own notices, which holds up other writes for about 5 ms if they have 100,000. When a pass is taken back, each of their connections reads through them too, as after a `WATCH` that makes a notice stand. With 32 connections that takes about half a second.
- From 110 to 400 accounts can use up the room for watches in 1 GB, and then nobody can add one. It's fewer if the broker allows more connections.
- The broker keeps 20 KB free for each connection that it allows. One takes more while it's working with many long watches, and 16 bytes for each stretch of its shopper's notices that it hasn't been sent because they don't stand. So with the data at its limit and nearly every slot taken, accounts that contrive those can still run it out of memory.
- Each request first lets the broker accept the connections that are waiting, so a flood of those can delay it by up to a second.

## What's proved
The proofs are about the functions that read and change the broker's data. They share these limits:
- They take the store library's word for how its tables work, and leave out calls that panic.
- They don't say that a change gets saved, or how soon. With the memory short, waves wait, and with the disk full, even a `SOLD` may fail.
- It's only tested that those functions are given the real time, and the items, prices, quantities, buyers, tickets and ids that were sent.

Here a shopper is *told* of an item, or *given* a notice, when the broker records it. Sending it comes afterward. They are *connected* until the broker records that their last connection has ended. They are *waiting* for an item if they are connected, have a watch that accepts it at its price, and haven't been told of it since it came into stock or they last bought it.

### Waves
- **Nobody is passed over.** Only those who are waiting are told, and when anyone is, so is everyone waiting with an earlier ticket. A watch joins at the back of its line and is never edited, which is also checked as each change is saved.
- **A shopper counts once.** While an item stays in stock, no wave tells or counts a shopper again, even if they end a watch or buy another variant. Buying that very item lets them queue again.
- **A wave stops at its size.** It counts exactly the shoppers that it tells, less those who pass while it runs. That count never grows past the stock times the estimate, rounded up. The estimate is the product's when the wave began, from 1 to 50.
- **The pause is kept.** Once a wave is full, nobody else is told of its item until the clock is a whole pause from its last notice. The exceptions are when a pass makes room, the stock rises, or it sells out and comes back. That `--pause` and `--warm-up` take effect is only tested.
- **Nobody is forgotten.** Whenever someone is waiting for an item, and no full wave's pause is running, the item or its product is on a list to be looked at. That the background task works through that list, with products taking turns, is only tested.
- **A wave is filled.** When an item is looked at, shoppers are told until its wave is full or nobody is waiting. A look may stop early only after 10,000 notices, and the item then stays on the list.

### Notices and purchases
- **Notices are true.** A notice is sent only if it stands: its item has stayed in stock, it isn't passed, and a watch of the shopper's accepts the size, color and current price. That this is checked just before the line is written is only tested. One that's already on the network can't be called back.
- **A connection misses no notice.** Whenever a notice comes to stand, its shopper's connections are signaled. Each one's search of a product finds just the standing notices that it hasn't had. That they act on the signal promptly, search each watched product, and take each new id for one that they haven't had, are only tested.
- **A purchase ends the watch.** It ends each of the buyer's watches that accepts the item, and no others. It never raises the stock.
- **Unwanted notices are cleared away.** Once an item has sold out, and a shopper has no watch for its size and color, a sweep is asked for, and a later watch can't revive their notice of it. Until both are so, it takes memory. A sweep removes just such notices, of those that it looks at. That it looks at them all, also after a restart, and removes old sold-out waves, is only tested.

### Passes and lapses
- **A pass frees one place at most.** A notice's first pass takes one from the count of the wave that gave it, if that's still running, and leaves its pause alone. It changes no other wave or notice. The notice stays passed until that's taken back, and a repeat changes nothing. Passing it again frees no place, and nor does passing a notice from before there were passes.
- **Taking back a pass costs nobody else.** The notice is no longer passed, and keeps its id. That's an answer for the same watches as a pass. It changes no other notice, and no watch, wave or estimate. Just the same people are waiting for each item, and nobody gains a turn. For a notice that isn't passed, it changes nothing.
- **Only a new notice is a turn.** A watch gains a turn just when a new notice is given at its own place, unless it has three or its last was within a pause. An answer forgets the turns of just the watches that it's for, and so does ending a watch. Sending `CONFIRM`, and that connecting or repeating a `WATCH` is no answer, are only tested.
- **No watch lapses early.** A lapse takes three unanswered turns, the whole time to answer since the third, and a shopper who is connected and has been for a whole pause. Otherwise only `UNWATCH` and a purchase end a watch. That `--lapse-after` takes effect, and that a connection's start and end are recorded even after disk trouble, are only tested.
- **No question is forgotten.** Each open question of a connected shopper's is on a list to be checked, and a check ends the watch if its time is up. That checks come on time, and sending `LAPSED`, are only tested.

### Who may do what
- **Watches are their owner's.** `WATCH` and `UNWATCH` act for the shopper who signed in, and `LIST` lists nobody else's watches. Someone else's ticket is refused just as one that doesn't exist. `WATCH` adds one watch, unless it's a repeat, a quota is reached or memory is short.
- **Answers are their owner's.** `PASS`, `UNPASS` and `KEEP` act for the shopper who signed in, and change nobody else's notices or turns. Someone else's id or ticket is refused just as one that doesn't exist. The shopper's own watch, or notice of the current restock, is always found.
- **Shoppers can't change each other's data.** `WATCH`, `UNWATCH`, `KEEP`, connecting and disconnecting change nobody else's watches, turns, notices or connections. By themselves they change no stock, wave or estimate. Connecting and disconnecting leave the shopper's own watches and notices alone too.
- **Only the shop reports stock.** A connection can send `STOCK` or `SOLD` only once its shop token was accepted.

Checking a shopper's signature, and that replies give away nothing more about others' watches, are only tested.

### The estimate
- **Only a buyer who was told counts.** A purchase that leaves stock counts toward the item's wave just if the buyer had been told of that item, and still has a watch for it. That a `SOLD … 0` is counted at all is only tested.
- **Each wave is learned from once.** That's when its item is looked at after the pause, or when `STOCK` sells it out, whichever comes first. So during the warm-up, a wave can count as sold out though its pause was over, which is a bug (REVIEWS.md). Earlier waves fade as described above. A sold-out wave adds at most half of its notices, and nothing without a sale.
- **A sale may follow its sellout.** Adding a sale to a wave just after it sold out gives the same estimate as one more sale before. That `SOLD` adds it for a whole pause, that whole runs of reports agree in either order, and the rest of the estimate's arithmetic, are only tested.

### For code that's added later
These are proved of every change to the data, so new code can't break them. The rest are proved of the functions that do the job today.
- That a wave sees every connected shopper's watches, who may be told and in what order, that nobody is forgotten, and that connections are signaled.
- No notice is replaced while its item stays in stock, and whatever leaves one unwanted asks for a sweep.
- A wave stops at its size, only a first pass lowers its count, and only a look at its item or a sellout ends it.
- Taking back a pass touches nobody else's notices or watches, and only a new notice adds a turn.

## What's only tested
Beside those named above, parsing, the wording of replies, that no wave goes out during a shutdown, the order of requests across connections, what works when memory is short, and recovery from crashes and a bad disk are only tested.
- src/model.tests is a plain model of the broker, with its own estimate. src/agreement.tests runs both on random events, which include lists of sizes and colors, passes and taking them back, answers, second connections and restarts. It compares their state, and what the real `main` sends on each connection.
- The estimate is tried against simulated buyers, and with a sellout at every place among its sales.
- test/crowd.py runs the built broker with 3,000 connected shoppers, checks that sales and sign-ins stay cheap, and has the whole crowd lapse at once.
- test/reconnects.py checks that a request on a closed connection never undoes a later one, however the two connections begin and end.
- test/restarts.py and slow/rush.py check that the first wave after a restart waits for sign-ins that are backed up.
- test/long_line.py checks that a product with a long or slow line doesn't hold up another's notices.
- slow/unreachable.py checks that a device that's cut off counts as gone within five minutes, and that a silent one doesn't.
- test/many_notices.py and slow/many_devices.py fill the memory with notices, and check that nobody is dropped, and that sales, `UNWATCH` and sign-ins work with nearly every slot taken.
- test/full_memory.py checks that waves and sign-ins go on after shoppers have added all the watches that they can, and that sales do after the shop has added all the items that it can. slow/ended_watches.py checks that selling out gives back the memory that ended watches' notices had filled.

The gate doesn't run the scripts in slow/. After `stet build`, run one as in `PROGRAM=$PWD/tmp/main PORT=7400 slow/rush.py`.

## The code
- **main, talk, arrivals, ordering, links, shop, shopper, presence, reply** and **protocol** start the server and handle connections. **dispatch** is the background task that sends waves, ends the watches that lapse and clears up after sellouts. **sent** is what a connection has been sent, and **memory** decides when the data may grow.
- **stock, watches, notices, sessions, line, waves, answers, questions** and **lapses** are the rules, as functions on the tables in **state**. Nothing in them waits.
- **wave_rules** and **question_rules** define the terms that the claims use. None of that runs.
- **catalog, wish** and **estimate** are the plain values that those use.
