# Back In Stock Waves
A broker that tells waiting shoppers about restocks in waves sized to the stock, so three returned items don't summon three thousand people. Shoppers' apps and the shop talk to it in lines of text over TCP. Watches, stock, notices, passes and unanswered turns are saved to disk.

## Running it
    stet build
    export SHOP_TOKENS=shop:change-this-shop-token SHOPPER_KEY=change-this-signing-key
    tmp/main --listen 127.0.0.1:7400 --warm-up 0s

| Setting | Meaning |
|-|-|
| `SHOP_TOKENS` | The shop's tokens, as `name:token` pairs with commas between |
| `SHOPPER_KEY` | A secret of at least 16 bytes, with which the shop signs its shoppers' names |
| `STET_MEMORY` | The most memory to use, such as `2G`. By default it's the container's or the machine's |
| `--listen HOST:PORT` | Where to listen |
| `--data DIR` | The folder for its data (`data`) |
| `--pause 10m` | How long a wave has to buy before the next is sent |
| `--warm-up 10s` | How long apps get to reconnect after a start, before the first wave |
| `--lapse-after 24h` | How long a shopper has to answer a question before their watch lapses. It must be above zero |

Then, in bash with the same two variables, Ann watches a coat and the shop restocks it:

    signature=$(printf ann | openssl dgst -sha256 -hmac "$SHOPPER_KEY" -r | cut -c1-64)
    exec 3<>/dev/tcp/127.0.0.1/7400 4<>/dev/tcp/127.0.0.1/7400
    printf 'SHOPPER ann %s\nWATCH coat M,L * 5000\n' "$signature" >&3
    printf 'SHOP change-this-shop-token\nSTOCK coat M red 3 4500\n' >&4
    head -3 <&3

She gets `OK`, `OK 1` and `NOTICE 1 coat M red 4500`.

The broker doesn't encrypt its connections, so put a TLS proxy between it and the Internet.

## The protocol
A request is one line of words, of up to 4,096 bytes. A name is 1 to 64 printable ASCII characters other than space, `,` and `*`, and is compared exactly. A price is a whole number, such as cents. An *item* is one size and color of a product.

| The shop sends | Meaning |
|-|-|
| `SHOP token` | Its first line |
| `STOCK product size color quantity price` | This is the item's stock and price now |
| `SOLD shopper product size color left` | The shopper bought the item, and this many are left |
| `STATUS product size color` | Replies like `OK stock=3 wave=15 per_sale=5.0`, with the notices in the current wave and the product's estimate |

The shop must send one item's `STOCK` and `SOLD` in order, and finish any repeat before its next report. **An old `SOLD … 0` wipes out a later restock,** since the broker can't tell it from a new sale. It also ends any watch for that item that the buyer has made since.

| An app sends | Meaning |
|-|-|
| `SHOPPER name signature` | Its first line. The shop gives it the signature, which is the name's HMAC-SHA-256 in hex |
| `WATCH product sizes colors max_price` | Joins the line, and replies `OK ticket`. Sizes and colors are lists like `M,L`, or `*` for any. Sending the same terms again keeps the same ticket |
| `UNWATCH ticket` | Leaves the line |
| `LIST` | Replies `OK n`, and then n lines of `WATCH ticket product sizes colors max_price` |
| `PASS id` | "Not this time." The notice no longer stands, and the shopper keeps their place for the next restock. A repeat changes nothing |
| `UNPASS id` | Takes back a pass. The notice can stand again, with the same id, and can be passed again. For one that isn't passed, it changes nothing |
| `KEEP ticket` | "I still want this." It may be sent at any time |

**Don't send `UNWATCH` at checkout.** The shop's `SOLD` ends the watch, and a purchase doesn't count toward the estimate once the buyer's watch has ended or lapsed.

Between replies, an app is sent `NOTICE id product size color price`. A shopper is given one notice of an item for as long as it stays in stock, unless they buy it and watch again. The notice *stands* whenever a watch of theirs accepts the item at its current price, unless it's passed. Each connection is sent the standing notices that it hasn't had, so use the id to skip a repeat. One that has had a notice isn't sent it again after `UNPASS`, so keep it for your Undo button. A notice doesn't reserve anything.

**An app that never answers will lose its watches.**
- A new notice is a *turn* for the watch at whose place in line it was given, unless it comes less than a pause after that watch's last turn.
- The third unanswered turn opens a question, `CONFIRM ticket product`. While it's open, each of the shopper's connections is sent it once, between replies, and the watch gets notices as usual.
- `KEEP` answers for its watch. `PASS` and `UNPASS` answer for each of the shopper's watches that accepts the item's size and color, unless they change nothing. An answer closes any question, and forgets the turns. Connecting, `LIST` and repeating a `WATCH` aren't answers.
- The watch *lapses* once its question has been open for `--lapse-after`, and its shopper has been connected for the last whole pause without a break. Overlapping connections are no break, but a restart is. It ends as by `UNWATCH`, and the connections that are open then are sent `LAPSED ticket product`. Later ones aren't, so use `LIST` after reconnecting.

A reply is `OK …`, or `ERR` and one of these words. A write is on disk before its `OK`.

| Word | Meaning |
|-|-|
| `bad`, `missing`, `full` | A bad name or number, no such ticket or notice of this shopper's, or a quota (NOTES.md). A notice is missing once its item has sold out, or the shopper has bought it. Once signed in, the connection stays open |
| `denied`, `unknown`, `long` | A wrong sign-in, no such command, or too long a line. The connection closes |
| `down` | The broker can't save now, and the write may or may not have happened. The connection closes, so reconnect and send it again |

## How a wave is sized
A wave holds the item's stock times the product's notices per sale, rounded up. That estimate starts at 5, and stays between 1 and 50. It's the notices of earlier waves divided by the purchases of those who were told, with recent waves counting most: a wave that ends fades the earlier ones by 1/400 for each notice that it gave, and by an eighth at most. A wave that sells out adds at most half of its notices, since it can't show how few would have been enough. If it has no counted sale, it changes nothing.

A notice that's passed while its wave is running leaves that wave's count, for `STATUS` and the estimate too. If that makes room, the next in line is told at once. A later pass changes no wave and no estimate.

Taking back a pass changes no wave or estimate either, and whoever was told in the shopper's place keeps their notice. Only a notice's first pass can make room, so passing it again makes none.

## What one account can cost the others
An account's pace isn't limited, so limit it in your proxy if you need to.
- With 100 watches of a product that has 1,000 variants in stock, one account can delay the shop's writes by most of a second by reconnecting. With the longest lists and 32 connections it's up to 5 seconds, or about 2 by watching anew, and it can do that again and again.
- By watching each product in turn, it can take one place in one wave of every item in each restock, and add that one notice to the estimate. Those notices take memory until their items sell out.
- `PASS` and `UNPASS` read through the shopper's own notices, which holds up other writes for about 5 ms if they have 100,000. When a pass is taken back, each of their connections reads through them too, as after a `WATCH` that makes a notice stand. With 32 connections that takes about half a second.
- Some 400 accounts can use up the room for watches in 1 GB, and then nobody can add one.

## What's proved
The proofs take the store library's word for how its tables work, and are about calls that don't panic. They don't say that a change gets saved, and waves and lapses may wait while the disk or the memory is full. Here a shopper is *connected* until the broker records that their last connection has ended. They are *waiting* for an item if they are connected, have a watch that accepts it at its price, and haven't been given a notice of it since it came into stock or they last bought it.

- **Nobody is passed over.** Only those who are waiting are given a notice, and when anyone is, so is everyone waiting with an earlier ticket. A watch joins at the back of its line and is never edited, which is also checked as each change is saved.
- **A shopper counts once.** While an item stays in stock, a shopper's notice of it keeps its id, so they aren't waiting and no wave counts them again. Ending a watch or buying another variant doesn't remove it. Buying that item does, along with their places in its line.
- **Notices don't pile up.** Every notice is for a watch that accepts its size and color, or is of the item's current restock, or is marked to be removed. That's proved from empty data onward. That the background task removes those, and the waves that sold out a pause ago, is only tested.
- **A wave stops at its size.** It counts exactly the shoppers that it tells, less those who pass while it runs. However they pass, it never grows past the stock times its estimate, rounded up. That estimate is the product's when the wave began, from 1 to 50.
- **The pause is kept.** Once a wave is full, nobody else is told about its item until the clock is a whole pause from its last notice, unless a pass makes room, or the stock rises, or it sells out and comes back. That `--pause` and `--warm-up` take effect is only tested.
- **A wave is filled.** When an item is looked at, shoppers are told until its wave is full or nobody is waiting. A look may stop early only after 10,000 notices, and the item then stays due.
- **Nobody is forgotten.** Whenever someone is waiting for an item, and no full wave's pause is running, the item is on the list of those that are due. That the background task works through that list every 100 ms is only tested.
- **Notices are true.** A notice stands exactly when its item has stayed in stock since it was given, it isn't passed, and a watch of its shopper's accepts the item's size, color and current price. A connection's list to send has just the standing notices whose ids it hasn't had. A notice's line is made only if it stands, and always if it stands for a watch that the shopper had when that list was made. Whenever a notice comes to stand for a watch, its shopper's connections are signaled. That they act on the signal, that each id is new, and that the line is written promptly and made just before, are only tested. One that's already on the network can't be called back.
- **A purchase ends the watch.** It ends each of the buyer's watches that accepts the item, and no others. It never raises the stock.
- **A pass frees one place at most.** A notice's first pass takes one from the count of the wave that gave it, if that's still running, and leaves its pause alone. It changes no other wave or notice. A notice from before there were passes frees nothing. The notice stays passed until that's taken back, and a repeat changes nothing. However often it's taken back and passed again, it frees no other place.
- **Taking back a pass costs nobody else.** The notice is no longer passed, and keeps its id. That's an answer for the same watches. It changes no other notice, and no watch, wave or estimate. Just the same people are waiting for each item, and nobody gains a turn. For a notice that isn't passed, it changes nothing.
- **Turns are counted as described.** A watch gains a turn just when a new notice is given at its own place, unless it has three or its last was within a pause. An answer forgets the turns of just the watches that it's for, and so does ending a watch. Sending `CONFIRM` is only tested.
- **No watch lapses early.** A lapse takes three unanswered turns, the whole of `--lapse-after` since the third, and a shopper who is connected and has been for a whole pause, all by the machine's date. Besides that, only `UNWATCH` and a purchase reach the code that ends watches. Each open question of a connected shopper's is on a list to be checked, and a check ends the watch if its time is up. That checks come on time, that a connection's end is recorded before one even after disk trouble, and sending `LAPSED`, are only tested.
- **Answers are their owner's.** `PASS`, `UNPASS` and `KEEP` act for the shopper who signed in, and change nobody else's notices or turns. Someone else's id or ticket is refused just as one that doesn't exist, and the shopper's own watch, or notice of the current restock, never is.
- **Shoppers don't disturb each other.** `WATCH`, `UNWATCH`, `KEEP` and a connection that opens or closes change nobody else's watches, turns, notices or connections, and no stock, wave or estimate. Connecting and disconnecting leave the shopper's own watches and notices alone too. That a connection's start and end are both recorded is only tested.
- **Watches are their owner's.** `WATCH` saves the terms that it's given, unless a quota is reached or memory is short, and adds nothing for a repeat. It and `UNWATCH` act for the shopper who signed in, and `LIST` lists nobody else's watches. Someone else's ticket is refused just as one that doesn't exist. Only a connection whose shop token was accepted can send `STOCK` or `SOLD`. Checking a shopper's signature, and that replies give away nothing more about others' watches, are only tested.
- **What the estimate learns from.** A purchase that leaves stock counts toward the item's wave just if the buyer had been told about that item, and the notice was for a watch that they still had. When a pause ends, or `STOCK` sells an item out, the wave's counts go to the product's history, and fade the earlier ones as described above. A sold-out wave adds at most half of its notices, and nothing without a sale. While that wave is kept, a counted sale less than a pause after the sellout joins it, and a later one counts by itself. It isn't kept once the item is back. Adding a sale to it just after the sellout gives exactly the history that one more sale before would have. That the wave is kept for the whole pause, that whole runs of reports agree in either order, and the rest of the estimate's arithmetic, are only tested.

Some of these are proved for every change to the data, including any that's added later: who may be told and in what order, that no notice is replaced while its item stays in stock, that notices don't pile up, a wave's limit, that nothing but a look at an item or a sellout ends its wave, that only a first pass lowers its count, that taking one back touches nobody else's notices or watches, that only a new notice adds a turn, that nobody is forgotten, and that connections are signaled. The rest are proved of the functions that do the job today.

## What's only tested
Beside those named above, parsing, the wording of replies, that no wave goes out during a shutdown, that answers work when memory is short, and recovery from crashes and a bad disk are only tested.
- src/model.tests is a plain model of the broker, with its own estimate. src/agreement.tests runs both on random events, which include lists of sizes and colors, passes and taking them back, answers, second connections and restarts. It compares their state, and what the real `main` sends on each connection.
- The estimate is tried against simulated buyers, and with a sellout at every place among its sales.
- test/crowd.py runs the built broker with 3,000 connected shoppers, checks that sales and sign-ins stay cheap, and has the whole crowd lapse at once.
- test/full_memory.py checks that waves and sign-ins go on after shoppers have added all the watches that they can, and that selling out gives back the memory that ended watches' notices had filled.

## The code
- **main, talk, shop, shopper, presence, reply** and **protocol** start the server and handle connections. **dispatch** is the background task that sends waves, ends the watches that lapse and clears up after sellouts.
- **stock, watches, notices, sessions, line, waves, answers, questions** and **lapses** are the rules, as functions on the tables in **state**. Nothing in them waits.
- **wave_rules** and **question_rules** define the terms that the claims use. None of that runs.
- **catalog, wish** and **estimate** are the plain values that those use.
