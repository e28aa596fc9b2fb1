# Back In Stock Waves
This broker tells waiting shoppers when something is back in stock, without summoning three thousand people for three returned items. The shop reports its stock and its sales, and each shopper's app says which sizes, colors and price they would accept. When an item comes back, the broker tells a *wave* of those who have waited longest, just large enough to sell it. If any is left after a pause, it tells the next wave.

The shop and the apps talk to it in lines of text over TCP. It saves everything that matters to disk, so a restart costs nobody their place in line.

## What a shop needs to do
1. Choose a token with which the shop signs in, and a secret key with which it vouches for its shoppers.
2. Run the broker behind a TLS proxy, since it doesn't encrypt its connections.
3. Give each shopper's app its *signature*, which is the HMAC-SHA-256 of their name under that key, in hex.
4. Send `STOCK` whenever an item's stock or price changes, and `SOLD` for each purchase. An *item* is one size and color of a product.
5. Send each item's reports in order. Wait for the reply to one before you send its next, and repeat one that got no reply.

Read [Limits](#limits) before you rely on it.

## Try it
Run this in bash, from the top of the project. Ann watches a coat, the shop restocks it, and she buys one.

    stet build
    export SHOP_TOKENS=shop:change-this-shop-token SHOPPER_KEY=change-this-signing-key
    exec 5< <(exec tmp/main --listen 127.0.0.1:7400 --data "$(mktemp -d)" --warm-up 0s 2>/dev/null)
    broker=$!
    head -1 <&5

    exec 3<>/dev/tcp/127.0.0.1/7400 4<>/dev/tcp/127.0.0.1/7400
    signature=$(printf ann | openssl dgst -sha256 -hmac "$SHOPPER_KEY" -r | cut -c1-64)
    printf 'SHOPPER ann %s\nWATCH coat M,L * 5000\n' "$signature" >&3
    printf 'SHOP change-this-shop-token\nSTOCK coat M red 3 4500\n' >&4
    head -3 <&3

    printf 'SOLD ann coat M red 2\nSTATUS coat M red\n' >&4
    head -4 <&4 | tail -1
    kill $broker

After the build's own messages, it prints the broker's address, the three lines that Ann is sent, and the item's status:

    listening on 127.0.0.1:7400
    OK
    OK 1
    NOTICE 1 coat M red 4500
    OK stock=2 wave=1 per_sale=5.0

## Settings
To run it for real, set the first two variables and start `tmp/main --listen HOST:PORT`.

| Setting | Meaning |
|-|-|
| `SHOP_TOKENS` | These are the shop's tokens, as `name:token` pairs with commas between. The shop signs in with a token alone. |
| `SHOPPER_KEY` | The shop signs its shoppers' names with this secret, of at least 16 bytes. A signature doesn't expire, but changing the key withdraws them all. |
| `STET_MEMORY` | This is the most memory to use, such as `2G`. By default it's the container's or the machine's. It needs at least `64M`, which holds [very little](#memory). |
| `--listen HOST:PORT` | The shop and the apps connect here. |
| `--data DIR` | The broker keeps its data in this folder, which is `data` by default. |
| `--pause 10m` | A wave has this long to buy before the next is sent. It must be above zero. |
| `--warm-up 10s` | After a start, apps get this long to reconnect before the first wave. If shoppers' sign-ins are still backed up then, it goes on until they're answered, for at most a minute more. |
| `--lapse-after 24h` | A shopper has this long to answer a question before their watch lapses. It must be above zero. |

| Exit code | Meaning |
|-|-|
| 0 | It was asked to stop, as by SIGTERM. |
| 2 | A setting is missing or wrong, and standard error names it. |
| 3 | Another broker is using the data. |
| 4 | The data is damaged. |
| 1 | Something else failed, such as listening on the address. |

## The protocol
A request is one line of words, ending in LF or CR LF. Commands are in capitals, and names are compared exactly. A price is a whole number, such as cents.

A reply is `OK …`, or `ERR` and one of these words. A write is on disk before its `OK`.

| Word | Meaning | The connection |
|-|-|-|
| `bad` | A name or a number is malformed or out of range. | stays open, once signed in |
| `missing` | The shopper has no such watch or notice. A notice is missing once its item has sold out, or they have bought it. | stays open |
| `full` | A [quota](#quotas) has been reached, or [memory](#memory) is short. | stays open, once signed in |
| `denied` | The sign-in is wrong. | closes |
| `unknown` | There's no such command, or it has the wrong number of words. | closes |
| `long` | The line is too long. | closes |
| `down` | The broker can't save now, and the write may or may not have happened. Reconnect, and send it again. | closes |

If a request reached the broker before its connection closed, it's carried out before whatever the shop, or the same shopper, then sends on another connection, or else it's dropped. It's only dropped if its reply can't be delivered, so read each reply before you close. Open connections work side by side, in no fixed order, so the shop has to keep one item's reports in order across them.

### The shop
| The shop sends | Meaning |
|-|-|
| `SHOP token` | This is its first line. |
| `STOCK product size color quantity price` | This is the item's stock and price now. |
| `SOLD shopper product size color left` | The shopper bought the item, and this many are left. That ends each of their watches that accepts its size and color. It never raises the stock. |
| `STATUS product size color` | The reply is like `OK stock=3 wave=15 per_sale=5.0`, with the notices in the current wave and the product's estimate. |

### A shopper's app
| An app sends | Meaning |
|-|-|
| `SHOPPER name signature` | This is its first line. |
| `WATCH product sizes colors max_price` | The shopper joins the line, and the reply is `OK ticket`. Sizes and colors are lists like `M,L`, or `*` for any. Sending the same terms again keeps the same ticket. |
| `UNWATCH ticket` | The shopper leaves the line. Don't send it at checkout, since a purchase counts toward the estimate only while the buyer has a watch. |
| `LIST` | The reply is `OK n`, and then n lines of `WATCH ticket product sizes colors max_price`. |
| `PASS id` | This says "not this time". The notice no longer stands, and the shopper keeps their place for the next restock. A repeat changes nothing. |
| `UNPASS id` | This takes back a pass. The notice can stand again, with the same id, and can be passed again. For one that isn't passed, it changes nothing. |
| `KEEP ticket` | This says "I still want this". It may be sent at any time. |

Between replies, an app is sent `NOTICE id product size color price`. A notice doesn't reserve anything. A shopper is given one notice of an item for as long as it stays in stock, unless they buy it and watch again. The notice *stands* whenever a watch of theirs accepts the item at its current price, unless it's passed. Each connection is sent the standing notices that it hasn't had, so use the id to skip a repeat. One that has had a notice isn't sent it again after `UNPASS`, so keep it for your Undo button.

An app that never answers will lose its watches:
- A new notice is a *turn* for the watch at whose place in line it was given, unless it comes less than a pause after that watch's last turn.
- The third unanswered turn opens a question, `CONFIRM ticket product`. While it's open, each of the shopper's connections is sent it once, between replies, and the watch gets notices as usual.
- `KEEP` answers for its watch. `PASS` and `UNPASS` answer for each of the shopper's watches that accepts the item's size and color, unless they change nothing. An answer closes any question, and forgets the turns. Connecting, `LIST` and repeating a `WATCH` aren't answers.
- The watch *lapses* once its question has been open for `--lapse-after`, and its shopper has been connected for the last whole pause without a break. Overlapping connections are no break, but a restart is. It ends as by `UNWATCH`, and the connections that are open then are sent `LAPSED ticket product`. Later ones aren't, so use `LIST` after reconnecting.

## How a wave is sized
A wave holds the item's stock times the product's notices per sale, rounded up. That estimate starts at 5, and stays between 1 and 50. It's the notices of earlier waves divided by the purchases of those who were told, with recent waves counting most: a wave that ends fades the earlier ones by 1/400 for each notice that it gave, and by an eighth at most. A wave that sells out adds at most half of its notices, since it can't show how few would have been enough. If it has no counted sale, it changes nothing.

A notice that's passed while its wave is running leaves that wave's count, for `STATUS` and the estimate too. If that makes room, the next in line is told at once. A later pass changes no wave and no estimate.

Taking back a pass changes no wave or estimate either, and whoever was told in the shopper's place keeps their notice. Only a notice's first pass can make room, so passing it again makes none.

## Limits
### Quotas
- A line may have 4,096 bytes. A name is 1 to 64 printable ASCII characters other than space, `,` and `*`.
- A quantity is at most 10^9, and a price 10^12.
- A shopper may have 100 watches and 32 connections, and a watch may list 100 sizes and 100 colors.
- A product may have 1,000 items in stock. In all there may be a million watches and a million items in stock.

### Memory
All of the data is kept in memory, and the broker also sets aside 20 KB for each connection that it allows. It allows as many as fit in half of the memory, or in about three quarters of its file descriptors if that's fewer.

The data stops growing in three stages, so that sales, `UNWATCH`, sign-ins and `STOCK` for an item that's in stock go on working. Each stage begins at whichever share of the memory is reached first, or once the second share is in use.

| What happens | The data alone | With every connection's 20 KB | What that leaves the data in 64M |
|-|-|-|-|
| A new watch gets `ERR full`. | 50% | 64% | 14% |
| Waves wait. | 68% | 70% | 20% |
| `STOCK` for an item that isn't in stock gets `ERR full`. | 74% | 82% | 32% |

- **64M is only enough to try it out.** It allows 1,638 connections, and holds about 15,000 short watches, or about 60,000 notices with the longest names.
- A notice takes memory until its item has sold out and its shopper has no watch for it, so neither selling out nor ending the watch frees it alone, and nor does a restart.

### Reports and their order
- **An old `SOLD … 0` wipes out a later restock,** since the broker can't tell it from a new sale.
- Any `SOLD` that's repeated late also ends, without a word, any watch for that item that the buyer has made since.
- A line or a close that's still on the network, or in a proxy, hasn't reached the broker. So an old line that arrives late can still undo a newer one. So can one whose close arrives late, or whose connection is behind more than a second's backlog of others to be accepted.
- A client that has only finished sending gets every reply, but to the broker it looks closed. Its other connections wait until it's been answered, or until it's dropped for reading nothing for a minute.
- If the newer connection has finished sending too, and the broker finds both closed at once, it has to guess. It takes the one that it read from first to be the older, and one that has only just signed in to be the newer.

### Waves
- **There's one known bug:** if a wave's pause ends during the warm-up and its item then sells out, the wave counts as sold out, so the estimate stays too low and later waves are too small.
- Each return after a sellout starts from the front of the line, so stock that flickers between 1 and 0, as abandoned carts might cause, tells the same people every time.
- Shoppers who pass and then take it back keep their notices along with those who were told in their place, so a crowd can come to hold notices of one item.
- A notice that's already on the network can't be called back.

### Lapses
- A `PASS` that comes after its item has sold out gets `ERR missing` and isn't an answer, so an app should send `KEEP` then.
- A shopper who comes back after `--lapse-after` has just one pause to answer, and one whose app stays connected without reading, as a suspended one might, can lose a watch without seeing the question.
- A break in a device's network can go unnoticed for up to five minutes, and meanwhile the shopper counts as connected, for waves and for lapses. Behind a proxy, the broker can only see whether it reaches the proxy, so give that the same limit. An app that's merely silent stays connected, unless it has stopped reading and its socket is full.

### The machine
- While nothing can be written to the disk, `SOLD … 0` gets `ERR down`, and new connections are still sent the sold-out item's notices.
- Just after disk trouble, a wave can spend places on shoppers who left during it.
- Pauses and questions go by the machine's date, so a date that jumps can end watches early, send extra waves and raise the estimate.
- If the data folder is replaced while the broker runs, a write in the next few seconds can get `OK` and then be lost.

### Secrets
- A short shop token is accepted, and can be guessed quickly through a proxy on a local address, so choose a long random one.
- The broker starts with a shop token that has spaces, or a `SHOPPER_KEY` that begins with `hex:` or `base64:`, but then refuses that token, or signatures that are made as shown above.

### What shoppers can cost the others
An account's pace isn't limited, so limit it in your proxy if you need to.
- No connection is reserved for the shop, so shoppers can take them all, as 205 accounts can in 256M, and the shop's sign-in then gets `ERR full`.
- With 100 watches of a product that has 1,000 variants in stock, one account can delay the shop's writes by most of a second by reconnecting. With the longest lists and 32 connections it's up to 5 seconds, or about 2 by watching anew, and it can do that again and again.
- By watching each product in turn, it can take one place in one wave of every item in each restock, and add that one notice to the estimate. Those notices take memory until their items sell out.
- `PASS` and `UNPASS` read through the shopper's own notices, which holds up other writes for about 5 ms if they have 100,000. When a pass is taken back, each of their connections reads through them too, as after a `WATCH` that makes a notice stand. With 32 connections that takes about half a second.
- From 110 to 400 accounts can use up the room for watches in 1 GB, and then nobody can add one. It's fewer if the broker allows more connections.
- A connection takes more than its 20 KB while it's working with many long watches, and 16 bytes for each stretch of its shopper's notices that it hasn't been sent because they don't stand. So with the data at its limit and nearly every slot taken, accounts that contrive those can still run it out of memory.
- Each request first lets the broker accept the connections that are waiting, so a flood of those can delay it by up to a second.

## What's proved
The proofs are about the functions that read and change the broker's data. Three things are true of them all:
- They take the store library's word for how its tables work, and leave out calls that panic.
- They don't say that a change gets saved, or how soon. With the memory short, waves wait, and with the disk full, even a `SOLD` may fail.
- It's only tested that those functions are given the real time, and the items, prices, quantities, buyers, tickets and ids that were sent.

Here a shopper is *told* of an item, or *given* a notice, when the broker records it. Sending it comes afterward. They are *connected* until the broker records that their last connection has ended. They are *waiting* for an item if they are connected, have a watch that accepts it at its price, and haven't been told of it since it came into stock or they last bought it.

### Waves
- **Nobody is passed over.** Only those who are waiting are told, and when anyone is, so is everyone waiting with an earlier ticket. A watch joins at the back of its line and is never edited, which is also checked as each change is saved.
- **A shopper counts once.** While an item stays in stock, no wave tells or counts a shopper again, even if they end a watch or buy another variant. Buying that very item lets them queue again.
- **A wave stops at its size.** It counts exactly the shoppers that it tells, less those who pass while it runs. That count never grows past the stock times the estimate, rounded up. The estimate is the product's when the wave began, from 1 to 50.
- **The pause is kept.** Once a wave is full, nobody else is told of its item until the clock is a whole pause from its last notice. The exceptions are when a pass makes room, the stock rises, or it sells out and comes back. That `--pause` and `--warm-up` take effect is only tested.
- **Nobody is forgotten.** Whenever someone is waiting for an item, and no full wave's pause is running, the item or its product is on a list to be looked at. That the background task works through that list, with products taking turns, is only tested.
- **A wave is filled.** When an item is looked at, shoppers are told until its wave is full or nobody is waiting. A look may stop early only after 10,000 notices, and the item then stays on the list.

### Notices and purchases
- **Notices are true.** A notice is sent only if it stands: its item has stayed in stock, it isn't passed, and a watch of the shopper's accepts the size, color and current price. That this is checked just before the line is written is only tested.
- **A connection misses no notice.** Whenever a notice comes to stand, its shopper's connections are signaled. Each one's search of a product finds just the standing notices that it hasn't had. That they act on the signal promptly, search each watched product, and take each new id for one that they haven't had, are only tested.
- **A purchase ends the watch.** It ends each of the buyer's watches that accepts the item, and no others. It never raises the stock.
- **Unwanted notices are cleared away.** Once an item has sold out, and a shopper has no watch for its size and color, a sweep is asked for, and a later watch can't revive their notice of it. Until both are so, it takes memory. A sweep removes just such notices, of those that it looks at. That it looks at them all, also after a restart, and removes old sold-out waves, is only tested.

### Passes and lapses
- **A pass frees one place at most.** A notice's first pass takes one from the count of the wave that gave it, if that's still running, and leaves its pause alone. It changes no other wave or notice. The notice stays passed until that's taken back, and a repeat changes nothing. Passing it again frees no place, and nor does passing a notice from before there were passes.
- **Taking back a pass costs nobody else.** The notice is no longer passed, and keeps its id. That's an answer for the same watches as a pass. It changes no other notice, and no watch, wave or estimate. Just the same people are waiting for each item, and nobody gains a turn. For a notice that isn't passed, it changes nothing.
- **Only a new notice is a turn.** A watch gains a turn just when a new notice is given at its own place, unless it has three or its last was within a pause. An answer forgets the turns of just the watches that it's for, and so does ending a watch. Sending `CONFIRM`, and that connecting or repeating a `WATCH` is no answer, are only tested.
- **No watch lapses early.** A lapse takes three unanswered turns, the whole time to answer since the third, and a shopper who is connected and has been for a whole pause. Otherwise only `UNWATCH` and a purchase end a watch. That `--lapse-after` takes effect, and that a connection's start and end are recorded even after disk trouble, are only tested.
- **No question is forgotten.** Each open question of a connected shopper's is on a list to be checked, and a check ends the watch if its time is up. That checks come on time, and sending `LAPSED`, are only tested.

### Who may do what
- **Watches are their owner's.** `WATCH` and `UNWATCH` act for the shopper who signed in, and `LIST` lists nobody else's watches. Someone else's ticket is refused just as one that doesn't exist. `WATCH` adds one watch, unless it's a repeat, a quota is reached or memory is short.
- **Answers are their owner's.** `PASS`, `UNPASS` and `KEEP` act for the shopper who signed in, and change nobody else's notices or turns. Someone else's id or ticket is refused just as one that doesn't exist. The shopper's own watch, or notice of the current restock, is always found.
- **Shoppers can't change each other's data.** `WATCH`, `UNWATCH`, `KEEP`, connecting and disconnecting change nobody else's watches, turns, notices or connections. By themselves they change no stock, wave or estimate. Connecting and disconnecting leave the shopper's own watches and notices alone too.
- **Only the shop reports stock.** A connection can send `STOCK` or `SOLD` only once its shop token was accepted.

Checking a shopper's signature, and that replies give away nothing more about others' watches, are only tested.

### The estimate
- **Only a buyer who was told counts.** A purchase that leaves stock counts toward the item's wave just if the buyer had been told of that item, and still has a watch for it. That a `SOLD … 0` is counted at all is only tested.
- **Each wave is learned from once.** That's when its item is looked at after the pause, or when `STOCK` sells it out, whichever comes first. Earlier waves fade as "How a wave is sized" says. A sold-out wave adds at most half of its notices, and nothing without a sale.
- **A sale may follow its sellout.** Adding a sale to a wave just after it sold out gives the same estimate as one more sale before. That `SOLD` adds it for a whole pause, that whole runs of reports agree in either order, and the rest of the estimate's arithmetic, are only tested.

### For code that's added later
The rules below are proved of every change to the data, so new code can't break them. The others are proved of the functions that do the job today.
- A wave sees every connected shopper's watches, and tells only those who are waiting, in order. Nobody is forgotten, and connections are signaled.
- No notice is replaced while its item stays in stock, and whatever leaves one unwanted asks for a sweep.
- A wave stops at its size, only a first pass lowers its count, and only a look at its item or a sellout ends it.
- Taking back a pass touches nobody else's notices or watches, and only a new notice adds a turn.

## What's only tested
Besides what's named above, these are only tested: parsing, the wording of replies, the settings and exit codes, the order of requests across connections, that no wave goes out during a shutdown, what works when memory is short, and recovery from crashes and a bad disk. The quotas of a million are neither proved to be kept nor tested.

`stet prove --thorough` checks the proofs, and `stet test --thorough --scripts` runs the tests in src/ and test/.
- Most tests in src/ run the real `main` on a simulated network, disk and clock. src/agreement.tests compares the broker with the plain model in src/model.tests, on random events. The estimate is tried against simulated buyers.
- test/starting.py checks the settings, and opens data that an earlier build saved.
- test/crowd.py has 3,000 connected shoppers, checks that sales and sign-ins stay cheap, and has the whole crowd lapse at once.
- test/reconnects.py checks that a request on a closed connection never undoes a later one.
- test/restarts.py and slow/rush.py check that the first wave after a restart waits for sign-ins that are backed up.
- test/long_line.py checks that a product with a long or slow line doesn't hold up another's notices.
- test/full_memory.py, test/crowded_sale.py, test/many_notices.py and slow/least_memory.py fill the memory with watches, items or notices, and check that sales and sign-ins still work and that nobody is dropped. slow/ended_watches.py checks that the memory comes back.
- slow/unreachable.py checks that a device that's cut off counts as gone within five minutes, and that a silent one doesn't.

Run the scripts in slow/ by hand. After `stet build`, start one as in `PROGRAM=$PWD/tmp/main PORT=7400 slow/rush.py`.

## The code
NOTES.md has the rules that must always hold, and the finer ones that this page leaves out. These are the modules in src/:
- **main** starts the server. **talk** signs a connection in, **protocol** parses its lines, and **shop** or **shopper** carries them out. **requests** keeps each request in order, and replies to it.
- **arrivals** knows which sign-ins are backed up, and **presence** keeps the record of who is connected true. **news** sends a shopper's notices, questions and lapses, and **sent** remembers which notices a connection has had.
- **dispatch** is the background task. It ends the watches that lapse, sweeps up notices that are no longer needed, and sends waves by working through **review_queue**.
- **changes** saves a change and decides its size, and **memory** decides when the data may grow.
- **stock, watches, sessions, line, notices, strays, review_list, waves, answers, questions** and **lapses** are the rules, as functions on the tables in **state**. Nothing in them waits.
- **wave_rules, notice_rules, pass_rules** and **question_rules** define the terms that the claims use. None of that runs.
- **catalog, wish, estimate** and **rejection** are the plain values that the others use.
