# Reviews
Of the bugs below, only bug 3 is still open.

## 2027-01-08, at a1a26fa
I read the code and its claims, and ran the built broker on real sockets. These were all right:
- Short, long and borrowed signatures, a shopper who sends `STOCK`, and other people's ids and tickets.
- The limits of numbers and lines, odd names, a `STOCK` that's cut short, a notice during half a request, and extreme settings.
- Sixteen shoppers at once who watch, pass and take it back, through ten kills. Nothing that got `OK` was lost, and no id was used twice.
- A second broker on the same data, and data that's cut short or damaged, which are refused. Data behind a link opens.

### Bugs, worst first
**1. With memory full, `SOLD` fails, and notices go out for the sold-out item.**
- *Input.* Start with `STET_MEMORY=64M` and `--warm-up 0s`. Shoppers s1 to s1500 each send `WATCH coat * * 5000`, stay connected and read everything. The shop sends `STOCK coat M c0 3000 4500`, and so on to `c69`, waiting for the notices after every five. Then it sends `SOLD s1 coat M c1 0`, reconnecting and repeating that once a second.
- *Right answer.* `OK`, the watch ends, and nobody is sent `c1` again. SPEC.md says that no notice goes out for sold-out stock. NOTES.md lets full memory refuse new watches and delay waves and lapses, but not refuse sales or drop connections.
- *What it did.* At about `c65` it dropped over 500 of the shoppers' connections. All 60 tries of the `SOLD` then had their connection reset, with no reply. `STATUS` still showed `stock=3000`, and after each try a new connection of s100's got `NOTICE 1600 coat M c1 4500`. `STOCK … 0` did work, but README.md tells the shop to finish the repeat first, and the `SOLD` failed even after that. The same happened with 6,000 shoppers in 256M, and 12,000 in 512M.
- *Also with few connections.* In 64M, with 1,000 variants in stock, those shoppers connect two at a time, read their notices and leave. After some 1,300, the next one's sign-in gets `ERR down`, and so does `SOLD`. Often a repeat worked, but in one run all 60 failed, and the sold-out item's notice went out each time. In another, `UNWATCH` got `ERR down` too.

**2. One `WATCH` of a product with a long line holds up other products' notices, for up to minutes.**
- *Input.* Start with `STET_MEMORY=4G`. 999,750 shoppers each watch one of a coat's 1,000 variants, as in `WATCH coat z3 c17 5000`, and disconnect. Three of each variant come in, and the broker is left to settle. Ann watches a hat. Eve sends `WATCH coat * * 5000`, and 0.2 seconds later the shop stocks the hat.
- *Right answer.* Ann is told within a moment, as she is without Eve's request. That's all within the quotas, and only two shoppers are connected. README.md says that due items are looked at every 100 ms, and the longest delay that it lists from one account is 5 seconds.
- *What it did.* Ann was told after 92 seconds, and after 144 in a second run. The delivery itself held up her notice for 72. With 100,000 watchers, Eve's request cost her 8 seconds, or 0.4 if there were only 50 variants.

**3. A sellout during the warm-up loses what an ended wave should have taught the estimate.**
- *Input.* Start with `--pause 2s --warm-up 0s`. Fifteen shoppers watch, the shop sends `STOCK coat M red 3 4500`, and all are told. Restart at once with `--warm-up 10s`. Four seconds later, the shop sends `STOCK coat M red 0 4500`. After the warm-up, 60 shoppers watch and three come in again.
- *Right answer.* `wave=38 per_sale=12.5`, as it is without the restart. The wave ended with its stock unsold, and NOTES.md says that "a wave has ended once its pause is over, even if the next hasn't gone out yet, as during the warm-up".
- *What it did.* `wave=15 per_sale=5.0`, so 23 fewer were told. With `SOLD s1 coat M red 0` as the sellout, it gave `wave=13 per_sale=4.2` for `wave=25 per_sale=8.3`. Before the sellout, `STATUS` also still showed the ended wave.

### For the owner to decide
README.md or NOTES.md allows each of these, or it's the server library's way. I saw each, and it could hurt a user.
- **A late pass isn't an answer.** Ann sent `PASS` for each of three single returns, just after it sold out. Each got `ERR missing`, so she was asked, and without a `KEEP` her watch lapsed.
- **A shopper may have just one pause to answer, or never see the question.** One who came back after `--lapse-after` lost her watch a pause later. One whose app stayed connected without reading, as a suspended one might, lost hers unseen.
- **An old `SOLD … 0` does lasting harm.** Repeated after a restock of four, it set the stock to 0 and ended the buyer's new watch.
- **Stock that flickers tells the same people each time.** Ten rounds of 1 and 0 in two seconds, as abandoned carts might cause, sent the first five shoppers ten notices each, and the sixth none.
- **Passes that are taken back can leave a crowd with notices.** Sixty shoppers each passed and took it back. All 60 then had a standing notice of one coat, with `wave=0`. A second pass frees no place, which is the open question in NOTES.md.
- **Selling out doesn't free the notices of watches that go on.** In 64M, 1.3 million notices stayed after every item had sold out. A new `WATCH` still got `ERR full`, even after a restart.
- **Shoppers can use up the shop's connections.** In 256M, 205 accounts held all 6,553 from one local address, as they would behind a proxy. The shop's sign-in then got `ERR full`.

### What's called proved
In a scratch copy, `stet prove` still passed with all of these slips at once: halving `STOCK`'s price, swapping `SOLD`'s buyer and product, changing `WATCH`'s price and `UNPASS`'s id, checking lapses against a time 48 hours ahead, and counting no `SOLD … 0` toward the estimate. The committed code has none of them, but README.md's words covered some. I didn't try a full disk or a change of the machine's date.

## 2027-01-08, a second review, at 72ece93
The code is the same, so the three bugs above are still open. I read it again, and ran the built broker where that review hadn't. These were all right:
- Data saved by three earlier builds, including taking back an old pass, and 1.2 million old notices in 64M.
- Writes that fail as on a full disk, and syncs that fail, both injected with strace. Writes got `ERR down` and worked again afterward. Shoppers who signed in meanwhile were told in order.
- The date set back and forward, by 30 seconds up to 56 years, for the broker's process alone. It did what NOTES.md says.
- Up to 2,048 connections that ask for the longest `LIST` and never read it, and a shutdown with 14,000 connected.
- Tokens and names that look like parts of an HTTP request, and keys with spaces, commas or a newline.

### Bugs, worst first
**4. A request from a closed connection undoes a later one, and a notice goes out for sold-out stock.**
- *Input.* Start with `--warm-up 0s`. In one write, the shop sends `STOCK p1 M red 3 4500` and so on to `p20`, and then `STOCK coat M red 1 4500`. Its connection closes before any reply. It reconnects at once, repeats the coat's `STOCK` and gets `OK`, and then sends `SOLD bob coat M red 0` and gets `OK`. Ann then sends `WATCH coat * * 5000`.
- *Right answer.* `stock=0`, and Ann is sent nothing. SPEC.md says that no notice goes out for sold-out stock. The sale was the last report to be sent and to arrive, and the shop finished that item's repeat first, as README.md asks.
- *What it did.* In 10 runs of 10, the stock went back to 1, and Ann got `NOTICE 1 coat M red 4500`. It was still 1 after a restart. A `STOCK … 0` was undone in the same way. When the broker was stopped for 0.2 seconds while the shop wrote and reconnected, four lines were always enough. It didn't happen with a single line, or when the shop repeated all 21 first.
- *Also for shoppers.* Ann sent `PASS 1` to `PASS 20` in one write, and reconnected. `PASS 20` and then `UNPASS 20` each got `OK`, but the notice ended up passed in 10 runs of 10.

**5. After a restart, shoppers who reconnect at once are passed over for later ones.**
- *Input.* Shoppers s1 to s7000 send `WATCH coat * * 5000`, in that order. Restart with the default settings, and have the shop send `STOCK coat M red 3 4500`. In a random order, all 7,000 connect and send their sign-in within the first second, and stay connected.
- *Right answer.* s1 to s15 are told. SPEC.md says that a connected shopper is never passed over for a later one, and NOTES.md's rule 6 that a restart costs nobody their place. README.md gives apps 10 seconds to reconnect, and these took less than one.
- *What it did.* The wave went out at 10 seconds. It skipped s1, s4, s6, s9, s11 and s13, and told others as far back as s32. s1 had sent its sign-in at 0.8 seconds, and got `OK` at 14.7. With 14,000 who reconnected from last to first in 0.3 seconds, none of the first 15 was told, and s335 was. With 3,000 the wave was right, but the last `OK` came at 9.4 seconds. The broker used under 3 seconds of CPU in each of these runs, and the system's accept queue never overflowed.

**6. A watch lapses while its shopper has no network.**
- *Input.* Use the default pause. Cy watches a coat and a hat, and the coat's question has been open for longer than `--lapse-after`. She connects, gets `CONFIRM`, and loses her network within a second. Twenty seconds later, the shop stocks the hat. To cut her off, I gave her socket a filter that drops every packet (`SO_ATTACH_FILTER`), so unlike the suspended app above, it acknowledged nothing.
- *Right answer.* She still has both watches when she's back. NOTES.md's rule 9 says "never while I'm away", and README.md asks for a whole pause connected without a break. She was there for under a second of those ten minutes.
- *What it did.* After 11 minutes, `LIST` had only the hat. Ann, who was cut off as she signed in and never received the `OK` or the question, lost her watch too. Bob did as Cy did but watched no hat. He was disconnected after about three minutes, and kept his.

### For the owner to decide
README.md or NOTES.md allows each of these, or it's the server library's way. I saw each, and it could hurt a user.
- **After disk trouble, a wave goes to shoppers who have left.** Five of ten disconnected while syncs were failing, three seconds before they worked again. In all eight runs, some of the five places went to them. In three, no connected shopper was told.
- **While nothing can be written, a sold-out item's notice is still sent.** `SOLD … 0` got `ERR down`, but sign-ins worked, and each new connection of a shopper who had been told got the notice.
- **A wrong date can end watches, and send extra waves.** A question that was opened while the date was 56 years behind lapsed as soon as that was put right, about a second later. Setting the date back an hour and then right again told 25 shoppers of one coat in two seconds, and took the estimate from 5.0 to 17.3.
- **Any repeated `SOLD` ends the buyer's new watch.** Ann bought, watched again, and lost that watch without a word when `SOLD ann coat M red 2` was repeated. README.md warns of this only for `SOLD … 0`.
- **A data folder that's replaced while in use can lose a write.** After it was moved aside and a copy put in its place, the next `WATCH` got `OK`, and was gone after a restart. One sent three seconds later got `ERR down`.
- **A short shop token is accepted, and can be guessed.** From a local address, as behind a proxy, 4,712 tries found one in 0.2 seconds. README.md gives a least length only for `SHOPPER_KEY`.
- **Some secrets start the broker but let nobody in.** A `SHOPPER_KEY` that begins with `hex:` or `base64:` got `ERR denied` for signatures made as README.md shows. A shop token with spaces got `ERR unknown`.

I didn't try a disk that's really full, where the store's reserve might let a `SOLD` through, or a real TLS proxy.
