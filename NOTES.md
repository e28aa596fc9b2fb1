# Notes

## Rules that must always hold
1. While I'm connected, nobody who asked after me is given a new notice of an item before I've had mine. A dropped connection or a restart costs me neither my place in line nor a notice that still stands, and if I reconnect promptly after a restart, nobody behind me is told first.
2. I'm sent a notice only while the item is in stock, and a watch of mine accepts its size, its color and its current price.
3. Once I buy any variant that my watch accepts, that watch is over for all of them.
4. A few items never summon a crowd: however shoppers pass, a wave's count is no larger than the stock times the notices that one sale takes, and the next doesn't start until the pause is over. If stock is left then, a whole wave of the next people in line are told, or all of them if there are fewer.
5. Only the shop can publish stock and purchases. Only I can see or change my watches, answer for them and my notices, or take back my pass.
6. Whatever I do with my watches, I count once toward an item's waves and estimate, until it sells out or I buy it.
7. Unless I end it or buy, I lose a watch only after three unanswered turns and a question that stayed open for its whole time, and never while I'm away, once that has had five minutes to be noticed.
8. My pass frees one place at most, and only in the wave that told me, however often I take it back and pass again. Taking it back costs nobody else a notice or their place in line.
9. A request that reached the broker before my connection closed never takes effect after one that I send later. So once the shop's report of a sellout gets `OK`, no such request brings the item back.
10. However many notices there are, `SOLD`, `UNWATCH`, `STOCK` for an item that's in stock and sign-ins within the quotas work, and an app that keeps reading stays connected.
11. With few shoppers connected, however long one product's line is, another's notice goes out within two seconds.

## Other rules
- Each variant has its own waves, so a shopper who accepts red and blue is told about both.
- Tickets and notice ids count up across all shoppers, so their gaps may show how busy the broker is.
- A `WATCH` with different terms makes another watch at the back of the line, and the first keeps its place. A shopper with several matching watches is told once, at the oldest one's turn.
- A notice that stands again keeps its id. It takes no room in a wave, doesn't lengthen the pause and adds nothing to the estimate.
- A shopper who buys one variant and watches again gets no new notices of the others. The old ones just stand again.
- A notice can be passed, and a pass taken back, while no watch accepts the item, as when its price has risen or its watch has ended.
- A wave has ended once its pause is over, even if the next hasn't gone out yet, as during the warm-up. A pass then makes no room.
- Buying after passing adds the sale. Neither that nor taking the pass back puts the notice back in its wave's count, even if nobody was told in its place.
- The first new notice after an answer is a turn, however soon it comes.
- A question's time runs while its shopper is away, and while the broker is down. Watches lapse during the warm-up too, but not during a shutdown.
- A wave that isn't full stays open for whoever connects or starts watching. More stock widens it at once, but its notices so far all count against the new stock. So if a wave was sent for ten, and nine sell and are replaced, the next shoppers wait out the pause. Its pause counts from its last notice.
- Setting the machine's date forward shortens a pause, a question's time and a shopper's time connected. Setting it back to a whole pause before a wave's last notice, or a watch's last turn, ends that pause, but it only delays a lapse.
- A purchase counts toward the estimate if the buyer was told about that variant, even in an earlier restock, and has a watch that accepts its size and color.
- A counted sale that's reported less than one pause after the sellout, and before the item is back, is part of the wave that sold out, also across a restart. If nothing else happened to the product in between, the estimate is what `SOLD` first would give. Otherwise its share is added when it's reported. Repeating `STOCK … 0` doesn't extend that time.
- A counted sale that belongs to no wave adds one sale to the estimate, and no notices.
- An item that sells out and comes back starts a new wave at once, without waiting out the pause.
- A shopper who disconnects after being given a notice still counts toward that wave.
- Only a shopper's valid sign-in lengthens the warm-up, but it may be one that arrives during the extra time. No later wave waits for sign-ins.
- No wave goes out during a shutdown. One that falls due then is sent after the next start's warm-up.
