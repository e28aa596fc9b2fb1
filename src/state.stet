// The broker's data, and the rules that every change to it has to follow.
import server/saved_state
import server/store
import ./catalog { Item, Name, Price, Quantity }
import ./estimate { History, PerSale }
import ./notice_rules { counts_news, is_newcomer, keeps_notice, sweeps_strays, tells_nobody }
import ./pass_rules { frees_only_passes, takes_back }
import ./question_rules { counts_only_turns, keeps_turns, times_visits, tracks_questions }
import ./sessions { lists_present }
import ./wave_rules { forgets_nobody, is_review }
import ./wish { Wish }

// An item that's in stock. `restock` is new each time that it comes back after selling out.
pub data Offer { quantity: Quantity, price: Price, restock: Int } where quantity > 0

// Tickets are given out in order, so a product's watches sort from the longest-waiting.
pub type Ticket = Int
pub type Place = (Name, Ticket)
pub data Watch { shopper: Name, wish: Wish }

pub data WatchIndexes { shopper: store.Index<Name> }

pub WatchIndexes is store.Indexes<Place, Watch> {
  fn add_keys(edit self, _place: Place, watch: Watch) { @shopper.add(watch.shopper) }
}

// A watch's unanswered turns, and when the last was counted. Counting stops at the third, so that's
// also when its question opened.
pub data Turns { count: Int, last_at: Moment } where 1 <= count <= 3

// A shopper's latest notice of an item. It's saved so that it can be sent again, and so that they
// get no other in the same restock. `ticket` is the watch whose turn it was, which may have ended.
// In data from older builds, it can be another of theirs, or none.
pub data Notice {
  id: Int,
  restock: Int,
  ticket: Ticket?,
  is_passed: Bool = false,     // from their PASS until their UNPASS
  was_unpassed: Bool = false,  // from their first UNPASS on, so that no later pass frees a place
}

// The shopper and then the item, since a table's key can't have a tuple inside it.
pub type NoticeKey = (Name, Name, Name, Name)

pub fn notice_key(shopper: Name, item: Item) -> NoticeKey { (shopper, item.0, item.1, item.2) }

pub fn item_of(key: NoticeKey) -> Item { (key.1, key.2, key.3) }

// An item's current wave, from its first notice until the pause after its last one is over.
// `per_sale` is the estimate when it began, and `sales` are those to shoppers who had been told.
pub data Wave {
  per_sale: PerSale,
  notices: Size = 0,  // less those that were passed while it ran
  sales: Size = 0,
  last_notice_at: Moment,

  // The item's notices from this id on are this wave's. One that was saved before there were passes
  // has none until its next notice.
  first_id: Int? = none,
}

pub data WaveIndexes { last_notice_at: store.Index<Moment> }

pub WaveIndexes is store.Indexes<Item, Wave> {
  fn add_keys(edit self, _item: Item, wave: Wave) { @last_notice_at.add(wave.last_notice_at) }
}

// A wave that has sold out. It's kept for one pause, or until its item is back, since the shop may
// name the buyers later.
pub data Sellout { wave: Wave, at: Moment }

pub data SelloutIndexes { at: store.Index<Moment> }

pub SelloutIndexes is store.Indexes<Item, Sellout> {
  fn add_keys(edit self, _item: Item, sellout: Sellout) { @at.add(sellout.at) }
}

pub data CheckIndexes { at: store.Index<Moment> }

pub CheckIndexes is store.Indexes<Place, Moment> {
  fn add_keys(edit self, _place: Place, at: Moment) { @at.add(at) }
}

pub type SessionId = u64

// Each series counts up from 1, and never gives a number twice. Whatever ends a watch or a restock
// takes an `ending`, which is how it asks for a sweep.
pub type Series = restock | ticket | notice | ending

pub type State {
  // An item that's sold out has no row.
  pub offers: store.Table<Item, Offer> = store.Table(),

  pub watches: store.Table<Place, Watch, store.InMemory, WatchIndexes> = store.Table(),
  pub notices: store.Table<NoticeKey, Notice> = store.Table(),
  pub waves: store.Table<Item, Wave, store.InMemory, WaveIndexes> = store.Table(),
  pub sellouts: store.Table<Item, Sellout, store.InMemory, SelloutIndexes> = store.Table(),
  pub histories: store.Table<Name, History> = store.Table(),
  last_numbers: store.Table<Text, Int> = store.Table(),

  // A watch has a row here from its first turn until it's answered for, or ends.
  pub unanswered: store.Table<Place, Turns> = store.Table(),

  // The connected shoppers. They're in the store so that a wave sees exactly who is there.
  pub sessions: store.Table<Name, List<SessionId>, store.Unsaved> = store.Table(),

  // Since when each of them has had a connection, without a break.
  pub connected_since: store.Table<Name, Moment, store.Unsaved> = store.Table(),

  // The places of their watches, so that those of the shoppers who are away cost a wave no time.
  pub present: store.Table<Place, (), store.Unsaved> = store.Table(),

  // When to see whether a watch has lapsed. Each open question of a connected shopper's has a row,
  // so those of the shoppers who are away cost no time.
  pub to_check: store.Table<Place, Moment, store.Unsaved, CheckIndexes> = store.Table(),

  // The watches that have lapsed, for each connection that has yet to be told so.
  pub lapsed: store.Table<(Name, SessionId), List<Place>, store.Unsaved> = store.Table(),

  // How often there has been something to send to each connected shopper. It's all that their
  // connections watch, so other changes don't wake them.
  pub news: store.Table<Name, Int, store.Unsaved> = store.Table(),

  // The items that someone may be due a notice of. A restart loses nothing, since shoppers ask
  // again as they reconnect.
  pub to_review: store.Table<Item, (), store.Unsaved> = store.Table(),

  // The products whose items are all to be added to those. That keeps a sign-in small.
  pub to_expand: store.Table<Name, (), store.Unsaved> = store.Table(),
}

pub State is store.Tables { removed = ["to_sweep"] }

pub const database = saved_state.Database<State>.new()

pub fn State.new() -> State { State {} }

pub spec fn State.last_number(self, series: Series) -> Int { @last_numbers.row(series.name) else 0 }

// Whether the next number of each series will be higher than any that's in use.
pub spec fn State.has_fresh_numbers(self) -> Bool {
  tickets = every place: Place {
    @watches.row(place) is none or place.1 <= @last_number(:ticket)
  }

  offers = every item: Item {
    if @offers.row(item) is some(offer) { offer.restock <= @last_number(:restock) }
  }

  notices = every key: NoticeKey {
    if @notices.row(key) is some(notice) {
      notice.restock <= @last_number(:restock)
        and notice.id <= @last_number(:notice)
        and if notice.ticket is some(ticket) { ticket <= @last_number(:ticket) }
    }
  }

  waves = every item: Item {
    if @waves.row(item)?.first_id is some(id) { id <= @last_number(:notice) }
  }

  tickets and offers and notices and waves
}

pub proof fn has_fresh_numbers_at_first() { claim State {}.has_fresh_numbers() }

pub fn State.next_number(edit self, series: Series) -> Int {
  claim result == (old self).last_number(series) + 1
  claim every each: Series {
    @last_number(each) == if each == series { result } else { (old self).last_number(each) }
  }

  number = @peek_number(series)
  @last_numbers.put(series.name, number)
  number
}

// Returns what `next_number` will.
pub fn State.peek_number(self, series: Series) -> Int {
  (@last_numbers.get(series.name) else 0) + 1
}

pub fn State.history(self, product: Name) -> History { @histories.get(product) else History {} }

pub fn State.news_count(self, shopper: Name) -> Int { @news.get(shopper) else 0 }

pub fn State.add_news(edit self, shopper: Name) { @news.put(shopper, @news_count(shopper) + 1) }

pub fn State.ask_for_sweep(edit self) { _ = @next_number(:ending) }

pub fn State.ask_for_review(edit self, item: Item) { @to_review.put(item, ()) }

// Whether every other shopper has the same watches, turns, notices and connections after a change
// as before it, and the stock, the waves and the estimates are untouched.
pub spec fn only_affects(before: State, after: State, shopper: Name) -> Bool {
  same_watches = every place: Place {
    after.watches.row(place) == before.watches.row(place)
      or (before.watches.row(place) is none and after.watches.row(place)?.shopper == shopper)
      or (before.watches.row(place)?.shopper == shopper and after.watches.row(place) is none)
  }

  same_turns = every place: Place {
    keeps_turns(before, after, place) or before.watches.row(place)?.shopper == shopper
  }

  same_notices = every key: NoticeKey {
    key.0 == shopper or after.notices.row(key) == before.notices.row(key)
  }

  same_sessions = every other: Name {
    other == shopper or after.sessions.row(other) == before.sessions.row(other)
  }

  same_watches
    and same_turns
    and same_notices
    and same_sessions
    and identical(after.offers, before.offers)
    and identical(after.waves, before.waves)
    and identical(after.histories, before.histories)
}

pub State is saved_state.Stored {
  // The proofs about waves take a lower ticket to mean a longer wait, and this rule makes it so.
  fn rules(before: State, after: State, edit tx: saved_state.Tx) {
    is_in_order = after.watches.all_changes(before.watches, (place, old_watch, new_watch) => {
      new_watch is none or (old_watch is none and is_at_back(before, place))
    })

    tx.guard_rule("a watch joins at the back of its line, and is never edited", is_in_order)

    // These are proved for every change, and never run.
    if not tx.skips_proof {
      // The check above never refuses a request, since each ticket is higher than all before it.
      proved require if before.has_fresh_numbers() { after.has_fresh_numbers() }
      proved require if before.has_fresh_numbers() { is_in_order }

      // No new watch has a list that's costly to keep or to match.
      proved require every place: Place {
        if before.watches.row(place) is none and after.watches.row(place) is some(watch) {
          watch.wish.sizes.is_short() and watch.wish.colors.is_short()
        }
      }

      // Each connected shopper's watch is one that a wave looks at.
      proved require if lists_present(before) { lists_present(after) }

      // An item that someone is waiting for is going to be reviewed.
      proved require if lists_present(before) and forgets_nobody(before) { forgets_nobody(after) }

      // A connection is woken whenever it has a notice to send.
      proved require if before.has_fresh_numbers() and lists_present(before) {
        counts_news(before, after)
      }

      // No notice is replaced while its item stays in stock. These rules can't tell a purchase from
      // an UNWATCH, so the functions that end watches claim which notices they keep. A change that
      // takes back a pass leaves everyone else alone.
      proved require every shopper: Name, item: Item {
        keeps_notice(before, after, shopper, item)
          or is_newcomer(after, shopper, item)
          or (takes_back(before, after, shopper, item) and only_affects(before, after, shopper))
      }

      // A notice that outlasts both its shopper's watches and its restock is a stray. A change that
      // leaves one asks for a sweep, and nothing makes it count again.
      proved require if before.has_fresh_numbers() { sweeps_strays(before, after) }

      // A sold-out wave takes no sales once its item is back.
      proved require every item: Item {
        if after.sellouts.row(item) is not none and after.offers.row(item) is not none {
          before.sellouts.row(item) is not none and before.offers.row(item) is not none
        }
      }

      // What a lapse goes by is true: the watch's turns, and how long its shopper has been here.
      proved require counts_only_turns(before, after, tx.now)
      proved require times_visits(before, after, tx.now)
      proved require if tracks_questions(before) { tracks_questions(after) }

      // Only a review gives a notice or makes way for a new wave. The pause is a setting, which
      // these rules can't see, so dispatch.stet claims that it's the right one.
      proved require (tells_nobody(before, after) and frees_only_passes(before, after))
        or any pause: Duration { pause > 0s and is_review(before, after, tx.now, pause) }
    }
  }
}

fn is_at_back(state: State, place: Place) -> Bool {
  claim result == every ticket: Ticket {
    ticket < place.1 or state.watches.row((place.0, ticket)) is none
  }

  behind = state.watches.all().under(place.0).from(place)
  prove if behind.plan.rows.keys().first() is some(other) {
    other.1 >= place.1 and state.watches.row((place.0, other.1)) is not none
  }

  behind.count() == 0
}
