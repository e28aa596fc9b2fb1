// The terms that the claims about notices, strays and news use. They call none of the code that
// they judge.
import ./catalog { Item, Name }
import ./line
import ./notices
import ./pass_rules { has_passed, has_unpassed }
import ./state { Notice, NoticeKey, State, Ticket }

// ## Who has which notice

pub spec fn notice_of(state: State, shopper: Name, item: Item) -> Notice? {
  state.notices.row((shopper, item.0, item.1, item.2))
}

// Whether the shopper has a notice of the item's current restock, whether or not it stands.
pub spec fn has_current_notice(state: State, shopper: Name, item: Item) -> Bool {
  notices.given_id(state, shopper, item) is not none
}

// Whether the change touches the shopper's notice of the item, which for a review means a new one.
pub spec fn gets_notice(before: State, after: State, shopper: Name, item: Item) -> Bool {
  notice_of(after, shopper, item) != notice_of(before, shopper, item)
}

// A notice is still the same one when it has been passed, or its pass has been taken back.
pub spec fn is_same_notice(before: State, after: State, key: NoticeKey) -> Bool {
  (was, notice) = (before.notices.row(key), after.notices.row(key))
  notice?.id == was?.id and notice?.restock == was?.restock
}

pub spec fn tells_nobody(before: State, after: State) -> Bool {
  every key: NoticeKey {
    after.notices.row(key) is none or is_same_notice(before, after, key)
  }
}

// ## Each shopper counts once

// A shopper who has been told still has that same notice, unless the item has sold out. If they've
// passed it, it stays passed, and whether they've taken a pass back is the same too.
pub spec fn keeps_notice(before: State, after: State, shopper: Name, item: Item) -> Bool {
  if notices.given_id(before, shopper, item) is some(id) and after.offers.row(item) is not none {
    notices.given_id(after, shopper, item) == id
      and (has_passed(after, shopper, item) or not has_passed(before, shopper, item))
      and has_unpassed(after, shopper, item) == has_unpassed(before, shopper, item)
  }
}

pub spec fn keeps_notices(before: State, after: State) -> Bool {
  every shopper: Name, item: Item { keeps_notice(before, after, shopper, item) }
}

pub spec fn is_watching(state: State, shopper: Name, item: Item) -> Bool {
  any ticket: Ticket { line.wants(state, shopper, item, ticket) }
}

// Whether the shopper has been told about the item, and still has a watch for it.
pub spec fn is_counted_buyer(state: State, shopper: Name, item: Item) -> Bool {
  notice_of(state, shopper, item) is not none and is_watching(state, shopper, item)
}

// Whether the shopper has neither a notice of the item nor a place in its line, as after buying it.
pub spec fn is_newcomer(state: State, shopper: Name, item: Item) -> Bool {
  notice_of(state, shopper, item) is none
    and every ticket: Ticket { not line.wants(state, shopper, item, ticket) }
}

// ## Nothing piles up

// Whether this is a notice of an item that has sold out since, and that its shopper has no watch
// for.
pub spec fn is_stray(state: State, key: NoticeKey) -> Bool {
  state.notices.row(key) is not none
    and not has_current_notice(state, key.0, (key.1, key.2, key.3))
    and not is_watching(state, key.0, (key.1, key.2, key.3))
}

// A change that leaves a new stray asks for a sweep, and a stray stays one until it's removed.
pub spec fn sweeps_strays(before: State, after: State) -> Bool {
  asks = after.last_number(:ending) - before.last_number(:ending)
  asks >= 0 and every key: NoticeKey {
    if is_stray(before, key) {
      is_stray(after, key) or after.notices.row(key) is none
    } else if is_stray(after, key) {
      asks > 0
    }
  }
}

// ## News

// A connected shopper's count of news rises whenever a notice comes to stand for a watch of theirs,
// and never falls.
pub spec fn counts_news(before: State, after: State) -> Bool {
  every shopper: Name, item: Item, ticket: Ticket {
    if after.sessions.row(shopper) is not none {
      is_news = notices.stands_for(after, shopper, item, ticket)
        and not (notices.stands_for(before, shopper, item, ticket)
          and is_same_notice(before, after, (shopper, item.0, item.1, item.2)))
      (after.news.row(shopper) else 0) - (before.news.row(shopper) else 0)
        >= if is_news { 1 } else { 0 }
    }
  }
}
