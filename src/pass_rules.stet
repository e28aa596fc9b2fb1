// The terms that the claims about passes use. They call none of the code that they judge.
import ./catalog { Item, Name }
import ./notice_rules { notice_of }
import ./notices
import ./state { Notice, NoticeKey, State, Wave }
import ./wave_rules { keeps_wave }

pub spec fn has_passed(state: State, shopper: Name, item: Item) -> Bool {
  notice_of(state, shopper, item)?.is_passed == true
}

pub spec fn has_unpassed(state: State, shopper: Name, item: Item) -> Bool {
  notice_of(state, shopper, item)?.was_unpassed == true
}

pub spec fn has_ever_passed(state: State, shopper: Name, item: Item) -> Bool {
  has_passed(state, shopper, item) or has_unpassed(state, shopper, item)
}

// The shopper's passed notice is theirs again, and shows that it was passed. No other has changed.
pub spec fn takes_back(before: State, after: State, shopper: Name, item: Item) -> Bool {
  notice_of(before, shopper, item) is some(notice)
    and notice.is_passed
    and notice_of(after, shopper, item) == Notice { ..notice, is_passed: false, was_unpassed: true }
    and keeps_other_notices(before, after, shopper, item)
}

pub spec fn keeps_other_notices(before: State, after: State, shopper: Name, item: Item) -> Bool {
  every key: NoticeKey {
    key == (shopper, item.0, item.1, item.2) or after.notices.row(key) == before.notices.row(key)
  }
}

// Whether this wave gave the shopper their notice. `review` claims that the ids do show that.
pub spec fn is_from(state: State, shopper: Name, item: Item, wave: Wave?) -> Bool {
  notices.given_id(state, shopper, item) is some(id)
    and wave?.first_id is some(first)
    and id >= first
}

// The wave counts one notice less, and is otherwise the same.
pub spec fn shrinks_by_one(before: State, after: State, item: Item) -> Bool {
  before.waves.row(item) is some(was)
    and after.waves.row(item) is some(wave)
    and wave.notices == was.notices - 1
    and was == Wave { ..wave, notices: was.notices }
}

// A wave loses a place only to the first pass of a shopper whom it told.
pub spec fn frees_only_passes(before: State, after: State) -> Bool {
  every item: Item {
    keeps_wave(before, after, item)
      or (shrinks_by_one(before, after, item) and any shopper: Name {
        is_from(before, shopper, item, before.waves.row(item))
          and has_passed(after, shopper, item)
          and not has_ever_passed(before, shopper, item)
      })
  }
}
