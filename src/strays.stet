// Removes the notices that are no longer needed. A notice is kept for as long as its item stays in
// stock, so that its shopper isn't told twice. After that it's needed only while they have a watch
// for it, so that a late purchase still counts. Then it's a *stray*.
//
// Ending a watch or a restock leaves its strays to be swept up later, since it has to work when
// memory is too full for a large change. They count for nothing meanwhile.
import ./catalog { Name }
import ./changes
import ./notice_rules { is_stray }
import ./state { item_of, NoticeKey, Place, State, Watch }
import ./watches

// A pass over all of the notices. Another follows it if anything has ended since it began.
pub type Sweep { endings: Int? = none, last_key: NoticeKey? = none }

pub fn Sweep.new() -> Sweep { Sweep {} }

// Returns the strays among the next few notices.
pub fn Sweep.advance(edit self, state: State) -> List<NoticeKey> {
  if @last_key is none {
    if @endings == state.peek_number(:ending) { return [] }
    @endings = state.peek_number(:ending)
  }

  keys = next_keys(state, @last_key)
  @last_key = keys.last()
  among(state, keys)
}

// Returns as many notices as one small change could remove, from the first or from after this one.
pub fn next_keys(state: State, last: NoticeKey?) -> List<NoticeKey> {
  state.notices.all().after(last).limit(changes.max_rows_when_full).keys()
}

fn among(state: State, keys: [NoticeKey]) -> List<NoticeKey> {
  claim every key: NoticeKey { result.has(key) == (keys.has(key) and is_stray(state, key)) }

  // Reading a shopper's watches again for each of their notices would be slow.
  var found = List<NoticeKey>(), owner: Name? = none, own = List<(Place, Watch)>()
  for key in keys {
    invariant if owner is some(shopper) { watches.are_all_of(state, shopper, own) }

    notice = state.notices.get(key) else continue
    if state.offers.get(item_of(key))?.restock == notice.restock { continue }
    if owner != key.0 {
      owner = key.0
      own = watches.of_shopper(state, key.0)
    }

    if not watches.any_accepts(state, key.0, own, item_of(key)) { found.push(key) }
  }

  found
}

// Removes those of these notices that are strays.
pub fn remove(edit state: State, keys: [NoticeKey]) {
  claim every key: NoticeKey {
    state.notices.row(key)
      == if keys.has(key) and is_stray(old state, key) {
        none
      } else {
        (old state).notices.row(key)
      }
  }

  found = among(state, keys)
  for at, key in found {
    invariant every each: NoticeKey {
      state.notices.row(each)
        == if found[..at].has(each) { none } else { (old state).notices.row(each) }
    }

    state.notices.remove(key)
  }
}
