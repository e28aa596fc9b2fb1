// What a shopper's answers do to the state.
import ./catalog { Item, Name }
import ./line
import ./notice_rules { keeps_notices }
import ./notices
import ./pass_rules {
  frees_only_passes, has_ever_passed, has_passed, is_from, keeps_other_notices, shrinks_by_one,
  takes_back,
}
import ./question_rules { keeps_turns, tracks_questions }
import ./questions
import ./rejection { Rejection }
import ./state { item_of, notice_key, Notice, only_affects, Place, State, Ticket }
import ./watches
import ./wave_rules { current_wave }
import ./waves { Pause }

// Says that a watch is still wanted.
pub fn keep(edit state: State, shopper: Name, ticket: Ticket) {
  claim only_affects(old state, state, shopper)
  claim identical(state.watches, old state.watches) and identical(state.notices, old state.notices)

  // Someone else's ticket is refused just as one that nobody has.
  claim if any product: Name {
    (old state).watches.row((product, ticket))?.shopper == shopper
  } {
    succeeds and any product: Name {
      state.watches.row((product, ticket))?.shopper == shopper
        and state.unanswered.row((product, ticket)) is none
    }
  } else {
    fails :missing
  }

  claim every place: Place { place.1 == ticket or keeps_turns(old state, state, place) }

  questions.forget(edit state, watches.place_of(state, shopper, ticket))
}

// Says "not this time" to a notice. It's kept, so that the shopper gets no other in this restock.
pub fn pass(edit state: State, shopper: Name, id: Int, now: Moment, pause: Pause) {
  // Only the shopper's own notice of an item's current restock can be passed.
  claim if any item: Item { notices.given_id(old state, shopper, item) == id } {
    succeeds
  } else {
    fails :missing and identical(state, old state)
  }

  // **Passing.** That notice no longer stands, and a repeat changes nothing.
  claim if succeeds {
    any item: Item {
      notices.given_id(old state, shopper, item) == id
        and not notices.has_standing_notice(state, shopper, item)
        and if has_passed(old state, shopper, item) {
          identical(state, old state)
        } else {
          is_pass(old state, state, shopper, item, now, pause)
        }
    }
  }

  // Whatever the id, it costs nobody a watch, and answers for nobody else.
  claim identical(state.watches, old state.watches)
  claim identical(state.histories, old state.histories)
  claim frees_only_passes(old state, state)
  claim keeps_notices(old state, state)
  claim every place: Place {
    keeps_turns(old state, state, place) or state.watches.row(place)?.shopper == shopper
  }

  (item, notice) = find_notice(state, shopper, id) else fail Rejection.missing
  if notice.is_passed { return }
  state.notices.put(notice_key(shopper, item), Notice { ..notice, is_passed: true })
  if not notice.was_unpassed { waves.free_place(edit state, item, id, now, pause) }
  answer_for(edit state, shopper, item)
}

// It frees one place if it's the notice's first, and the wave that told the shopper is still
// running. It touches no other notice or wave.
spec fn is_pass(
  before: State,
  after: State,
  shopper: Name,
  item: Item,
  now: Moment,
  pause: Pause,
) -> Bool {
  places = every each: Item {
    if each == item
        and not has_ever_passed(before, shopper, item)
        and is_from(before, shopper, item, current_wave(before, item, now, pause)) {
      shrinks_by_one(before, after, item)
    } else {
      after.waves.row(each) == before.waves.row(each)
    }
  }

  has_passed(after, shopper, item)
    and keeps_other_notices(before, after, shopper, item)
    and places
    and is_answer(before, after, shopper, item)
}

// Takes back a pass. The notice can stand again, but doesn't go back in its wave's count.
pub fn unpass(edit state: State, shopper: Name, id: Int) {
  // It's refused just as a pass is.
  claim if any item: Item { notices.given_id(old state, shopper, item) == id } {
    succeeds
  } else {
    fails :missing and identical(state, old state)
  }

  // **Taking back a pass.** It's an answer, unless the notice isn't passed. Then nothing changes.
  claim if succeeds {
    any item: Item {
      notices.given_id(old state, shopper, item) == id
        and if has_passed(old state, shopper, item) {
          takes_back(old state, state, shopper, item) and is_answer(old state, state, shopper, item)
        } else {
          identical(state, old state)
        }
    }
  }

  claim only_affects(old state, state, shopper)
  claim identical(state.watches, old state.watches)

  // Whatever the id, every notice that stood still does, nobody else's comes to stand, and each
  // line has just the same people waiting in it.
  claim every each: Name, item: Item {
    notices.has_standing_notice(state, each, item)
        == notices.has_standing_notice(old state, each, item)
      or (each == shopper and notices.has_standing_notice(state, each, item))
  }

  claim every item: Item, ticket: Ticket {
    if state.offers.row(item) is some(offer) {
      line.waiter(state, item, offer, ticket) == line.waiter(old state, item, offer, ticket)
    }
  }

  (item, notice) = find_notice(state, shopper, id) else fail Rejection.missing
  if not notice.is_passed { return }
  restored = Notice { ..notice, is_passed: false, was_unpassed: true }
  state.notices.put(notice_key(shopper, item), restored)
  state.add_news(shopper)
  answer_for(edit state, shopper, item)
}

// The shopper's watches that accept the item have no turns, and all others have the same as before.
spec fn is_answer(before: State, after: State, shopper: Name, item: Item) -> Bool {
  every place: Place {
    if place.0 == item.0 and line.wants(before, shopper, item, place.1) {
      after.unanswered.row(place) is none
    } else {
      keeps_turns(before, after, place)
    }
  }
}

fn answer_for(edit state: State, shopper: Name, item: Item) {
  claim is_answer(old state, state, shopper, item)
  claim if tracks_questions(old state) { tracks_questions(state) }

  own = watches.of_shopper(state, shopper)
  for (place, watch) in own {
    invariant every each: Place {
      keeps_turns(old state, state, each)
        or (each.0 == item.0 and line.wants(old state, shopper, item, each.1))
    }

    if place.0 == item.0 and watch.wish.accepts(item) { questions.forget(edit state, place) }
  }
}

// This reads through the shopper's own notices, which are usually few. An index of ids would add to
// the memory that every notice takes.
fn find_notice(state: State, shopper: Name, id: Int) -> (Item, Notice)? {
  claim if result is some((item, notice)) {
    notices.given_id(state, shopper, item) == id
      and state.notices.row((shopper, item.0, item.1, item.2)) == notice
  } else {
    every item: Item { notices.given_id(state, shopper, item) != id }
  }

  for row in state.notices.all().under(shopper) {
    invariant every each: Item {
      notices.given_id(state, shopper, each) != id
        or _rest.rows_left().has((shopper, each.0, each.1, each.2))
    }

    if row.value().id != id { continue }
    item = item_of(row.key())
    if notices.given_notice(state, shopper, item) is some(notice) { return (item, notice) }
  }

  none
}
