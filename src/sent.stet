// Which notices one connection has been sent. It keeps runs of ids, so its size doesn't grow with
// their number. A run takes in other shoppers' ids too, and those of notices that have ended.
import ./catalog { Item, Name }
import ./notices
import ./state { item_of, State }

data Run { first: Int, last: Int } where first <= last

pub type Sent { runs: List<Run> = [], joined_size: Size = 0 }
  claim are_in_order(@runs)

spec fn are_in_order(runs: [Run]) -> Bool {
  every j in 0..runs.size {
    every i in 0..j { runs[i].last < runs[j].first }
  }
}

spec fn is_in(runs: [Run], id: Int) -> Bool {
  any run in runs { run.first <= id <= run.last }
}

pub spec fn Sent.covers(self, id: Int) -> Bool { is_in(@runs, id) }

pub fn Sent.new() -> Sent { Sent {} }

// Returns the position of the first run that's after this id, or none if a run has it.
fn gap_of(runs: [Run], id: Int) -> Int? {
  proved require are_in_order(runs)
  claim (result is none) == is_in(runs, id)
  claim if result is some(at) { is_in_gap(runs, at, id) }

  at = runs.partition_point(run => run.last < id)
  if runs.get(at) is some(run) and run.first <= id { none } else { at }
}

spec fn is_in_gap(runs: [Run], at: Int, id: Int) -> Bool {
  0 <= at <= runs.size
    and (at == 0 or runs[at - 1].last < id)
    and (at == runs.size or id < runs[at].first)
}

pub fn Sent.has(self, id: Int) -> Bool {
  claim result == @covers(id)

  gap_of(@runs, id) is none
}

pub fn Sent.add(edit self, state: State, shopper: Name, id: Int) {
  // No other notice that could still stand comes to count as sent, or stops counting.
  claim every item: Item {
    if notices.given_id(state, shopper, item) is some(each) {
      @covers(each) == (each == id or (old self).covers(each))
    }
  }

  at = gap_of(@runs, id) else return
  @runs.insert(at, Run { first: id, last: id })

  // Joining reads all of the shopper's notices, so it waits until it's worth that.
  if @runs.size <= @joined_size + 16 + state.notices.count_under(shopper) / 64 { return }
  @runs = join(@runs, gaps_in_use(@runs, state, shopper))
  @joined_size = @runs.size
}

// Returns the gaps that have a notice which may yet have to be sent.
fn gaps_in_use(runs: [Run], state: State, shopper: Name) -> Set<Int> {
  proved require are_in_order(runs)
  claim every item: Item {
    if notices.given_id(state, shopper, item) is some(id) and not is_in(runs, id) {
      any at in result { is_in_gap(runs, at, id) }
    }
  }

  var gaps = Set<Int>()
  for row in state.notices.all().under(shopper) {
    invariant every item: Item {
      if notices.given_id(state, shopper, item) is some(id) and not is_in(runs, id) {
        _rest.rows_left().has((shopper, item.0, item.1, item.2))
          or any at in gaps { is_in_gap(runs, at, id) }
      }
    }

    gap = gap_of(runs, row.value().id) else continue
    if not gaps.has(gap) and notices.given_notice(state, shopper, item_of(row.key())) is not none {
      gaps.add(gap)
    }
  }

  gaps
}

// Closes every gap between two runs, except for these.
fn join(runs: [Run], gaps: Set<Int>) -> List<Run> {
  proved require are_in_order(runs)
  claim are_in_order(result)
  claim every id: Int {
    if is_in(runs, id) { is_in(result, id) }
  }

  claim every id: Int, gap: Int {
    if gaps.has(gap) and is_in_gap(runs, gap, id) { not is_in(result, id) }
  }

  var joined = List<Run>(), start = 0
  for at, run in runs {
    invariant 0 <= start <= at and (at < runs.size or start == at)
    invariant every gap in start + 1..=at { not gaps.has(gap) }
    invariant are_in_order(joined)
    invariant every i in 0..start {
      any each in joined { each.first <= runs[i].first and runs[i].last <= each.last }
    }

    if at + 1 == runs.size or gaps.has(at + 1) {
      joined.push(Run { first: runs[start].first, last: run.last })
      start = at + 1
    }
  }

  joined
}
