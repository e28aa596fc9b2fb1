import random
import ./state { notice_key, Notice, Offer }

fn item_for(id: Int) -> Item { ("coat", "M", "{id}") }

fn give(edit state: State, id: Int) {
  state.offers.put(item_for(id), Offer { quantity: 1, price: 1, restock: id })
  state.notices.put(notice_key("ann", item_for(id)), Notice { id, restock: id, ticket: 1 })
}

test "it agrees with a plain set on every notice that's still in stock" (seed: u32) {
  var rng = random.new(seed), state = State.new(), sent = Sent(), plain = Set<Int>()
  var in_stock = List<Int>()
  for id in 1..=120 {
    if rng.below(3) > 0 {
      give(edit state, id)
      in_stock.push(id)
    }

    chosen = rng.choice(in_stock) else continue
    if rng.below(5) == 0 {
      state.offers.remove(item_for(chosen))
      in_stock.retain(other => other != chosen)
    } else {
      sent.add(state, "ann", chosen)
      plain.add(chosen)
    }

    for each in in_stock + [id + 1] { expect sent.has(each) == plain.has(each) }
  }
}

test "a connection doesn't remember notices one by one, whether they stand or are gone" {
  sells_out = each(false, true)
  var state = State.new(), sent = Sent()
  for id in 0..7_000 by 7 {
    give(edit state, id)
    sent.add(state, "ann", id)
    if sells_out { state.offers.remove(item_for(id)) }
    expect sent.runs.size < 40
  }
}
