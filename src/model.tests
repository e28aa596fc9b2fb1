// A plain model of SPEC.md, README.md and NOTES.md, and random events to run it on. It imports none
// of the broker's code, so that a slip there can't be here too. agreement.tests compares the two.
import random

pub const pause = 10h
pub const lapse_after = 15h
pub const shoppers: List<Text> = ["a", "b", "c", "d", "e", "f", "g", "h"]

// They're sorted, which is the order in which waves that end together are followed up.
pub const items: List<(Text, Text, Text)> = [
  ("coat", "L", "red"),
  ("coat", "M", "blue"),
  ("coat", "M", "red"),
  ("hat", "M", "red"),
]

pub data Device { shopper: Text, number: u8 }

// An empty list stands for any size or color. A list may be in any order, and have repeats.
pub data Terms { product: Text, sizes: List<Text>, colors: List<Text>, max_price: Int }

// `at` is a position in `items`.
pub type Event =
  | connect(Device)
  | hang_up(Device)
  | watch(Device, Terms)
  | unwatch(device: Device, ticket: Int)
  | pass(device: Device, number: Int)
  | unpass(device: Device, number: Int)
  | keep(device: Device, ticket: Int)
  | stock(at: Int, quantity: Int, price: Int)
  | sold(shopper: Text, at: Int, left: Int)
  | half_pause
  | restart(returning: List<Device>)

// `turns` has the time of each one that has counted since the last answer.
pub data Request { ticket: Int, shopper: Text, terms: Terms, turns: List<Moment> = [] }
pub data Notice { number: Int, has_sold_out: Bool = false, is_passed: Bool = false }

pub data Wave {
  tenths: Int,
  notices: Int = 0,
  numbers: List<Int> = [],  // of the notices that it gave, until they leave its count
  sales: Int = 0,
  ends: Moment,
  last_tick: Int = 0,
}

// `told` has each shopper's latest notice until they buy the item. Once it has sold out, that's
// only for as long as they have a watch that fits.
pub data Shelf {
  quantity: Int = 0,
  price: Int = 0,
  told: Map<Text, Notice> = Map(),
  wave: Wave? = none,
  sold_out_wave: Wave? = none,  // It ends a pause after the sellout.
}

// A product's earlier notices and sales, in thousandths.
pub data Tally { notices: Int = 0, sales: Int = 0 }

pub data Model {
  now: Moment = Moment.from_seconds(1_800_000_000),
  ticks: Int = 0,
  last_ticket: Int = 0,
  last_notice: Int = 0,
  requests: List<Request> = [],  // oldest first
  devices: List<Device> = [],
  arrivals: Map<Text, Moment> = Map(),  // when each shopper last came back
  lapsed: List<Request> = [],           // at the latest tick
  shelves: List<Shelf> = List.filled(4, Shelf {}),
  tallies: Map<Text, Tally> = Map.of_pairs([("coat", Tally {}), ("hat", Tally {})]),
}

// ## The estimate

// Notices per sale, to the nearest tenth, as if ten more notices had made two more sales.
pub fn Tally.tenths(self) -> Int {
  tenths = (@notices + 10_000).mul_div(10, @sales + 2_000, :half_up) else panic("a run is short")
  tenths.clamp(10, 500)
}

fn Tally.learn(edit self, wave: Wave, counted_notices: Int) {
  @notices += counted_notices - fading(@notices, wave)
  @sales += 1_000 * wave.sales - fading(@sales, wave)
}

fn fading(count: Int, wave: Wave) -> Int {
  min((count * wave.notices).ceil_div(400), count.ceil_div(8))
}

// ## Waves

fn Terms.fit(self, at: Int) -> Bool {
  (product, size, color) = items[at]
  @product == product
    and (@sizes.is_empty() or @sizes.has(size))
    and (@colors.is_empty() or @colors.has(color))
}

fn Model.matches(self, at: Int) -> List<Request> {
  shelf = @shelves[at]
  @requests.filter(request => {
    shelf.quantity > 0 and request.terms.fit(at) and shelf.price <= request.terms.max_price
  })
}

fn Model.is_watching(self, shopper: Str, at: Int) -> Bool {
  @requests.any(request => request.shopper == shopper and request.terms.fit(at))
}

pub fn Model.standing(self, shopper: Str, at: Int) -> Notice? {
  notice = try @shelves[at].told.get(shopper)
  is_true = not notice.has_sold_out and @matches(at).any(request => request.shopper == shopper)
  if is_true and not notice.is_passed { notice } else { none }
}

// The items, from the one whose wave has been quiet the longest. The order matters, since a new
// wave learns from those of the same product that were ended before it.
pub fn Model.order(self) -> List<Int> {
  List.filled_by(items.size, at => Int(at)).sorted_by(at => @shelves[at].wave?.last_tick else 0)
}

// Looks at every item, where the broker looks only at those that it thinks are due.
pub fn Model.tick(edit self) {
  @ticks += 1
  lapsed = @requests.filter(request => @has_lapsed(request))
  @requests.retain(request => not lapsed.has(request))
  @lapsed = lapsed
  @forget_notices()
  for at in @order() { @send_wave(at) }
}

fn Model.send_wave(edit self, at: Int) {
  product = items[at].0
  if @shelves[at].wave is some(ended) and @now >= ended.ends {
    @tallies[product].learn(ended, 1_000 * ended.notices)
    @shelves[at].wave = none
  }

  for request in @matches(at) {
    if not @is_connected(request.shopper) { continue }
    if @shelves[at].told.get(request.shopper)?.has_sold_out == false { continue }
    wave = @shelves[at].wave else Wave { tenths: @tallies[product].tenths(), ends: @now }
    if wave.notices * 10 >= @shelves[at].quantity * wave.tenths { return }

    @last_notice += 1
    @shelves[at].told[request.shopper] = Notice { number: @last_notice }
    @shelves[at].wave = Wave {
      ..wave,
      notices: wave.notices + 1,
      numbers: wave.numbers + [@last_notice],
      ends: @now + pause,
      last_tick: @ticks,
    }

    @count_turn(request.ticket)
  }
}

// ## Questions and answers

fn Model.count_turn(edit self, ticket: Int) {
  now = @now
  for edit request in @requests {
    if request.ticket == ticket and request.turns.all(turn => turn + pause <= now) {
      request.turns.push(now)
    }
  }
}

pub fn Request.asked_at(self) -> Moment? { @turns.get(2) }

fn Model.is_connected(self, shopper: Str) -> Bool { @devices.any(it => it.shopper == shopper) }

fn Model.has_lapsed(self, request: Request) -> Bool {
  request.asked_at() is some(asked)
    and asked + lapse_after <= @now
    and @is_connected(request.shopper)
    and @arrivals[request.shopper] + pause <= @now
}

fn Model.keep(edit self, shopper: Str, ticket: Int) -> Text {
  at = @requests.find_where(it => it.ticket == ticket and it.shopper == shopper)
    else return "ERR missing"
  @requests[at].turns.clear()
  "OK"
}

fn Model.pass(edit self, shopper: Str, number: Int) -> Text {
  at = @shelves.find_where(it => it.told.get(shopper)?.number == number) else return "ERR missing"
  edit notice = @shelves[at].told[shopper]
  if notice.has_sold_out { return "ERR missing" }
  if notice.is_passed { return "OK" }
  notice.is_passed = true

  if edit @shelves[at].wave is some(wave) and wave.numbers.has(number) and @now < wave.ends {
    wave.notices -= 1
    wave.numbers.retain(other => other != number)
  }

  @answer(shopper, at)
  "OK"
}

fn Model.unpass(edit self, shopper: Str, number: Int) -> Text {
  at = @shelves.find_where(it => it.told.get(shopper)?.number == number) else return "ERR missing"
  edit notice = @shelves[at].told[shopper]
  if notice.has_sold_out { return "ERR missing" }
  if not notice.is_passed { return "OK" }
  notice.is_passed = false
  @answer(shopper, at)
  "OK"
}

fn Model.answer(edit self, shopper: Str, at: Int) {
  for edit request in @requests {
    if request.shopper == shopper and request.terms.fit(at) { request.turns.clear() }
  }
}

// ## Events

// Returns the reply, or "OK" for an event that has none.
pub fn Model.apply(edit self, event: Event) -> Text {
  match event {
    :connect(device) => {
      if not @is_connected(device.shopper) { @arrivals[device.shopper] = @now }
      @devices.push(device)
    }
    :hang_up(device) => @devices.retain(other => other != device)
    :watch(device, terms) => return "OK {@watch(device.shopper, terms)}"
    :unwatch(device, ticket) => {
      if not @requests.any(it => it.ticket == ticket and it.shopper == device.shopper) {
        return "ERR missing"
      }

      @requests.retain(request => request.ticket != ticket)
    }
    :pass(device, number) => return @pass(device.shopper, number)
    :unpass(device, number) => return @unpass(device.shopper, number)
    :keep(device, ticket) => return @keep(device.shopper, ticket)
    :stock(at, quantity, price) => {
      @shelves[at].price = price
      @set_quantity(at, quantity)
    }
    :sold(shopper, at, left) => {
      was_told = @shelves[at].told.swap_remove(shopper) is not none
      if was_told and @is_watching(shopper, at) { @count_sale(at) }
      @requests.retain(request => request.shopper != shopper or not request.terms.fit(at))
      @set_quantity(at, min(left, @shelves[at].quantity))
    }
    :half_pause => @now += pause / 2
    :restart(returning) => {
      @devices = returning
      for device in returning { @arrivals[device.shopper] = @now }
    }
  }

  @forget_notices()
  "OK"
}

fn Terms.mean_the_same(self, other: Terms) -> Bool {
  @product == other.product
    and @max_price == other.max_price
    and Set.of(@sizes) == Set.of(other.sizes)
    and Set.of(@colors) == Set.of(other.colors)
}

fn Model.watch(edit self, shopper: Str, terms: Terms) -> Int {
  for request in @requests {
    if request.shopper == shopper and request.terms.mean_the_same(terms) { return request.ticket }
  }

  @last_ticket += 1
  @requests.push(Request { ticket: @last_ticket, shopper, terms })
  @last_ticket
}

fn Model.forget_notices(edit self) {
  for at in 0..items.size {
    watching = shoppers.filter(shopper => @is_watching(shopper, at))
    @shelves[at].told.retain((shopper, notice) => not notice.has_sold_out or watching.has(shopper))
  }
}

// Half of the notices count, up to as many as its sales were expected to take.
fn Wave.counted_at_sellout(self) -> Int { min(500 * @notices, 50 * @sales * @tenths) }

fn Model.count_sale(edit self, at: Int) {
  edit tally = @tallies[items[at].0]
  if edit @shelves[at].wave is some(wave) {
    wave.sales += 1
  } else if edit @shelves[at].sold_out_wave is some(wave) and @now < wave.ends {
    counted = wave.counted_at_sellout()
    wave.sales += 1
    if wave.sales == 1 { return tally.learn(wave, wave.counted_at_sellout()) }
    tally.notices += wave.counted_at_sellout() - counted
    tally.sales += 1_000
  } else {
    tally.sales += 1_000
  }
}

fn Model.set_quantity(edit self, at: Int, quantity: Int) {
  edit shelf = @shelves[at]
  shelf.quantity = quantity
  if quantity > 0 {
    shelf.sold_out_wave = none
    return
  }

  for _, edit notice in shelf.told { notice.has_sold_out = true }
  wave = shelf.wave.take() else return
  shelf.sold_out_wave = Wave { ..wave, ends: @now + pause }
  if wave.sales > 0 { @tallies[items[at].0].learn(wave, wave.counted_at_sellout()) }
}

fn pick(edit rng: random.Rng, names: [Text]) -> Text { names[rng.below(names.size)] }

fn random_list(edit rng: random.Rng, names: [Text]) -> List<Text> {
  var list = List<Text>()
  if rng.below(2) == 0 {
    for _ in 0..=rng.below(3) { list.push(pick(edit rng, names)) }
  }

  list
}

// Keeps to the item's oldest notice, so that it goes back and forth while its wave is running.
fn Model.change_of_mind(self, at: Int) -> Event? {
  told = @shelves[at].told
  devices = @devices.filter(device => told.get(device.shopper)?.has_sold_out == false)
  device = try devices.min_by(it => told[it.shopper].number)
  Notice { number, is_passed, .. } = told[device.shopper]
  if is_passed { :unpass(device, number) } else { :pass(device, number) }
}

pub fn Model.random_event(self, edit rng: random.Rng) -> Event {
  shopper = pick(edit rng, shoppers)
  device = Device { shopper, number: u8(rng.below(2)) }
  at = rng.below(items.size)
  (quantity, price) = (rng.below(3), 1 + rng.below(3))
  kind = rng.below(44)
  match kind {
    0..=4 => return :stock(at, quantity, price)
    5..=6 => return :sold(shopper, at, quantity)
    7..=8 => return :sold(rng.choice(@shelves[at].told.keys()) else shopper, at, quantity)
    9..=11 => return :half_pause
    12 => return :restart(rng.sample(@devices, @devices.size * 3 / 4))
    13..=18 => return if @devices.has(device) { :hang_up(device) } else { :connect(device) }
    29..=36 => if @change_of_mind(at) is some(event) { return event }
    else => {}
  }

  sender = @devices.first_where(open => open.shopper == shopper) else return :connect(device)
  own = rng.choice(@requests.filter(request => request.shopper == shopper))
  match (kind, own) {
    (19, _) => :unwatch(sender, rng.below(@last_ticket + 2))  // most often someone else's
    (20..=21, some(request)) => :unwatch(sender, request.ticket)
    (22, some(request)) =>
      :watch(sender, Terms { ..request.terms, sizes: request.terms.sizes.reversed() })
    (23, _) => :pass(sender, rng.below(@last_notice + 2))
    (24..=25, _) => {
      numbers = @shelves.filter_map(shelf => shelf.told.get(shopper)?.number)
      :pass(sender, rng.choice(numbers) else @last_notice)
    }
    (26, _) => :keep(sender, rng.below(@last_ticket + 2))
    (27, some(request)) => :keep(sender, request.ticket)
    (28, _) => :unpass(sender, rng.below(@last_notice + 2))
    else => :watch(sender, Terms {
      product: items[at].0,
      sizes: random_list(edit rng, ["S", "M", "L"]),
      colors: random_list(edit rng, ["red", "green", "blue"]),
      max_price: price,
    })
  }
}
