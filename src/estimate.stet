// Estimates how many notices lead to one sale of a product, and sizes a wave by that.
import ./catalog { Quantity }

// Notices per sale, in tenths. The ceiling keeps a run of ignored waves from summoning everyone.
pub type PerSale = Int where 10 <= it <= 500

// A product starts as if two sales had taken five notices each. Real waves soon outweigh that.
const assumed_sales = 2
const assumed_notices = 10

// A History counts in thousandths, so that small counts can fade gradually.
const one = 1_000

// A wave fades the earlier ones by one part in this many for each notice that it gave, and by an
// eighth at most. So many small waves that end together don't erase each other.
const fade_parts = 400

// What a product's earlier waves led to, with the recent ones counting most.
pub data History { notices: Size = 0, sales: Size = 0 }

pub fn History.per_sale(self) -> PerSale {
  notices = @notices + assumed_notices * one
  sales = @sales + assumed_sales * one
  ((10 * notices + sales / 2) / sales).clamp(10, 500)
}

// What's left of an earlier count after a wave that gave this many notices, rounded down. It loses
// 1/400 for each of them, and an eighth at most.
spec fn faded(count: Int, notices: Int) -> Int { max(count * (400 - notices) / 400, count * 7 / 8) }

// Learns from a wave that still had stock at the end of its pause.
pub fn History.after_wave(self, notices: Size, sales: Size) -> History {
  claim result.notices == faded(@notices, notices) + 1_000 * notices
  claim result.sales == faded(@sales, notices) + 1_000 * sales

  @faded_by(notices).plus(notices * one, sales * one)
}

// Learns from a wave that sold out, which only shows that its notices were enough. Taken at face
// value, such a wave could never lower the estimate, since it can't sell more than the stock. So
// half of the notices count, and none that were sent for stock which other people bought.
pub fn History.after_sellout(self, notices: Size, sales: Size, per_sale: PerSale) -> History {
  claim if sales == 0 {
    result == self
  } else {
    0 <= result.notices - faded(@notices, notices) <= 500 * notices
      and result.sales == faded(@sales, notices) + 1_000 * sales
  }

  if sales == 0 { return self }
  @faded_by(notices).plus(sellout_share(notices, sales, per_sale), sales * one)
}

fn sellout_share(notices: Size, sales: Size, per_sale: PerSale) -> Size {
  min(notices * one, sales * per_sale * one / 10) / 2
}

// Adds one more sale to a sold-out wave that `after_sellout` has learned from, with these counts.
pub fn History.after_sellout_sale(self, notices: Size, sales: Size, per_sale: PerSale) -> History {
  if sales == 0 { return @after_sellout(notices, 1, per_sale) }
  @plus(sellout_share(notices, sales + 1, per_sale) - sellout_share(notices, sales, per_sale), one)
}

// **Order.** A sale teaches the same just after the sellout as just before it.
pub proof fn order_is_ignored(history: History, notices: Size, sales: Size, per_sale: PerSale) {
  // Far larger counts would overflow.
  require max(notices, sales) <= 1 << 40 and max(history.notices, history.sales) <= 1 << 54

  claim history.after_sellout(notices, sales, per_sale).after_sellout_sale(notices, sales, per_sale)
    == history.after_sellout(notices, sales + 1, per_sale)
}

// Counts a purchase by a shopper whose wave has already ended.
pub fn History.after_late_sale(self) -> History { @plus(0, one) }

fn History.faded_by(self, notices: Size) -> History {
  kept = fade_parts - min(notices, fade_parts / 8)
  History { notices: @notices * kept / fade_parts, sales: @sales * kept / fade_parts }
}

fn History.plus(self, notices: Size, sales: Size) -> History {
  History { notices: @notices + notices, sales: @sales + sales }
}

pub fn wave_size(quantity: Quantity, per_sale: PerSale) -> Size {
  // It's the stock times the estimate, rounded up.
  claim quantity * per_sale <= 10 * result < quantity * per_sale + 10

  // Whatever the history, each item is offered to someone, and never to a crowd.
  claim quantity <= result <= 50 * quantity

  (quantity * per_sale).ceil_div(10)
}
