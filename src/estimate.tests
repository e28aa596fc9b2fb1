import random

test wave_size {
  0, 50 => 0
  3, 50 => 15
  3, 11 => 4
  1, 10 => 1
}

expect History {}.per_sale() == 50
expect History {}.after_wave(15, 1).per_sale() == 83
expect History {}.after_wave(15, 1).after_late_sale().per_sale() == 63

// Three of the 15 bought, and so 7.5 notices count. If only one of them had, 2.5 would.
expect History {}.after_sellout(15, 3, 50).per_sale() == 35
expect History {}.after_sellout(15, 1, 50).per_sale() == 42
expect History {}.after_sellout(15, 0, 50) == History {}

test "the estimate stays between 1 and 50 notices a sale" {
  expect History {}.after_wave(1_000_000, 0).per_sale() == 500
  expect History {}.after_sellout(1_000_000, 1_000_000, 10).per_sale() == 10
}

test "fifty small waves give much the same estimate, whichever of them end last" {
  selling = each(0..=50)
  var early = History {}, late = History {}
  for wave in 0..50 {
    early = early.after_wave(5, if wave < selling { 1 } else { 0 })
    late = late.after_wave(5, if wave >= 50 - selling { 1 } else { 0 })
  }

  expect late.per_sale() <= early.per_sale() <= late.per_sale() * 8 / 5
}

// Sends waves to shoppers who each buy with a chance of one in `odds`, until they've faded the past
// as much as 50 large waves do. Returns the mean estimate over the next 150.
fn settle(edit history: History, quantity: Quantity, odds: Int) -> Int {
  var rng = random.new(7), total = 0, fading = 0, measured = 0
  while measured < 150 {
    per_sale = history.per_sale()
    if fading >= 50 * 50 {
      total += per_sale
      measured += 1
    }

    notices = wave_size(quantity, per_sale)
    fading += min(notices, 50)
    var buyers = 0
    for _ in 0..notices {
      if rng.below(odds) == 0 { buyers += 1 }
    }

    history = if buyers >= quantity {
      history.after_sellout(notices, quantity, per_sale)
    } else {
      history.after_wave(notices, buyers)
    }
  }

  total / 150
}

test "the estimate follows the true rate up and down, to within a third" {
  quantity = each(1, 3, 100)
  var history = History {}
  for odds in [20, 3, 10] {
    mean = settle(edit history, quantity, odds)
    expect 3 * (mean - 10 * odds).abs() <= 10 * odds
  }
}
