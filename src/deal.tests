import ./prices { Change }
import ./samples { sale_at }

fn steady(price: Kurus) -> Schedule { Schedule(start_of(0), price) }

test "a deal has to be at least one kuruş cheaper" {
  expect qualifies(steady(1000), [], sale_at(100, 999))
  expect not qualifies(steady(1000), [], sale_at(100, 1000))
  expect ceiling(steady(1), [], sale_at(100, 1)) is none
}

test "a least discount is never met by rounding" {
  expect ceiling(steady(1000), [], sale_at(100, 1, min_discount_percent: 10)) == 900
  expect ceiling(steady(999), [], sale_at(100, 1, min_discount_percent: 10)) == 899
}

test "raising the price before a sale doesn't help until the old price is out of the period" {
  raised = steady(1000).with_change(Change { from: start_of(76) + 1ms, price: 2000 })
  expect lowest_recent(raised, [], sale_at(100, 1)) == 1000
  expect lowest_recent(raised, [], sale_at(101, 1)) == 2000
}

test "a sale lowers the bar for a whole period after it ends" {
  earlier = [sale_at(100, 800)]
  expect lowest_recent(steady(1000), earlier, sale_at(each(99, 100, 125), 1)) == 1000
  expect lowest_recent(steady(1000), earlier, sale_at(each(101, 124), 1)) == 800
}

test "a deal has to beat the regular price during its own hour" {
  cut = steady(1000).with_change(Change { from: start_of(100) + 30m, price: 700 })
  expect lowest_recent(cut, [], sale_at(100, 1)) == 1000
  expect ceiling(cut, [], sale_at(100, 1)) == 699
}

test "a product has no deal until it has had a price" {
  expect ceiling(steady(1000), [], sale_at(0, 1)) is none
  expect ceiling(steady(1000), [], sale_at(1, 1)) == 999
}
