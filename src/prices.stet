// A product's regular price through time, both what it has been and what's planned.
import server/store

// An amount of money, up to ten billion lira.
pub type Kurus = Int where 1 <= it <= 1_000_000_000_000

// The price holds from this moment until the next change.
pub data Change { from: Moment, price: Kurus }

pub type Schedule { pub readonly changes: List<Change> }
  claim every i in 1..@changes.size { @changes[i - 1].from < @changes[i].from }

pub Schedule is store.Row, Equal

pub fn Schedule.new(from: Moment, price: Kurus) -> Schedule {
  Schedule { changes: [Change { from, price }] }
}

// What a schedule means, which all the claims about prices rest on. A product has no price before
// it's listed.
pub spec fn Schedule.price_at(self, moment: Moment) -> Kurus? {
  @changes.last_where(change => change.from <= moment)?.price
}

// Whether each change before `now` really changed the price.
pub spec fn Schedule.has_no_repeats(self, now: Moment) -> Bool {
  every i in 1..@changes.size {
    @changes[i].from >= now or @changes[i].price != @changes[i - 1].price
  }
}

pub fn Schedule.current(self, now: Moment) -> Kurus? {
  claim result == @price_at(now)

  @changes[..@count_through(now)].last()?.price
}

// The lowest price from `from` up to, but not including, `until`. That counts the price that was
// already in force when the period began.
pub fn Schedule.lowest(self, from: Moment, until: Moment) -> Kurus? {
  require from < until
  claim every moment: Moment {
    if from <= moment < until and @price_at(moment) is some(price) {
      result is some(lowest) and lowest <= price
    }
  }

  claim if result is not none {
    any moment: Moment { from <= moment < until and @price_at(moment) == result }
  }

  in_force = @changes[max(@count_through(from) - 1, 0)..@count_before(until)]
  in_force.min_by(change => change.price)?.price
}

// Whether both give the same price at every moment from `from` up to, but not including, `until`.
pub fn Schedule.agrees_with(self, other: Schedule, from: Moment, until: Moment) -> Bool {
  require from < until
  claim result == every moment: Moment {
    if from <= moment < until { @price_at(moment) == other.price_at(moment) }
  }

  @current(from) == other.current(from)
    and @is_followed_by(other, from, until)
    and other.is_followed_by(self, from, until)
}

// Whether `other` has the price of each change in the period, at the moment of that change.
fn Schedule.is_followed_by(self, other: Schedule, from: Moment, until: Moment) -> Bool {
  @changes.all(
    change => not (from <= change.from < until) or other.current(change.from) == change.price
  )
}

// Replaces any change at the same moment.
pub fn Schedule.with_change(self, change: Change) -> Schedule {
  claim result.price_at(change.from) == change.price
  claim every other: Change {
    result.changes.has(other)
      == (other == change or (@changes.has(other) and other.from != change.from))
  }

  claim every moment: Moment {
    if moment < change.from { result.price_at(moment) == @price_at(moment) }
  }

  Schedule {
    changes: @changes[..@count_before(change.from)]
      + [change]
      + @changes[@count_through(change.from)..],
  }
}

pub fn Schedule.without_change(self, from: Moment) -> Schedule {
  claim every other: Change {
    result.changes.has(other) == (@changes.has(other) and other.from != from)
  }

  claim every moment: Moment {
    if moment < from { result.price_at(moment) == @price_at(moment) }
  }

  Schedule { changes: @changes[..@count_before(from)] + @changes[@count_through(from)..] }
}

// Drops the changes before `now` that left the price as it was. A planned one stays, since it would
// end a different price that's put before it.
pub fn Schedule.without_repeats(self, now: Moment) -> Schedule {
  claim result.has_no_repeats(now) and result.changes.first() == @changes.first()
  claim every moment: Moment { result.price_at(moment) == @price_at(moment) }

  var kept = List<Change>()
  for done, change in @changes {
    invariant every each in kept { done > 0 and each.from <= @changes[done - 1].from }
    invariant every moment: Moment {
      kept.last_where(each => each.from <= moment)?.price
        == @changes[..done].last_where(each => each.from <= moment)?.price
    }

    if change.from >= now or kept.last()?.price != change.price { kept.push(change) }
  }

  Schedule { changes: kept }
}

// Drops the changes that were superseded before `cutoff`.
pub fn Schedule.since(self, cutoff: Moment) -> Schedule {
  claim every moment: Moment {
    if moment >= cutoff { result.price_at(moment) == @price_at(moment) }
  }

  claim every moment: Moment {
    result.price_at(moment) is none or result.price_at(moment) == @price_at(moment)
  }

  claim every change in @changes {
    result.changes[0].from < cutoff or result.changes.has(change)
  }

  Schedule { changes: @changes[max(@count_before(cutoff) - 1, 0)..] }
}

fn Schedule.count_before(self, moment: Moment) -> Int {
  @changes.partition_point(change => change.from < moment)
}

fn Schedule.count_through(self, moment: Moment) -> Int {
  @changes.partition_point(change => change.from <= moment)
}
