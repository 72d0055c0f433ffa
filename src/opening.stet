// When an hour's deals may be shown. A change is judged by the time at which it gets its turn, but
// reads don't see it until it's on the disk. So an hour only opens once the changes from before it
// have been saved or have failed. Any later one is judged as made after its deals began.
import error
import tasks
import server/rules
import ./calendar { Hour, end_of, hour_of }
import ./state { database }

const shopper_waits = tasks.Notify.new()
const hour_opened = tasks.Notify.new()

pub locked port OpenHour = LastOpened { get, set }

pub type LastOpened { hour: Hour? }

pub fn LastOpened.new() -> LastOpened { LastOpened { hour: none } }

fn LastOpened.get(self) -> Hour? { @hour }

fn LastOpened.set(edit self, hour: Hour) {
  @hour = hour
  hour_opened.wake_all()
}

fn is_open(now: Moment) -> Bool { OpenHour.get() == hour_of(now) }

// Runs in the background, since a route that reads can't make a change.
pub fn open_each_hour() {
  while not tasks.is_canceled() {
    hour = hour_of(Clock.now())

    // A change only ends once all those before it have been synced, and this one needs no room. If
    // the disk has failed, the store refuses it, and has dropped those that weren't synced.
    database.change(rules.no_caller(), (_, tx) => tx.rollback()) catch _ {
      if tasks.is_canceled() { return }
    }

    OpenHour.set(hour)
    _ = shopper_waits.wait_until(end_of(hour) - Clock.now(), () => not is_open(Clock.now()))
  }
}

// Returns the time, once its hour is open. Read the deals after this.
pub fn now_when_open() -> Moment {
  loop {
    now = Clock.now()
    if is_open(now) { return now }

    // Nothing else tells `open_each_hour` that the clock has been moved, and it may be moved again.
    shopper_waits.wake_all()
    _ = hour_opened.wait_until(1s, () => is_open(Clock.now()))
    if tasks.is_canceled() {
      fail error.unavailable("a change from before the hour is still being saved")
    }
  }
}
