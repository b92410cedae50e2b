// The time on the day of the calls, which a rehearsal speeds up.
import tasks
import time
import zone
import ./storm { DayTime }

// An hour a second. Any faster, and saving the lists could make a rehearsal miss its vans.
pub type Speed = Int where 1 <= it <= 3600

pub type DayClock =
  | live(midnight: Moment)
  | rehearsal(from: DayTime, began: MonotonicTime, speed: Speed)
  | stopped(at: DayTime)  // a rehearsal between runs

// It counts from noon, so that it's right by day even if the clocks changed the night before.
pub fn DayClock.on_date(date: time.Date, local: zone.Zone) -> DayClock {
  noon = time.TimeOfDay { hour: 12, minute: 0, second: 0, ms: 0 }
  match local.to_moment(zone.LocalTime { date, time: noon }) {
    :unique(moment) | :ambiguous(moment, _) | :skipped(moment, _) => :live(moment - 12h)
  }
}

pub fn DayClock.rehearsing(from: DayTime, speed: Speed) -> DayClock {
  :rehearsal(from, Clock.monotonic(), speed)
}

pub fn DayClock.now(self) -> DayTime {
  match self {
    :live(midnight) => Clock.now() - midnight
    :rehearsal(from, began, speed) => from + (Clock.monotonic() - began) * speed
    :stopped(at) => at
  }
}

fn DayClock.real_length(self, length: Duration) -> Duration {
  if self is :rehearsal(_, _, speed) { length / speed } else { length }
}

// How long to wait before looking at the clock again. A timer stands still while a laptop sleeps,
// and misses a change to the date, so this is never long.
pub fn DayClock.next_look(self, until: DayTime) -> Duration {
  @real_length(until - @now()).clamp(1us, 10s)
}

// Returns false if the task was canceled.
pub fn DayClock.sleep(self, length: Duration) -> Bool { tasks.sleep(@real_length(length)) is :woke }

pub fn DayClock.sleep_until(self, until: DayTime) {
  while @now() < until and tasks.sleep(@next_look(until)) is :woke {}
}
