// The closure, the vans, the boxes and the phone lines.
import error
import json { Json }
import time

// A time of day, as the time since midnight on the day of the calls.
pub type DayTime = Duration

// A number of days, which has to fit one key of a phone.
pub type Days = Int where 0 <= it <= 9
pub type ClosureDays = Int where 1 <= it <= 9

type Positive = Int where it >= 1
type Minutes = Int where 1 <= it <= 24 * 60
type Seconds = Int where 1 <= it <= 24 * 60 * 60

pub data Van {
  name: Text,
  leaves: time.TimeOfDay,
  room: Size,  // how many boxes it can take
}

pub data Storm {
  date: time.Date,
  calls_start: time.TimeOfDay,
  closure_days: ClosureDays = 3,
  boxes: Size,
  vans: List<Van>,  // in the order in which they leave
  loading_minutes: Minutes = 20,
  hold_vans: Bool = false,  // no van gets its list before its loading time
  lines: Positive = 3,
  ring_seconds: Seconds = 60,
  answer_seconds: Seconds = 45,
  retry_minutes: List<Minutes> = [180, 90, 30],  // before the calls close, earliest first
}

Storm is Json

pub fn parse(text: Str) -> Storm {
  // The vans are in leaving order, and calls close just in time to load the last of them.
  claim if succeeds {
    every at in 1..result.vans.size {
      result.vans[at - 1].departure() <= result.vans[at].departure()
    }
  }

  claim if succeeds {
    result.vans.last() is some(last)
      and result.calls_close() + result.loading_minutes * 1m == last.departure()
      and result.calls_open() < result.calls_close()
  }

  var storm = json.decode_strict<Storm>(text)
  storm.vans.sort_by(van => van.leaves)
  storm.retry_minutes.sort_by(minutes => -minutes)
  if storm.vans.is_empty() { fail error.other("there has to be a van") }
  if storm.calls_close() <= storm.calls_open() {
    fail error.other("the calls have to start before the last van is loaded")
  }

  storm
}

pub fn day_time(clock_time: time.TimeOfDay) -> DayTime { clock_time.ms_since_midnight() * 1ms }

// Shows a time as 14:30.
pub fn clock_text(at: DayTime) -> Text {
  shown = time.TimeOfDay.from_ms_since_midnight(at.ms())
  "{shown.hour.zero_pad(2)}:{shown.minute.zero_pad(2)}"
}

pub fn Van.departure(self) -> DayTime {
  claim result == @leaves.hour * 1h + @leaves.minute * 1m + @leaves.second * 1s + @leaves.ms * 1ms

  day_time(@leaves)
}

// When the van's list has to be ready.
pub fn Storm.loading_time(self, van: Van) -> DayTime { van.departure() - @loading_minutes * 1m }

// Whether less than half of the van's loading time is left. The clock is read to the second, or a
// run that's started with exactly half to go would be too late by the time that it made the list.
pub fn Storm.is_too_late_to_load(self, van: Van, now: DayTime) -> Bool {
  now.round_down(1s) > van.departure() - @loading_minutes * 30s
}

pub fn Storm.calls_open(self) -> DayTime { day_time(@calls_start) }

// An answer after this time would be too late for any van.
pub fn Storm.calls_close(self) -> DayTime {
  @loading_time(@vans.last() else panic("a storm has a van"))
}
