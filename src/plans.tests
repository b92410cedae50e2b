// Settings for the tests' storm.json. Vary one as in `Plan { ..plans.two_vans, boxes: 3 }`.
import json { Json }
import ./storm { Storm }

pub data Van { name: Text = "Van", leaves: Text, room: Int }

// A setting that's none is left out of the file, so that the program's own default is tested.
pub data Plan {
  date: Text = "2027-03-01",  // the day on which a test's clock starts
  calls_start: Text = "09:00",
  boxes: Int,
  vans: List<Van>,
  closure_days: Int? = none,
  lines: Int? = none,
  loading_minutes: Int? = none,
  hold_vans: Bool? = none,
  retry_minutes: List<Int>? = none,
  ring_seconds: Int? = none,
  answer_seconds: Int? = none,
}

Plan is Json

// The vans are loaded at 10:40 and 14:40, and the retries are due at 11:40, 13:10 and 14:10.
pub const two_vans = Plan {
  boxes: 2,
  lines: 2,
  vans: [
    Van { name: "Early", leaves: "11:00", room: 2 },
    Van { name: "Late", leaves: "15:00", room: 2 },
  ],
}

// A run with these lasts until 14:40, even if everyone answers at once.
pub const held_vans = Plan { ..two_vans, hold_vans: true }

pub const three_vans = Plan {
  ..two_vans,
  vans: two_vans.vans + [Van { name: "Extra", leaves: "13:00", room: 2 }],
}

// The calls close at 14:40 here too.
pub const one_van = Plan { boxes: 1, vans: [Van { leaves: "15:00", room: 1 }] }

// Each number is tried once, on one line, so a rehearsal's output is short and always the same.
pub const one_try = Plan {
  date: "2027-01-08",
  boxes: 4,
  lines: 1,
  answer_seconds: 2,
  retry_minutes: some([]),
  vans: [Van { leaves: "13:00", room: 5 }],
}

pub fn Plan.with_amounts(self, boxes: Int, rooms: [Int]) -> Plan {
  require rooms.size == @vans.size

  Plan {
    ..self,
    boxes,
    vans: List.filled_by(rooms.size, at => Van { ..@vans[at], room: rooms[at] }),
  }
}

pub fn Plan.json(self) -> Text { json.encode(self) }

pub fn Plan.storm(self) -> Storm { storm.parse(@json()) }
