import ./plans
import ./sample_day { play_call }

// The rows after the heading, each with only its id and the sheet's own columns.
fn rows(sheet: Sheet, today: Day, now: DayTime) -> List<Text> {
  csv.rows(text(sheet, today, now), ',')[1..].map(row => "{row[0]}|{row[5..].join("|")}")
}

test "everyone is on the follow-up list until they're confirmed or have a box" {
  var today = sample_day.of_size(5)
  expect rows(:follow_ups, today, 9h).size == 5

  play_call(edit today, 9h, :voicemail)
  for food in [2, 4, 1, 0] { play_call(edit today, 9h, :finished, [food]) }
  expect rows(:follow_ups, today, 10h) == [
    "4|3|no box yet|short of food, and waiting for a van||",
    "3|2|no box yet|short of food, and waiting for a van||",
    "1|1|visit|short of food, and no box is left||",
    "0|unknown|not reached yet|client: voicemail; backup: no number||",
  ]

  expect today.load_van_if_due(10h + 40m) and today.load_van_if_due(14h + 40m)
  expect sheets(today.ledger) == [:van(0), :van(1), :confirmed, :follow_ups]
  expect rows(:confirmed, today, 15h) == ["2|4|household"]
  expect rows(:van(0), today, 15h) == ["4|3|1|Early|11:00"]
  expect rows(:van(1), today, 15h) == ["3|2|1|Late|15:00"]
  expect rows(:follow_ups, today, 15h) == [
    "1|1|visit|short of food, and no box is left||",
    "0|unknown|visit|client: voicemail; backup: no number||",
  ]
  expect summary(today.ledger)
    == "5 clients: 1 confirmed, 2 with a delivery, 2 to follow up. 0 boxes left."
}

test "a client who can't be phoned needs a visit from the start" {
  today = sample_day.with_roster(
    "a,Al,Elm St,555-0101,,Jo,555-0101,\nb,Bea,Elm St,555-0102,Tagalog,,,\nc,Cy,Elm St,see desk,,,,\n"
  )
  expect rows(:follow_ups, today, 9h) == [
    "b|unknown|visit|client: needs an interpreter for Tagalog; backup: no number||",
    "c|unknown|visit|client: number can't be dialed; backup: no number||",
    "a|unknown|not reached yet|client: not called; backup: same number|Jo|555-0101",
  ]
}

test "a shortage that no van could serve is a visit, even with boxes left" {
  var today = sample_day.of_size(1)
  play_call(edit today, 9h, :finished, [0])
  expect today.load_van_if_due(15h) and today.load_van_if_due(15h)
  expect rows(:follow_ups, today, 15h) == ["0|3|visit|short of food, and no van could take a box||"]
}

test "a name can't run as a formula" {
  expect text(:follow_ups, sample_day.with_roster("a,=1+1,Elm St,,,,,\n"), 9h).contains("'=1+1")
}

test "nobody is said to be waiting for a van that has no room" {
  plan = plans.two_vans.with_amounts(boxes: 4, rooms: [1, 0])
  var today = sample_day.of_size(3, plan)
  for food in [0, 0] { play_call(edit today, 9h, :finished, [food]) }
  expect today.load_van_if_due(10h + 40m)
  expect rows(:follow_ups, today, 11h)[0]
    == "1|3|visit|short of food, and no van could take a box||"
}

test "a housemate waits for a van, and the one whom they go ahead of needs a visit" {
  var today = sample_day.living_at([12, 4, 12])
  for food in [0, 2, 2] { play_call(edit today, 9h, :finished, [food]) }
  expect rows(:follow_ups, today, 9h)[1..] == [
    "1|1|visit|short of food, and no box is left||",
    "2|1|no box yet|short of food, and waiting for a van||",
  ]

  // Now the home will be split, and the next van will start again from the roster's order.
  expect today.set_room(0, 1)
  expect rows(:follow_ups, today, 9h)[1..] == [
    "2|1|visit|short of food, and no box is left||",
    "1|1|no box yet|short of food, and waiting for a van||",
  ]
}

test "who is told to wait allows for the boxes that an early van will hold back" {
  plan = plans.two_vans.with_amounts(boxes: 3, rooms: [3, 3])
  var today = sample_day.living_at([12, 1, 2, 12, 3, 4], plan)
  for food in [0, 1, 2, 2] { play_call(edit today, 9h, :finished, [food]) }
  expect rows(:follow_ups, today, 9h)[2..4] == [
    "3|1|visit|short of food, and no box is left||",
    "2|1|no box yet|short of food, and waiting for a van||",
  ]

  expect today.load_van_if_due(10h + 40m) and today.load_van_if_due(14h + 40m)
  expect today.ledger.standings[..4]
    == [:delivery(3, 0), :delivery(2, 1), :delivery(1, 1), :short(1)]
}

type Few = Int where 0 <= it <= 4

test "if no more shortages are found, just those who were told to wait get a box" (
  food: [Few; 5],
  house_numbers: [Few; 6],
  boxes: Few,
  rooms: [Few; 2],
  is_early_van_loaded: Bool,
) {
  plan = plans.two_vans.with_amounts(boxes, [rooms[0], rooms[1]])
  var today = sample_day.living_at(house_numbers.map(number => Size(number)), plan)
  for days in food { play_call(edit today, 9h, :finished, [days]) }
  if is_early_van_loaded { expect today.load_van_if_due(10h + 40m) }
  listed = csv.rows(text(:follow_ups, today, 10h + 40m), ',')[1..].map(row => (row[0], row[6]))

  _ = today.load_van_if_due(10h + 40m)
  expect today.load_van_if_due(14h + 40m) and not today.has_van_to_load()
  for (id, needs) in listed {
    standing = today.ledger.standings[id.to_int() else panic("an id is a place on the roster")]
    expect (needs == "no box yet") == (standing is :delivery(_, _))
  }
}

type SecondsLate = Int where -2 <= it <= 2

test "as a van becomes too late, the follow-up list already says what will come of it" (
  food: [Few; 5],
  boxes: Few,
  rooms: [Few; 2],
  is_last_van: Bool,
  seconds_late: SecondsLate,
) {
  plan = plans.two_vans.with_amounts(boxes, [rooms[0], rooms[1]])
  var today = sample_day.of_size(5, plan)
  for days in food { play_call(edit today, 9h, :finished, [days]) }
  now = (if is_last_van { 14h } else { 10h }) + 50m + seconds_late * 1s
  for_a_visit = rows(:follow_ups, today, now).filter(row => not row.contains("|no box yet|"))

  expect today.load_van_if_due(now) and today.load_van_if_due(now)
  expect rows(:follow_ups, today, now) == for_a_visit
}

test "those who are leaving a sheet keep their rows, exactly as they were" {
  var today = sample_day.with_roster(
    "=a,\"Al, \"\"Sr\"\"\",\"Elm St\nFlat 2\",,,,,\nb,Bo,Elm St,,,,,\nc,Cy,Elm St,,,,,\n"
  )
  expect today.set_hand_answer(0, 5) and today.set_hand_answer(1, 5)
  earlier = text(:confirmed, today, 9h)
  expect today.set_hand_answer(0, 0) and today.set_hand_answer(1, 6) and today.set_hand_answer(2, 5)
  later = text(:confirmed, today, 9h)

  expect with_leavers(later, earlier) is some(both)
    and csv.rows(both, ',') == csv.rows(later, ',') + [csv.rows(earlier, ',')[1]]
  expect with_leavers(later, each("", "\n\n", "\"damaged")) is none
}
