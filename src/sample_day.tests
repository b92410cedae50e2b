// A small day for tests: the vans are loaded at 10:40 and 14:40.
import ./call { Answer, Ending, Report }
import ./day { Day }
import ./roster
import ./storm { DayTime, Days }

pub const plan = `
  {"date": "2027-03-01", "calls_start": "09:00", "boxes": 2, "lines": 2, "vans": [
    {"name": "Early", "leaves": "11:00", "room": 2},
    {"name": "Late", "leaves": "15:00", "room": 2}]}
  `

// The same day, with other amounts.
pub fn plan_with(boxes: Size, rooms: [Size; 2], lines: Int = 2) -> Text {
  plan
    .replace(`"boxes": 2, "lines": 2`, "\"boxes\": {boxes}, \"lines\": {lines}")
    .replace(`"11:00", "room": 2`, "\"11:00\", \"room\": {rooms[0]}")
    .replace(`"15:00", "room": 2`, "\"15:00\", \"room\": {rooms[1]}")
}

pub fn plan_with_third_van() -> Text {
  plan.replace("]}", `, {"name": "Extra", "leaves": "13:00", "room": 2}]}`)
}

pub fn with_vans_held(settings: Str) -> Text {
  settings.replace(`"lines"`, `"hold_vans": true, "lines"`)
}

pub const header = "id,name,address,phone,language,backup_name,backup_phone,backup_language\n"

// Each of these clients has a phone of their own.
pub fn living_at(house_numbers: [Size]) -> Day {
  var rows = ""
  for id, number in house_numbers {
    rows.add("{id},Client {id},{number} Elm St,555-010{id},,,,\n")
  }

  with_roster(rows)
}

pub fn of_size(clients: Size) -> Day { living_at(List.filled_by(clients, id => Size(id))) }

pub fn with_roster(rows: Str) -> Day { Day.new(storm.parse(plan), roster.parse(header + rows)) }

// Makes the next call, in which the people give these answers.
pub fn play_call(edit today: Day, now: DayTime, ending: Ending, food: [Days] = []) {
  :make(next) = today.next_step(now) else panic("a call is due")
  answers =
    List.filled_by(food.size, at => Answer { person: next.people[at], days_of_food: food[at] })
  today.end_call(next, Report { ending, answers }, now)
}
