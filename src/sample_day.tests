// Small days, for the tests that call the pure modules directly.
import ./call { Answer, Ending, Report }
import ./day { Day }
import ./plans { Plan }
import ./roster
import ./storm { DayTime, Days }

pub const header = "id,name,address,phone,language,backup_name,backup_phone,backup_language\n"

// Each of these clients has a phone of their own.
pub fn living_at(house_numbers: [Size], plan: Plan = plans.two_vans) -> Day {
  var rows = ""
  for id, number in house_numbers {
    rows.add("{id},Client {id},{number} Elm St,555-010{id},,,,\n")
  }

  with_roster(rows, plan)
}

pub fn of_size(clients: Size, plan: Plan = plans.two_vans) -> Day {
  living_at(List.filled_by(clients, id => Size(id)), plan)
}

pub fn with_roster(rows: Str, plan: Plan = plans.two_vans) -> Day {
  Day.new(plan.storm(), roster.parse(header + rows))
}

// Makes the next call, in which the people give these answers.
pub fn play_call(edit today: Day, now: DayTime, ending: Ending, food: [Days] = []) {
  :make(next) = today.next_step(now) else panic("a call is due")
  answers =
    List.filled_by(food.size, at => Answer { person: next.people[at], days_of_food: food[at] })
  today.end_call(next, Report { ending, answers }, now)
}
