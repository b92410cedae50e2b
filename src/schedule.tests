import ./plans { Plan }

// Calls close at 14:40, so the retries are planned for 11:40, 13:10 and 14:10.
const plan = Plan { ..plans.one_van, lines: 1 }

// Each pair is a client's phone and their backup's.
fn schedule_for(phones: [(Str, Str)]) -> Schedule {
  var text = "id,name,address,phone,language,backup_name,backup_phone,backup_language\n"
  for id, (own, backup) in phones { text.add("{id},Name,Elm St,{own},,,{backup},\n") }
  Schedule.new(roster.parse(text))
}

fn Schedule.step_at(edit self, now: DayTime, settings: Plan = plan) -> Step {
  @next_step(now, List.filled(@leads.size, Standing.unheard), settings.storm())
}

fn unheard_after(ending: Ending) -> Report { Report { ending, answers: [] } }

// Plays a day on one line, in which every call takes a minute and has this ending.
fn calls_made(
  take schedule: Schedule,
  from: DayTime = 9h,
  ending: Ending = :no_answer,
  settings: Plan = plan,
) -> List<Text> {
  var now = from, made = List<Text>()
  loop {
    match schedule.step_at(now, settings) {
      :make(next) => {
        made.push("{storm.clock_text(now)} {next.number} {next.people.map(each => each.client)}")
        now += 1m
        schedule.end_call(next, unheard_after(ending), now)
      }
      :wait_until(later) => now = later
      :stop => return made
    }
  }
}

test "retries are timed back from the last van, and the backup is tried in each round" {
  expect calls_made(schedule_for([("555-0101", "555-0102")])) == [
    "09:00 5550101 [0]", "09:01 5550102 [0]",
    "11:40 5550101 [0]", "11:41 5550102 [0]",
    "13:10 5550101 [0]", "13:11 5550102 [0]",
    "14:10 5550101 [0]", "14:11 5550102 [0]",
  ]
}

test "after a late start, retries are still spaced out, and stop when calls close" {
  expect calls_made(schedule_for([("555-0101", "")]), from: 14h + 10m)
    == ["14:10 5550101 [0]", "14:21 5550101 [0]", "14:32 5550101 [0]"]
}

test "with many to retry, the rounds start early enough to finish" {
  phones = List.filled_by(50, index => "555-01{index.zero_pad(2)}")
  expect calls_made(schedule_for(phones.map(phone => (phone[..], "")))).size == 4 * 50
}

test "people who share a phone or a backup share a call, and homes come first" {
  schedule = schedule_for([("555-0101", "555-0109"), ("555-0102", "555-0109"), ("5550101", "")])
  expect calls_made(schedule)[..4]
    == ["09:00 5550101 [0, 2]", "09:01 5550102 [1]", "09:02 5550109 [0, 1]", "11:40 5550101 [0, 2]"]
}

test "a backup on the client's own phone doesn't double the calls" {
  expect calls_made(schedule_for([("555-0101", "555 0101")])).size == 4
}

test "a number that's out of service is only tried once" {
  expect calls_made(schedule_for([("555-0101", "555-0102")]), ending: :not_in_service)
    == ["09:00 5550101 [0]", "09:01 5550102 [0]"]
}

test "a number that's out of service isn't tried again for another client" {
  schedule = schedule_for([("555-0101", ""), ("555-0102", "555-0101")])
  expect calls_made(schedule, ending: :not_in_service) == ["09:00 5550101 [0]", "09:01 5550102 [1]"]
}

test "a fault on our side doesn't use up a try" {
  expect calls_made(schedule_for([("555-0101", "")]), from: 13h, ending: :line_fault).size == 10
}

test "two lines never ask about one client at once" {
  var schedule = schedule_for([("555-0101", "555-0109"), ("555-0101", "555-0108")])
  :make(home) = schedule.step_at(9h) else panic("the home is due")
  expect schedule.step_at(9h) is :wait_until(_)

  schedule.end_call(home, unheard_after(:voicemail), 9h + 1m)
  expect schedule.step_at(9h + 1m) is :make(Call { number: "5550109", .. })
  :make(second) = schedule.step_at(9h + 1m) else panic("the second backup is due")
  schedule.end_call(second, unheard_after(:voicemail), 9h + 2m)

  // The home's retry waits for the first backup's call, so that it can cover both people.
  expect schedule.step_at(12h) is :wait_until(_)
}

test "being other clients' backup doesn't hurry a client's own tries, or use them up" {
  schedule = schedule_for([("555-0101", ""), ("555-0102", "555-0101")])
  expect calls_made(schedule) == [
    "09:00 5550101 [0]", "09:01 5550102 [1]", "09:02 5550101 [1]",
    "11:40 5550101 [0]", "11:41 5550102 [1]", "11:42 5550101 [1]",
    "13:10 5550101 [0]", "13:11 5550102 [1]", "13:12 5550101 [1]",
    "14:10 5550101 [0]", "14:11 5550102 [1]", "14:12 5550101 [1]",
  ]
}

test "a later call to a backup also asks about those who live there, who keep their retries" {
  var schedule = schedule_for([("555-0101", ""), ("555-0102", "555-0101")])
  for _ in 0..2 {
    :make(home) = schedule.step_at(9h) else panic("a home is due")
    schedule.end_call(home, unheard_after(:no_answer), 9h)
  }

  made = calls_made(schedule, from: 9h + 10m)
  expect made.filter(each => each.contains("5550101 [0"))
    == ["09:10 5550101 [0, 1]", "11:40 5550101 [0]", "13:10 5550101 [0]", "14:10 5550101 [0]"]
}

test "the last retry is made even if the retries are planned close together" {
  settings = Plan { ..plan, retry_minutes: [20, 10, 5] }
  expect calls_made(schedule_for([("555-0101", "")]), settings: settings).size == 4
}

type RetryMinutes = Int where 1 <= it <= 60
type HomeCount = Int where 1 <= it <= 5

test "with the whole day to spare, every try is made, however the retries are planned" (
  retries: List<RetryMinutes>,
  homes: HomeCount,
  has_backups: Bool,
) {
  minutes = retries.first_items(5).map(each => Int(each))
  phones =
    List.filled_by(homes, at => ("555-010{at}", if has_backups { "555-020{at}" } else { "" }))
  schedule = schedule_for(phones.map(((own, backup)) => (own[..], backup[..])))
  expect calls_made(schedule, settings: Plan { ..plan, retry_minutes: minutes }).size
    == (1 + minutes.size) * homes * (if has_backups { 2 } else { 1 })
}
