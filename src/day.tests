import ./call { Answer }
import ./plans { Plan }
import ./sample_day { play_call }

test "an early van takes what can be spared, and the last van takes the rest" {
  var today = sample_day.of_size(3)
  play_call(edit today, 9h, :finished, [2])
  play_call(edit today, 9h, :finished, [1])
  play_call(edit today, 9h, :voicemail)

  expect not today.load_van_if_due(10h + 39m)
  expect today.load_van_if_due(10h + 40m)
  expect today.ledger.standings == [:short(1), :delivery(2, 0), :unheard]

  expect not today.load_van_if_due(14h + 39m)
  expect today.load_van_if_due(14h + 40m)
  expect today.ledger.standings == [:delivery(1, 1), :delivery(2, 0), :unheard]
  expect not today.load_van_if_due(14h + 41m)
}

test "the last van waits for a call that's being cut off" {
  var today = sample_day.of_size(1)
  :make(last) = today.next_step(14h + 39m) else panic("a call is due")
  expect today.load_van_if_due(14h + 40m)
  expect not today.load_van_if_due(14h + 40m)

  answers = [Answer { person: last.people[0], days_of_food: 0 }]
  today.end_call(last, Report { ending: :interrupted, answers }, 14h + 40m)
  expect today.load_van_if_due(14h + 40m)
  expect today.ledger.standings == [:delivery(3, 1)]
}

test "once everyone has answered, the vans don't wait" {
  var today = sample_day.of_size(1)
  play_call(edit today, 9h, :finished, [0])
  expect today.load_van_if_due(9h) and today.load_van_if_due(9h)
  expect today.ledger.standings == [:delivery(3, 0)]
}

test "vans that are held wait for their loading times, though everyone has answered" {
  var today = sample_day.of_size(1, plans.held_vans)
  play_call(edit today, 9h, :finished, [0])
  for loading_time in [10h + 40m, 14h + 40m] {
    expect not today.load_van_if_due(loading_time - 1ms)
    expect today.load_van_if_due(loading_time)
  }
}

test "a van that has left takes nothing" {
  var today = sample_day.of_size(1)
  play_call(edit today, 9h, :finished, [0])
  expect today.load_van_if_due(11h) and today.load_van_if_due(11h)
  expect today.ledger.standings == [:delivery(3, 1)]
}

test "a day goes on from its own ledger and leads" {
  var earlier = sample_day.of_size(2), today = sample_day.of_size(2)
  play_call(edit earlier, 9h, :finished, [0])
  play_call(edit earlier, 9h, :voicemail)
  expect today.resume(earlier.ledger, earlier.schedule.leads)
  expect today.ledger.standings == [:short(3), :unheard]
  expect today.next_step(10h) == :wait_until(11h + 40m)
}

test "a ledger with other vans or days of closure is refused" {
  var today = sample_day.of_size(2)
  other = each(plans.three_vans, Plan { ..plans.two_vans, closure_days: 4 })
  expect not today.resume(Ledger.new(2, other.storm()), today.schedule.leads)
}

test "progress that's about other clients or numbers is refused" {
  var today = sample_day.of_size(1)
  expect not today.resume(sample_day.of_size(2).ledger, today.schedule.leads)

  other = sample_day.with_roster(each("0,Client 0,Elm St,555-0199,,,,\n", "0,Al,Elm St,,,,,\n"))
  expect not today.resume(today.ledger, other.schedule.leads)
}

type LoadingMinutes = Int where 1 <= it <= 60
type Offset = Int where -40_000 <= it <= 40_000

test "whatever the loading time, a box goes on the first van that has half of it left" (
  loading_minutes: LoadingMinutes,
  is_near_last_van: Bool,
  ms_late: Offset,
) {
  var today = sample_day.of_size(1, Plan { ..plans.two_vans, loading_minutes })
  play_call(edit today, 9h, :finished, [0])

  near = Int(is_near_last_van)
  now = [11h, 15h][near] - loading_minutes * 30s + ms_late * 1ms
  expect today.load_van_if_due(now) and today.load_van_if_due(now)
  van = if ms_late >= 1000 { near + 1 } else { near }
  expect today.ledger.standings == [if van < 2 { :delivery(3, van) } else { :short(3) }]
}

test "the limit is the end of the second in which half of the loading time is left" {
  (now, van) = each((10h + 50m, 0), (10h + 50m + 999ms, 0), (10h + 50m + 1s, 1))
  var today = sample_day.of_size(1)
  play_call(edit today, 9h, :finished, [0])
  expect today.load_van_if_due(now) and today.load_van_if_due(now)
  expect today.ledger.standings == [:delivery(3, van)]
}

test "between a call and a hand answer, the fewer days stand, whichever came first" {
  (by_phone, by_hand, expected) = each(
    (1, 7, Standing.short(2)),
    (2, 0, Standing.short(3)),
    (5, 2, Standing.short(1)),
    (5, 4, Standing.confirmed(4, :coordinator)),
    (5, 5, Standing.confirmed(5, :own)),
    (5, 6, Standing.confirmed(5, :own)),
  )
  is_hand_first = each(true, false)
  var today = sample_day.of_size(1)
  :make(made) = today.next_step(9h) else panic("a call is due")
  if is_hand_first { expect today.set_hand_answer(0, by_hand) }
  answers = [Answer { person: made.people[0], days_of_food: by_phone }]
  today.end_call(made, Report { ending: :finished, answers }, 9h)
  if not is_hand_first { expect today.set_hand_answer(0, by_hand) }
  expect today.ledger.standings == [expected]
}

test "replacing or withdrawing a hand answer goes back as far as the call's answer" {
  var today = sample_day.of_size(1)
  play_call(edit today, 9h, :finished, [2])
  expect today.set_hand_answer(0, 0) and today.ledger.standings == [:short(3)]
  expect today.set_hand_answer(0, each(some(9), none)) and today.ledger.standings == [:short(1)]
}

test "a shortage counts against a hand answer as soon as it's pressed, until the call corrects it" {
  is_hand_first = each(true, false)
  var today = sample_day.of_size(1)
  :make(made) = today.next_step(9h) else panic("a call is due")
  if is_hand_first { expect today.set_hand_answer(0, 7) }
  today.note_shortage(Answer { person: made.people[0], days_of_food: 0 })
  if not is_hand_first { expect today.set_hand_answer(0, 7) }
  expect today.ledger.standings == [:short(3)]

  answers = [Answer { person: made.people[0], days_of_food: 8 }]
  today.end_call(made, Report { ending: :finished, answers }, 9h)
  expect today.ledger.standings == [:confirmed(7, :coordinator)]
}

test "a call that ends after a box is promised only counts if that box is taken back" {
  var today = sample_day.of_size(1)
  :make(made) = today.next_step(10h + 39m) else panic("a call is due")
  expect today.set_hand_answer(0, 2) and today.load_van_if_due(10h + 40m)
  answers = [Answer { person: made.people[0], days_of_food: 0 }]
  today.end_call(made, Report { ending: :finished, answers }, 10h + 41m)
  expect not today.set_hand_answer(0, each(some(0), none))
  expect today.ledger.standings == [:delivery(1, 0)]

  var book = today.ledger
  book.unload_last_van()
  expect book.standings == [:short(3)]
}

test "a call leaves out a housemate who has a hand answer, until it's withdrawn" {
  var today = sample_day.with_roster("a,Al,Elm St,555-0101,,,,\nb,Bo,Elm St,555-0101,,,,\n")
  play_call(edit today, 9h, :voicemail)
  expect today.set_hand_answer(0, 5)
  play_call(edit today, 12h, :finished, [4])
  expect today.ledger.standings == [:confirmed(5, :coordinator), :confirmed(4, :own)]
  expect today.next_step(12h) == :stop

  expect today.set_hand_answer(0, none)
  for now in [12h, 13h + 10m, 14h + 10m] { play_call(edit today, now, :voicemail) }
  expect today.next_step(14h + 30m) == :stop
}
