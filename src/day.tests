import ./call { Answer }
import ./sample_day { play_call }

test "an early van takes what can be spared, and the last van takes the rest" {
  var today = sample_day.of_size(3)
  play_call(edit today, 9h, :finished, [2])
  play_call(edit today, 9h, :finished, [1])
  play_call(edit today, 9h, :voicemail)

  expect not today.load_van_if_due(10h + 39m)
  expect today.load_van_if_due(10h + 40m)
  expect today.ledger.standings == [:short(1), :delivery(2, 0), :unheard]

  expect not today.load_van_if_due(14h + 39m)
  expect today.load_van_if_due(14h + 40m)
  expect today.ledger.standings == [:delivery(1, 1), :delivery(2, 0), :unheard]
  expect not today.load_van_if_due(14h + 41m)
}

test "the last van waits for a call that's being cut off" {
  var today = sample_day.of_size(1)
  :make(last) = today.next_step(14h + 39m) else panic("a call is due")
  expect today.load_van_if_due(14h + 40m)
  expect not today.load_van_if_due(14h + 40m)

  answers = [Answer { person: last.people[0], days_of_food: 0 }]
  today.end_call(last, Report { ending: :interrupted, answers }, 14h + 40m)
  expect today.load_van_if_due(14h + 40m)
  expect today.ledger.standings == [:delivery(3, 1)]
}

test "once everyone has answered, the vans don't wait" {
  var today = sample_day.of_size(1)
  play_call(edit today, 9h, :finished, [0])
  expect today.load_van_if_due(9h) and today.load_van_if_due(9h)
  expect today.ledger.standings == [:delivery(3, 0)]
}

test "a van that has left takes nothing" {
  var today = sample_day.of_size(1)
  play_call(edit today, 9h, :finished, [0])
  expect today.load_van_if_due(11h) and today.load_van_if_due(11h)
  expect today.ledger.standings == [:delivery(3, 1)]
}
