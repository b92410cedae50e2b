import ./call { Person }

// A call in which each of these clients gave these days of food.
fn report(ending: Ending, answers: [(Size, Days)]) -> Report {
  Report {
    ending,
    answers: answers.map(((client, days_of_food)) => Answer {
      person: Person { client, name: "", role: :own, language: :english },
      days_of_food,
    }),
  }
}

test "people on one call are counted separately" {
  var ledger = Ledger.new(4, 3)
  ledger.record(report(:finished, [(0, 3), (1, 2), (3, 0)]))
  expect ledger.standings == [:confirmed(3, :own), :short(1), :unheard, :short(3)]
}

test "a call that didn't finish can report a shortage, but confirms nobody" {
  var ledger = Ledger.new(2, 3)
  ledger.record(report(each(Ending.all.filter(ending => ending is not :finished)), [
    (0, 9),
    (1, 1),
  ]))
  expect ledger.standings == [:unheard, :short(2)]
}

test "a later call doesn't undo a shortage" {
  var ledger = Ledger.new(1, 3)
  ledger.record(report(:half_finished, [(0, 0)]))
  ledger.record(report(:finished, [(0, 9)]))
  expect ledger.standings == [:short(3)]
}
