import ./call { Person }

fn unheard(clients: Size, stock: Size = 0, take rooms: List<Size> = []) -> Ledger {
  Ledger { closure_days: 3, stock, rooms, standings: List.filled(clients, Standing.unheard) }
}

// A call in which each of these clients gave these days of food.
fn report(ending: Ending, answers: [(Size, Days)]) -> Report {
  Report {
    ending,
    answers: answers.map(((client, days_of_food)) => Answer {
      person: Person { client, name: "", role: :own, language: :english },
      days_of_food,
    }),
  }
}

test "people on one call are counted separately" {
  var ledger = unheard(4)
  ledger.record(report(:finished, [(0, 3), (1, 2), (3, 0)]))
  expect ledger.standings == [:confirmed(3, :own), :short(1), :unheard, :short(3)]
}

test "a call that didn't finish can report a shortage, but confirms nobody" {
  var ledger = unheard(2)
  ledger.record(report(each(Ending.all.filter(ending => ending is not :finished)), [
    (0, 9),
    (1, 1),
  ]))
  expect ledger.standings == [:unheard, :short(2)]
}

test "a later call doesn't undo a shortage" {
  var ledger = unheard(1)
  ledger.record(report(:half_finished, [(0, 0)]))
  ledger.record(report(:finished, [(0, 9)]))
  expect ledger.standings == [:short(3)]
}

fn after_calls(food: [Days], stock: Size, take rooms: List<Size>) -> Ledger {
  var ledger = unheard(food.size, stock, rooms)
  for client, days in food { ledger.record(report(:finished, [(client, days)])) }
  ledger
}

test "boxes go by days of shortfall, and then by the roster" {
  var ledger = after_calls([2, 1, 5, 0, 1], stock: 2, rooms: [9])
  ledger.load_next_van(9)
  expect ledger.standings
    == [:short(1), :delivery(2, 0), :confirmed(5, :own), :delivery(3, 0), :short(2)]
}

test "whoever doesn't fit on one van goes on the next" {
  var ledger = after_calls([2, 0, 1], stock: 9, rooms: [1, 1])
  ledger.load_next_van(9)
  ledger.load_next_van(9)
  expect ledger.standings == [:short(1), :delivery(3, 0), :delivery(2, 1)]
  expect ledger.boxes_left() == 7
}

test "an early van leaves boxes for those we haven't heard from" {
  expect after_calls([2, 2, 2], stock: 3, rooms: [9, 9]).boxes_to_spare(still_calling: 2) == 1
  expect after_calls([2, 2, 2], stock: 3, rooms: [9, 9]).boxes_to_spare(still_calling: 7) == 0
}

test "a box isn't held back if no later van could carry it, or from an empty cupboard" {
  expect after_calls([2, 2, 2], stock: 3, rooms: [9, 1]).boxes_to_spare(still_calling: 7) == 2
  expect after_calls([0, 0, 2], stock: 3, rooms: [9, 9]).boxes_to_spare(still_calling: 7) == 2
}

// Some clients answer before the first van, and the rest only afterward.
test "with room on the vans, answering late never costs a box to someone better off" (
  early: List<Days>,
  late: List<Days>,
  stock: u8,
) {
  var ledger = unheard(early.size + late.size, stock % 8, [8, 8])
  for client, days in early { ledger.record(report(:finished, [(client, days)])) }
  ledger.load_next_van(ledger.boxes_to_spare(late.size))
  for at, days in late { ledger.record(report(:finished, [(early.size + at, days)])) }
  ledger.load_next_van(ledger.boxes_to_spare(0))

  for waiting in ledger.standings {
    :short(days) = waiting else continue
    expect ledger.boxes_left() == 0
    expect not ledger.standings.any(each => each is :delivery(served, _) and served < days)
  }
}
