import ./call { Person }
import ./van_model

fn unheard(clients: Size, stock: Size = 0, take rooms: List<Size> = []) -> Ledger {
  Ledger { closure_days: 3, stock, rooms, standings: List.filled(clients, Standing.unheard) }
}

// A call in which each of these clients gave these days of food.
fn report(ending: Ending, answers: [(Size, Days)]) -> Report {
  Report {
    ending,
    answers: answers.map(((client, days_of_food)) => Answer {
      person: Person { client, name: "", role: :own, language: :english },
      days_of_food,
    }),
  }
}

test "people on one call are counted separately" {
  var ledger = unheard(4)
  ledger.record(report(:finished, [(0, 3), (1, 2), (3, 0)]))
  expect ledger.standings == [:confirmed(3, :own), :short(1), :unheard, :short(3)]
}

test "a call that didn't finish can report a shortage, but confirms nobody" {
  var ledger = unheard(2)
  ledger.record(report(each(Ending.all.filter(ending => ending is not :finished)), [
    (0, 9),
    (1, 1),
  ]))
  expect ledger.standings == [:unheard, :short(2)]
}

test "a later call doesn't undo a shortage" {
  var ledger = unheard(1)
  ledger.record(report(:half_finished, [(0, 0)]))
  ledger.record(report(:finished, [(0, 9)]))
  expect ledger.standings == [:short(3)]
}

fn after_calls(food: [Days], stock: Size, take rooms: List<Size>) -> Ledger {
  var ledger = unheard(food.size, stock, rooms)
  for client, days in food { ledger.record(report(:finished, [(client, days)])) }
  ledger
}

fn Ledger.load_living_alone(edit self, spare: Size) {
  @load_next_van(List.filled_by(@standings.size, client => Size(client)), spare)
}

test "boxes go by days of shortfall, and then by the roster" {
  var ledger = after_calls([2, 1, 5, 0, 1], stock: 2, rooms: [9])
  ledger.load_living_alone(9)
  expect ledger.standings
    == [:short(1), :delivery(2, 0), :confirmed(5, :own), :delivery(3, 0), :short(2)]
}

test "whoever doesn't fit on one van goes on the next" {
  var ledger = after_calls([2, 0, 1], stock: 9, rooms: [1, 1])
  ledger.load_living_alone(9)
  ledger.load_living_alone(9)
  expect ledger.standings == [:short(1), :delivery(3, 0), :delivery(2, 1)]
  expect ledger.boxes_left() == 7
}

test "an early van leaves boxes for those we haven't heard from" {
  expect after_calls([2, 2, 2], stock: 3, rooms: [9, 9]).boxes_to_spare(still_calling: 2) == 1
  expect after_calls([2, 2, 2], stock: 3, rooms: [9, 9]).boxes_to_spare(still_calling: 7) == 0
}

test "a box isn't held back if no later van could carry it, or from an empty cupboard" {
  expect after_calls([2, 2, 2], stock: 3, rooms: [9, 1]).boxes_to_spare(still_calling: 7) == 2
  expect after_calls([0, 0, 2], stock: 3, rooms: [9, 9]).boxes_to_spare(still_calling: 7) == 2
}

// Some clients answer before the first van, and the rest only afterward.
test "with room on the vans, answering late never costs a box to someone better off" (
  early: List<Days>,
  late: List<Days>,
  stock: u8,
) {
  var ledger = unheard(early.size + late.size, stock % 8, [8, 8])
  for client, days in early { ledger.record(report(:finished, [(client, days)])) }
  ledger.load_living_alone(ledger.boxes_to_spare(late.size))
  for at, days in late { ledger.record(report(:finished, [(early.size + at, days)])) }
  ledger.load_living_alone(ledger.boxes_to_spare(0))

  for waiting in ledger.standings {
    :short(days) = waiting else continue
    expect ledger.boxes_left() == 0
    expect not ledger.standings.any(each => each is :delivery(served, _) and served < days)
  }
}

test "a housemate goes before someone else who is just as short" {
  var ledger = after_calls([0, 2, 2], stock: 2, rooms: [9])
  ledger.load_next_van([0, 1, 0], spare: 2)
  expect ledger.standings == [:delivery(3, 0), :short(1), :delivery(1, 0)]
}

test "a housemate doesn't take the last box or place from someone who is more days short" {
  (stock, room) = each((2, 9), (9, 2))
  var ledger = after_calls([0, 2, 1], stock, [room])
  ledger.load_next_van([0, 0, 1], spare: stock)
  expect ledger.standings == [:delivery(3, 0), :short(1), :delivery(2, 0)]
}

test "a housemate's box is only held back along with that of someone more days short" {
  (spare, expected) = each(
    (1, [Standing.delivery(3, 0), :short(1), :short(2)]),
    (2, [Standing.delivery(3, 0), :delivery(1, 0), :delivery(2, 0)]),
  )
  var ledger = after_calls([0, 2, 1], stock: 3, rooms: [9, 9])
  ledger.load_next_van([0, 0, 1], spare)
  expect ledger.standings == expected
}

test "a housemate's box counts among those that can be spared" {
  var ledger = after_calls([0, 2, 2, 2], stock: 9, rooms: [9, 9])
  ledger.load_next_van([0, 1, 0, 0], spare: each(1, 2, 3))
  expect ledger.standings == [:delivery(3, 0), :short(1), :delivery(1, 0), :delivery(1, 0)]
}

test "a home that doesn't fit is split, and whoever is left has no head start" {
  var ledger = after_calls([2, 0, 2], stock: 9, rooms: [1, 1])
  for _ in 0..2 { ledger.load_next_van([0, 1, 1], spare: 8) }
  expect ledger.standings == [:delivery(1, 1), :delivery(3, 0), :short(1)]
}

type Few = Int where 0 <= it <= 3
data Resident { home: Few, food: Few? }

// Whom a van would serve if it took housemates straight away, whoever that left behind.
fn home_by_home(standings: [Standing], homes: [Home], capacity: Int, spare: Int) -> List<Standing> {
  everyone = List.filled_by(standings.size, client => client)
  line = [3, 2, 1].flat_map(days => everyone.filter(client => standings[client] == :short(days)))
  var after = copy standings, boxes = 0
  for picked in line {
    if boxes >= spare { break }
    for client in line.filter(each => homes[each] == homes[picked]) {
      if boxes < capacity and after[client] is :short(days) {
        after[client] = :delivery(days, 0)
        boxes += 1
      }
    }
  }

  after
}

test "a van goes home by home, unless that would leave behind someone more days short" (
  residents: [Resident; 7],
) {
  homes = residents.map(resident => Size(resident.home))
  for room in 0..=7 {
    var before = unheard(7, stock: 6, rooms: [room])
    for client, resident in residents {
      if resident.food is some(days) { before.record(report(:finished, [(client, days)])) }
    }

    for spare in 0..=6 {
      var ledger = copy before, modeled = copy before.standings
      ledger.load_next_van(homes, spare)
      _ = van_model.load(edit modeled, homes, van: 0, capacity: min(room, 6), spare: spare)
      expect ledger.standings == modeled

      plain = home_by_home(before.standings, homes, min(room, 6), spare)
      passes_someone_over = plain.any(served => {
        served is :delivery(days, _) and plain.any(left => left is :short(more) and more > days)
      })

      expect (ledger.standings == plain) == not passes_someone_over
    }
  }
}
