// Plays drawn news, calls and restarts, and compares the day with a model of README.md and
// NOTES.md.
import ./call { Answer, Call, Report }
import ./ledger { Standing }
import ./roster { Home }
import ./sample_day
import ./van_model

type Who = Int where 0 <= it <= 2
type Few = Int where 0 <= it <= 4
type VanIndex = Int where 0 <= it <= 1

type Event =
  | hand_answer(Who, Few?)
  | total(Few)
  | van_room(VanIndex, Few)
  | dial
  | press(Who, Few)
  | hang_up(Who, is_finished: Bool)
  | load_early_van
  | restart

// All that's known about one client, in days of food.
data Known {
  by_hand: Few? = none,
  by_phone: Few? = none,
  call: Call? = none,
  latest_key: Few? = none,
  shortage: Few? = none,
  box: Standing? = none,
}

fn Known.standing(self) -> Standing {
  if @box is some(delivery) { return delivery }
  pressed = if @by_hand is none { none } else { @shortage }
  food = [@by_hand, @by_phone, pressed].filter_map(days => days).min() else return :unheard
  if food < 3 { return :short(3 - food) }
  :confirmed(food, if @by_phone == food { :own } else { :coordinator })
}

data Model {
  known: List<Known>,
  homes: List<Home>,
  total: Int,
  rooms: List<Int>,
  vans_loaded: Int = 0,
}

fn Model.promised(self) -> Int { @known.count(each => each.box is not none) }

// The neediest get the van's boxes, apart from any that an early van leaves for the unheard.
fn Model.load_van(edit self, held_back: Int) {
  left = @total - @promised()
  without_food = @known.count(each => each.standing() == :short(3))
  (capacity, spare) = (min(@rooms[@vans_loaded], left), max(left - held_back, without_food))
  var standings = @known.map(each => each.standing())
  _ = van_model.load(edit standings, @homes, @vans_loaded, capacity, spare)
  for who, standing in standings {
    if standing is :delivery(_, _) { @known[who].box = standing }
  }

  @vans_loaded += 1
}

fn hang_up(edit today: Day, edit known: Known, is_finished: Bool) {
  ended = known.call else return
  days = if is_finished { known.latest_key } else { known.shortage else known.latest_key }
  var answers = List<Answer>()
  if days is some(days_of_food) {
    answers.push(Answer { person: ended.people[0], days_of_food })
  }

  // A call that we ended uses up no try, so everyone unheard is still being called.
  has_finished = is_finished and days is not none
  today.end_call(
    ended,
    Report { ending: if has_finished { :finished } else { :interrupted }, answers },
    8h,
  )
  by_phone = if has_finished { days } else { known.shortage }
  known = Known { by_hand: known.by_hand, by_phone, box: known.box }
}

fn play(edit today: Day, edit model: Model, event: Event) {
  match event {
    :hand_answer(who, days) => {
      reply = tell(edit today, :food("{who}", days))
      expect (reply is :accepted(_)) == (model.known[who].box is none)
      if reply is :accepted(_) { model.known[who].by_hand = days }
    }
    :total(total) => {
      reply = tell(edit today, :boxes(total))
      expect (reply is :accepted(_)) == (total >= model.promised())
      if reply is :accepted(_) { model.total = total }
    }
    :van_room(van, room) => {
      reply = tell(edit today, :room(van + 1, room))
      expect (reply is :accepted(_)) == (van >= model.vans_loaded)
      if reply is :accepted(_) { model.rooms[van] = room }
    }
    :dial => while today.next_step(9h) is :make(next) {
      edit known = model.known[next.people[0].client]
      expect known.by_hand is none and known.by_phone is none
      known.call = next
    }
    :press(who, days_of_food) => {
      edit known = model.known[who]
      person = known.call?.people[0] else return
      known.latest_key = days_of_food
      if days_of_food < 3 {
        known.shortage = days_of_food
        today.note_shortage(Answer { person, days_of_food })
      }
    }
    :hang_up(who, is_finished) => hang_up(edit today, edit model.known[who], is_finished)
    :load_early_van => if model.vans_loaded == 0 {
      expect today.load_van_if_due(10h + 40m)
      model.load_van(min(model.known.count(each => each.standing() is :unheard), model.rooms[1]))
    }
    :restart => {
      (book, leads) = (today.ledger_if_cut_off(), copy today.schedule.leads)
      today = sample_day.living_at(model.homes)
      expect today.resume(book, leads)
      for edit each in model.known {
        each = Known {
          by_hand: each.by_hand,
          by_phone: each.by_phone else each.shortage,
          box: each.box,
        }
      }
    }
  }
}

test "whatever the order of news, calls and restarts, everyone stands as the model says" (
  events: List<Event>,
  house_numbers: [Who; 3],
) {
  homes = house_numbers.map(number => Size(number))
  var model = Model { known: List.filled(3, Known {}), homes, total: 2, rooms: [2, 2] }
  var today = sample_day.living_at(model.homes)
  for event in [Event.dial] + events {
    play(edit today, edit model, event)
    expect today.ledger.standings == model.known.map(each => each.standing())
    expect today.ledger.boxes_left() == model.total - model.promised()
  }

  play(edit today, edit model, :load_early_van)
  for edit known in model.known { hang_up(edit today, edit known, is_finished: false) }
  expect today.load_van_if_due(14h + 40m)
  model.load_van(held_back: 0)
  expect today.ledger.standings == model.known.map(each => each.standing())
}

test "a name with a line break is printed on one line" {
  var today = sample_day.with_roster("a,\"Al\nSr\",Elm St,,,,,\n")
  expect tell(edit today, :food("a", 2)) == :accepted("Al\u{fffd}Sr: 1 day short")
}
