// Where each client stands, and who gets the boxes.
part proofs/ledger

import bytes { Bytes }
import ./call { Answer, Ending, Report }
import ./roster { Home, Role }
import ./storm { ClosureDays, Days, Storm }

pub type DaysShort = Int where 1 <= it <= 9

pub type Source = own | backup | coordinator

fn Source.of(role: Role) -> Source {
  match role {
    :own => :own
    :backup => :backup
  }
}

pub type Standing =
  | unheard
  | confirmed(days_of_food: Days, said_by: Source)
  | short(DaysShort)
  | delivery(days_short: DaysShort, van: Size)

pub fn Standing.is_on_van(self, van: Int) -> Bool {
  self is :delivery(_, its_van) and its_van == van
}

pub fn Standing.days_short(self) -> Int {
  match self {
    :short(days) | :delivery(days, _) => days
    :unheard | :confirmed(_, _) => 0
  }
}

// What the coordinator found. What the calls found is kept beside it, since it may be replaced.
pub data HandAnswer {
  days_of_food: Days,
  by_phone: Standing,     // where the client would stand without it, going by the calls that ended
  pressed: Days? = none,  // the days of food in a shortage that a call under way may yet correct
}

fn HandAnswer.standing(self, closure_days: ClosureDays) -> Standing {
  // It never lessens a shortage that was pressed in a call, whether or not that call has ended.
  claim result.days_short() >= @by_phone.days_short()
  claim if @by_phone is :unheard and @pressed is some(food) {
    result.days_short() >= closure_days - food
  }

  // Nor is its own shortage lessened, and none is made up.
  claim result.days_short() >= closure_days - @days_of_food
  claim match result {
    :short(days) => days + @days_of_food == closure_days
      or days == @by_phone.days_short()
      or (@by_phone is :unheard and @pressed is some(food) and days + food == closure_days)
    :confirmed(days, source) => days <= @days_of_food
      and (result == @by_phone or (days == @days_of_food and source is :coordinator))
    :unheard | :delivery(_, _) => false
  }

  pressed = if @by_phone is :unheard { @pressed } else { none }
  food = min(@days_of_food, pressed else @days_of_food)
  short = max(closure_days - food, @by_phone.days_short())
  if short > 0 { return :short(short) }
  if @by_phone is :confirmed(days, _) and days <= @days_of_food { return @by_phone }
  :confirmed(@days_of_food, :coordinator)
}

pub type Ledger {
  pub readonly closure_days: ClosureDays,
  pub readonly stock: Size,        // the day's boxes, counting those already promised
  pub readonly rooms: List<Size>,  // how many boxes each van can take, in leaving order
  pub readonly vans_loaded: Size = 0,
  pub readonly standings: List<Standing>,  // one for each client, in the roster's order
  pub readonly hand_answers: Map<Size, HandAnswer> = Map(),  // by client
}
  // No more boxes are promised than there are, or than a van can carry.
  claim @standings.count(each => each is :delivery(_, _)) <= @stock
  // allow(slow-guard): there are only a few vans.
  claim every van, room in @rooms { @standings.count(each => each.is_on_van(van)) <= room }

  // Every delivery is on a van that has a list.
  claim @vans_loaded <= @rooms.size
  claim every each in @standings {
    if each is :delivery(_, van) { van < @vans_loaded }
  }

  // Nobody is short of more days than the closure has.
  claim every each in @standings {
    if each is :short(days) | :delivery(days, _) { days <= @closure_days }
  }

  // Until they have a box, someone with a hand answer stands by that and their calls together.
  claim every client, hand in @hand_answers {
    client < @standings.size
      and (@standings[client] is :delivery(_, _)
        or @standings[client] == hand.standing(@closure_days))
  }

  claim every _, hand in @hand_answers {
    hand.by_phone is not :delivery(_, _) and hand.by_phone.days_short() <= @closure_days
  }

pub Ledger is Bytes

pub fn Ledger.new(client_count: Size, storm: Storm) -> Ledger {
  claim result.standings.size == client_count and result.standings.all(each => each is :unheard)
  claim result.closure_days == storm.closure_days and result.stock == storm.boxes
  claim result.rooms == storm.vans.map(van => van.room)

  Ledger {
    closure_days: storm.closure_days,
    stock: storm.boxes,
    rooms: storm.vans.map(van => van.room),
    standings: List.filled(client_count, Standing.unheard),
  }
}

// A shortage is believed at once, but "I have enough" only counts in a finished call.
fn standing_after(answer: Answer, ending: Ending, closure_days: ClosureDays) -> Standing {
  if answer.days_of_food < closure_days { return :short(closure_days - answer.days_of_food) }
  if ending is not :finished { return :unheard }
  :confirmed(answer.days_of_food, Source.of(answer.person.role))
}

pub spec fn Source.is_role(self, role: Role) -> Bool {
  (self is :own and role is :own) or (self is :backup and role is :backup)
}

// Where a client stands if any hand answer is left out.
pub spec fn Ledger.by_phone(self, client: Int) -> Standing {
  if Size.of(client) is some(at) and @hand_answers.get(at) is some(hand) { return hand.by_phone }
  @standings.get(client) else Standing.unheard
}

pub spec fn Ledger.has_hand_answers_of(self, other: Ledger) -> Bool {
  every client: Size {
    @hand_answers.get(client)?.days_of_food == other.hand_answers.get(client)?.days_of_food
  }
}

spec fn is_supported(standing: Standing, client: Int, report: Report, closure_days: Int) -> Bool {
  any answer in report.answers {
    answer.person.client == client and match standing {
      :confirmed(days, source) => report.ending is :finished
        and days == answer.days_of_food
        and days >= closure_days
        and source.is_role(answer.person.role)
      :short(days) => answer.days_of_food + days == closure_days
      else => false
    }
  }
}

pub fn Ledger.record(edit self, report: Report) {
  claim @standings.size == old @standings.size and @has_hand_answers_of(old self)

  // Only a client whom we hadn't heard from can change, and only by an answer about them. To be
  // confirmed, they need food for the whole closure, and the call has to have finished.
  claim every client in 0..@standings.size {
    @by_phone(client) == (old self).by_phone(client)
      or ((old self).by_phone(client) is :unheard
        and is_supported(@by_phone(client), client, report, @closure_days))
  }

  // No shortage is overlooked, and no answer in a finished call.
  claim every answer in report.answers {
    if answer.days_of_food < @closure_days or report.ending is :finished {
      @by_phone(answer.person.client) is not :unheard
    }
  }

  for answer in report.answers {
    client = answer.person.client
    heard = standing_after(answer, report.ending, @closure_days)
    if @hand_answers.get(client) is some(hand) {
      if hand.by_phone is :unheard {
        @put_hand_answer(client, HandAnswer { ..hand, by_phone: heard })
      }
    } else if @standings[client] is :unheard {
      @standings[client] = heard
    }
  }
}

// Someone who has a box stays as their van's list has them.
fn Ledger.put_hand_answer(edit self, client: Size, hand: HandAnswer) {
  proved require hand.by_phone is not :delivery(_, _)
  proved require hand.by_phone.days_short() <= @closure_days

  @hand_answers[client] = hand
  if @standings[client] is not :delivery(_, _) { @standings[client] = hand.standing(@closure_days) }
}

// A shortage counts against a hand answer at once, or that could mark someone as fine who has just
// said that they aren't. Anyone else stays unheard until their call ends.
pub fn Ledger.note_shortage(edit self, answer: Answer) {
  hand = @hand_answers.get(answer.person.client) else return
  @put_hand_answer(answer.person.client, HandAnswer { ..hand, pressed: answer.days_of_food })
}

// Gives, replaces or withdraws a client's hand answer. Returns false if they already have a box.
pub fn Ledger.set_hand_answer(edit self, client: Size, days: Days?, pressed: Days?) -> Bool {
  require client < @standings.size
  claim result == ((old @standings)[client] is not :delivery(_, _))
  claim if result {
    @hand_answers.get(client)?.days_of_food == days
  } else {
    identical(self, old self)
  }

  // It changes nobody else, and nothing that a call found.
  claim @standings.size == old @standings.size and every other, was in old @standings {
    @by_phone(other) == (old self).by_phone(other) and (other == client or @standings[other] == was)
  }

  if @standings[client] is :delivery(_, _) { return false }
  by_phone = @hand_answers.get(client)?.by_phone else @standings[client]
  if days is some(days_of_food) {
    @put_hand_answer(client, HandAnswer { days_of_food, by_phone, pressed })
  } else {
    @hand_answers.swap_remove(client)
    @standings[client] = by_phone
  }

  true
}

pub fn Ledger.boxes_promised(self) -> Size { @standings.count(each => each is :delivery(_, _)) }

pub fn Ledger.boxes_left(self) -> Size {
  claim result + @standings.count(each => each is :delivery(_, _)) == @stock

  @stock - @boxes_promised()
}

// Returns false if more boxes than this are already promised.
pub fn Ledger.set_stock(edit self, total: Size) -> Bool {
  claim result == (total >= (old @standings).count(each => each is :delivery(_, _)))
  claim identical(self, if result { Ledger { ..old self, stock: total } } else { old self })

  if total < @boxes_promised() { return false }
  @stock = total
  true
}

// Returns false if the van already has its list.
pub fn Ledger.set_room(edit self, van: Size, room: Size) -> Bool {
  require van < @rooms.size
  claim result == (van >= old @vans_loaded)
  claim if result { @rooms[van] == room } else { identical(self, old self) }
  claim every other, was in old @rooms { other == van or @rooms.get(other) == was }

  if van < @vans_loaded { return false }
  @rooms[van] = room
  true
}

// How many boxes can be spared for the next van, while `still_calling` clients may yet turn out to
// be worse off than those we know of. A box is held back for each of them, as far as the later vans
// have room, but not from someone who has no food at all.
pub fn Ledger.boxes_to_spare(self, still_calling: Size) -> Size {
  require @vans_loaded < @rooms.size
  claim result <= @boxes_left()

  // Nothing is held back from the last van.
  claim if @vans_loaded == @rooms.size - 1 { result == @boxes_left() }

  // No box is held back unless someone may need it and a later van can carry it, or from someone
  // who has no food.
  claim result >= @boxes_left() - min(still_calling, @rooms[@vans_loaded + 1..].sum())
  claim result >= min(@boxes_left(), @standings.count(each => each == :short(@closure_days)))

  var held_back: Size = 0
  for room in @rooms[@vans_loaded + 1..] { held_back = min(held_back + room, still_calling) }

  without_food = @standings.count(each => each is :short(days) and days == @closure_days)
  min(@boxes_left(), max(@boxes_left() - held_back, without_food))
}

pub spec fn is_neediest_first(standings: [Standing], van: Int) -> Bool {
  every served in standings {
    every waiting in standings {
      if served is :delivery(served_days, its_van) and waiting is :short(waiting_days) {
        its_van != van or served_days >= waiting_days
      }
    }
  }
}

// The van only leaves behind a housemate of someone it serves if it also leaves someone needier.
pub spec fn keeps_homes_together(standings: [Standing], homes: [Home], van: Int) -> Bool {
  every served, delivery in standings {
    every waiting, standing in standings {
      if delivery.is_on_van(van)
          and standing is :short(days)
          and homes.get(served) == homes.get(waiting) {
        any other in standings { other is :short(more) and more > days }
      }
    }
  }
}

spec fn only_stops_at(stops: Set<Home>, standings: [Standing], homes: [Home], van: Int) -> Bool {
  every client, standing in standings {
    if standing.is_on_van(van) { homes.get(client) is some(home) and stops.has(home) }
  }
}

// The clients who are short and have no box, most days short first and then in the roster's order,
// except that each is followed by their housemates.
fn waiting_by_home(standings: [Standing], homes: [Home]) -> List<Size> {
  require homes.size == standings.size
  claim every client, standing in standings {
    if standing is :short(_) { result.has(client) }
  }

  everyone = List.filled_by(standings.size, client => Size(client))
  var waiting = everyone.filter(client => standings[client] is :short(_))
  waiting.sort_by_int(client => -standings[client].days_short())
  prove every client, standing in standings {
    if standing is :short(_) { waiting.has(client) }
  }

  by_home = waiting.group_by(client => homes[client])
  prove every client in waiting {
    by_home.get(homes[client]) is some(housemates) and housemates.has(client)
  }

  by_home.values().flat_map(housemates => housemates)
}

// Gives boxes on the next van to the clients who are most days short. A tie goes by the order of
// `waiting_by_home`. Once it has `spare` boxes, it only takes more for homes where it already
// stops. `homes` has each client's home.
pub fn Ledger.load_next_van(edit self, homes: [Home], spare: Size) {
  require @vans_loaded < @rooms.size and homes.size == @standings.size
  claim @vans_loaded == old @vans_loaded + 1 and @standings.size == old @standings.size

  // It stops at no more homes than it can spare boxes.
  claim any doors: Set<Home> {
    doors.size <= spare and only_stops_at(doors, @standings, homes, old @vans_loaded)
  }

  claim if spare == 0 {
    @standings.count(each => each.is_on_van(old @vans_loaded)) == 0
  }

  // Boxes only go to clients who are short and have none yet, and nobody else changes.
  claim every client, standing in @standings {
    standing == (old @standings)[client]
      or ((old @standings)[client] is :short(days)
        and standing == :delivery(days, old @vans_loaded))
  }

  // Nobody who is left behind is more days short than someone on this van.
  claim is_neediest_first(@standings, old @vans_loaded)

  // Otherwise a home is only split if the van or the stock has been used up.
  claim keeps_homes_together(@standings, homes, old @vans_loaded)
    or @standings.count(each => each.is_on_van(old @vans_loaded))
      == min(@rooms[old @vans_loaded], (old self).boxes_left())

  // Someone is only left behind if the spare boxes, the van or the stock has been used up.
  claim if @standings.any(each => each is :short(_)) {
    @standings.count(each => each.is_on_van(old @vans_loaded))
      >= min(spare, min(@rooms[old @vans_loaded], (old self).boxes_left()))
  }

  // Someone with no food is only left behind if every box went to someone else who has none.
  claim if @standings.has(:short(@closure_days)) {
    @standings.count(each => each.is_on_van(old @vans_loaded))
      < (old @standings).count(each => each == :short(@closure_days))
  }

  // Nobody becomes unheard, and each box that leaves the stock is on this van.
  claim @standings.count(each => each is :unheard)
    == (old @standings).count(each => each is :unheard)
  claim @boxes_left() + @standings.count(each => each.is_on_van(old @vans_loaded))
    == (old self).boxes_left()

  van = @vans_loaded
  capacity = min(@rooms[van], @boxes_left())
  waiting = waiting_by_home(@standings, homes)
  var boxes = 0, stops = Set<Home>()
  spec promised = @standings.count(each => each is :delivery(_, _))
  @vans_loaded += 1
  for days in reverse 1..10 {
    invariant @standings.count(each => each is :delivery(_, _)) == promised + boxes
    invariant @standings.count(each => each.is_on_van(van)) == boxes and boxes <= capacity
    invariant is_neediest_first(@standings, van) and all_on_van_lack(days, @standings, van)
    invariant stops.size <= min(boxes, spare) and only_stops_at(stops, @standings, homes, van)
    invariant none_waiting_lack(days, @standings)

    var has_left_someone = false
    for at, client in waiting {
      invariant @standings.count(each => each is :delivery(_, _)) == promised + boxes
      invariant @standings.count(each => each.is_on_van(van)) == boxes and boxes <= capacity
      invariant is_neediest_first(@standings, van) and all_on_van_lack(days, @standings, van)
      invariant stops.size <= min(boxes, spare) and only_stops_at(stops, @standings, homes, van)
      invariant none_waiting_lack(days + 1, @standings)
      invariant if has_left_someone { boxes >= min(capacity, spare) }
      invariant has_left_someone
        == any earlier in 0..at { @standings.get(waiting[earlier]) == Standing.short(days) }
      invariant boxes == capacity or every earlier in 0..at {
        if @standings.get(waiting[earlier]) == Standing.short(days) {
          not stops.has(homes[waiting[earlier]])
        }
      }

      if @standings[client] != :short(days) { continue }
      if boxes < capacity and (boxes < spare or stops.has(homes[client])) {
        @standings[client] = :delivery(days, van)
        stops.add(homes[client])
        boxes += 1
      } else {
        has_left_someone = true
      }
    }

    prove every client, standing in @standings {
      if standing is :short(_) { waiting.has(client) }
    }

    // Not even a housemate gets a box while someone who is more days short goes without.
    if has_left_someone { break }
  }
}

// The next van gets a list with nobody on it.
pub fn Ledger.leave_next_van_empty(edit self) {
  require @vans_loaded < @rooms.size

  @vans_loaded += 1
}

// Takes back the boxes on the van that was loaded last, as if it had never been loaded.
pub fn Ledger.unload_last_van(edit self) {
  require @vans_loaded > 0
  claim @vans_loaded == old @vans_loaded - 1 and @standings.size == old @standings.size
  claim every client, standing in @standings {
    standing == (old @standings)[client]
      or (standing is :short(days) and (old @standings)[client] == :delivery(days, @vans_loaded))
      or (@hand_answers.has(client) and (old @standings)[client].is_on_van(@vans_loaded))
  }

  claim identical(@hand_answers, old @hand_answers)

  last = @vans_loaded - 1
  for client in 0..@standings.size {
    if @standings[client] is :delivery(days, van) and van == last {
      @standings[client] =
        @hand_answers.get(client).map(hand => hand.standing(@closure_days)) else :short(days)
    }
  }

  @vans_loaded = last
}
