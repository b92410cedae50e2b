// Where each client stands, and who gets the boxes.
import bytes { Bytes }
import ./call { Answer, Ending, Report }
import ./roster { Role }
import ./storm { ClosureDays, Days, Storm }

pub type DaysShort = Int where 1 <= it <= 9

pub type Standing =
  | unheard
  | confirmed(days_of_food: Days, said_by: Role)
  | short(DaysShort)
  | delivery(days_short: DaysShort, van: Size)

pub fn Standing.is_on_van(self, van: Int) -> Bool {
  self is :delivery(_, its_van) and its_van == van
}

pub type Ledger {
  pub readonly closure_days: ClosureDays,
  pub readonly stock: Size,        // the day's boxes, counting those already promised
  pub readonly rooms: List<Size>,  // how many boxes each van can take, in leaving order
  pub readonly vans_loaded: Size = 0,
  pub readonly standings: List<Standing>,  // one for each client, in the roster's order
}
  // No more boxes are promised than there are, or than a van can carry.
  claim @standings.count(each => each is :delivery(_, _)) <= @stock
  // allow(slow-guard): there are only a few vans.
  claim every van, room in @rooms { @standings.count(each => each.is_on_van(van)) <= room }

  // Every delivery is on a van that has a list.
  claim @vans_loaded <= @rooms.size
  claim every each in @standings {
    if each is :delivery(_, van) { van < @vans_loaded }
  }

  // Nobody is short of more days than the closure has.
  claim every each in @standings {
    if each is :short(days) | :delivery(days, _) { days <= @closure_days }
  }

pub Ledger is Bytes

pub fn Ledger.new(client_count: Size, storm: Storm) -> Ledger {
  claim result.standings.size == client_count and result.standings.all(each => each is :unheard)
  claim result.closure_days == storm.closure_days and result.stock == storm.boxes
  claim result.rooms == storm.vans.map(van => van.room)

  Ledger {
    closure_days: storm.closure_days,
    stock: storm.boxes,
    rooms: storm.vans.map(van => van.room),
    standings: List.filled(client_count, Standing.unheard),
  }
}

// A shortage is believed at once, but "I have enough" only counts in a finished call.
fn standing_after(answer: Answer, ending: Ending, closure_days: ClosureDays) -> Standing {
  if answer.days_of_food < closure_days { return :short(closure_days - answer.days_of_food) }
  if ending is :finished { :confirmed(answer.days_of_food, answer.person.role) } else { :unheard }
}

spec fn is_supported(standing: Standing, client: Int, report: Report, closure_days: Int) -> Bool {
  any answer in report.answers {
    answer.person.client == client and match standing {
      :confirmed(days, role) => report.ending is :finished
        and days == answer.days_of_food
        and days >= closure_days
        and role == answer.person.role
      :short(days) => answer.days_of_food + days == closure_days
      else => false
    }
  }
}

pub fn Ledger.record(edit self, report: Report) {
  claim @standings.size == old @standings.size

  // Only a client whom we hadn't heard from can change, and only by an answer about them. To be
  // confirmed, they need food for the whole closure, and the call has to have finished.
  claim every client, standing in @standings {
    standing == (old @standings)[client]
      or ((old @standings)[client] is :unheard
        and is_supported(standing, client, report, @closure_days))
  }

  // No shortage is overlooked, and no answer in a finished call.
  claim every answer in report.answers {
    if answer.days_of_food < @closure_days or report.ending is :finished {
      @standings[answer.person.client] is not :unheard
    }
  }

  for answer in report.answers {
    if @standings[answer.person.client] is :unheard {
      @standings[answer.person.client] = standing_after(answer, report.ending, @closure_days)
    }
  }
}

pub fn Ledger.boxes_left(self) -> Size {
  claim result + @standings.count(each => each is :delivery(_, _)) == @stock

  @stock - @standings.count(each => each is :delivery(_, _))
}

// Returns false if more boxes than this are already promised.
pub fn Ledger.set_stock(edit self, total: Size) -> Bool {
  claim result == (total >= (old @standings).count(each => each is :delivery(_, _)))
  claim identical(self, if result { Ledger { ..old self, stock: total } } else { old self })

  if total < @stock - @boxes_left() { return false }
  @stock = total
  true
}

// Returns false if the van already has its list.
pub fn Ledger.set_room(edit self, van: Size, room: Size) -> Bool {
  require van < @rooms.size
  claim result == (van >= old @vans_loaded)
  claim if result { @rooms[van] == room } else { identical(self, old self) }

  if van < @vans_loaded { return false }
  @rooms[van] = room
  true
}

// How many of the boxes that are left fit on the vans that haven't been loaded.
pub fn Ledger.boxes_to_come(self) -> Size {
  var boxes: Size = 0
  for room in @rooms[@vans_loaded..] { boxes = min(boxes + room, @boxes_left()) }
  boxes
}

// How many boxes can be spared for the next van, while `still_calling` clients may yet turn out to
// be worse off than those we know of. A box is held back for each of them, as far as the later vans
// have room, but not from someone who has no food at all.
pub fn Ledger.boxes_to_spare(self, still_calling: Size) -> Size {
  require @vans_loaded < @rooms.size
  claim result <= @boxes_left()

  // Nothing is held back from the last van.
  claim if @vans_loaded == @rooms.size - 1 { result == @boxes_left() }

  // No box is held back unless someone may need it and a later van can carry it, or from someone
  // who has no food.
  claim result >= @boxes_left() - min(still_calling, @rooms[@vans_loaded + 1..].sum())
  claim result >= min(@boxes_left(), @standings.count(each => each == :short(@closure_days)))

  var held_back: Size = 0
  for room in @rooms[@vans_loaded + 1..] { held_back = min(held_back + room, still_calling) }

  without_food = @standings.count(each => each is :short(days) and days == @closure_days)
  min(@boxes_left(), max(@boxes_left() - held_back, without_food))
}

pub spec fn is_neediest_first(standings: [Standing], van: Int) -> Bool {
  every served in standings {
    every waiting in standings {
      if served is :delivery(served_days, its_van) and waiting is :short(waiting_days) {
        its_van != van or served_days >= waiting_days
      }
    }
  }
}

spec fn all_on_van_lack(days: Int, standings: [Standing], van: Int) -> Bool {
  every each in standings {
    if each is :delivery(short, its_van) { its_van != van or short >= days }
  }
}

// Gives a box on the next van to each of the clients who are most days short, up to `limit` of
// them. A tie goes to whoever is first on the roster.
pub fn Ledger.load_next_van(edit self, limit: Size) {
  require @vans_loaded < @rooms.size
  claim @vans_loaded == old @vans_loaded + 1 and @standings.size == old @standings.size
  claim @standings.count(each => each.is_on_van(old @vans_loaded)) <= limit

  // Boxes only go to clients who are short and have none yet, and nobody else changes.
  claim every client, standing in @standings {
    standing == (old @standings)[client]
      or ((old @standings)[client] is :short(days)
        and standing == :delivery(days, old @vans_loaded))
  }

  // Nobody who is left behind is more days short than someone on this van.
  claim is_neediest_first(@standings, old @vans_loaded)

  // Someone is only left behind if the limit, the van or the stock has been used up.
  claim if @standings.any(each => each is :short(_)) {
    @standings.count(each => each.is_on_van(old @vans_loaded))
      == min(limit, min(@rooms[old @vans_loaded], (old self).boxes_left()))
  }

  // Someone with no food is only left behind if every box went to someone else who has none.
  claim if @standings.has(:short(@closure_days)) {
    @standings.count(each => each.is_on_van(old @vans_loaded))
      < (old @standings).count(each => each == :short(@closure_days))
  }

  // Nobody becomes unheard, and each box that leaves the stock is on this van.
  claim @standings.count(each => each is :unheard)
    == (old @standings).count(each => each is :unheard)
  claim @boxes_left() + @standings.count(each => each.is_on_van(old @vans_loaded))
    == (old self).boxes_left()

  van = @vans_loaded
  var boxes = min(limit, min(@rooms[van], @boxes_left()))
  spec allowed = boxes
  spec promised = boxes + @standings.count(each => each is :delivery(_, _))
  @vans_loaded += 1
  for days in reverse 1..10 {
    // The proof of the stock's claim is slow without this and its twin below.
    invariant boxes + @standings.count(each => each is :delivery(_, _)) == promised
    invariant boxes + @standings.count(each => each.is_on_van(van)) == allowed
    invariant is_neediest_first(@standings, van) and all_on_van_lack(days, @standings, van)

    // While there are boxes, everyone who was more days short has already been served.
    invariant boxes == 0 or every each in @standings {
      if each is :short(short) { short < days }
    }

    for client in 0..@standings.size {
      invariant boxes + @standings.count(each => each is :delivery(_, _)) == promised
      invariant boxes + @standings.count(each => each.is_on_van(van)) == allowed
      invariant is_neediest_first(@standings, van) and all_on_van_lack(days, @standings, van)
      invariant boxes == 0 or every each in @standings {
        if each is :short(short) { short <= days }
      }

      invariant boxes == 0 or every earlier in 0..client { @standings[earlier] != :short(days) }

      if boxes > 0 and @standings[client] == :short(days) {
        @standings[client] = :delivery(days, van)
        boxes -= 1
      }
    }
  }
}

// Takes back the boxes on the van that was loaded last, as if it had never been loaded.
pub fn Ledger.unload_last_van(edit self) {
  require @vans_loaded > 0
  claim @vans_loaded == old @vans_loaded - 1 and @standings.size == old @standings.size
  claim every client, standing in @standings {
    standing == (old @standings)[client]
      or (standing is :short(days) and (old @standings)[client] == :delivery(days, @vans_loaded))
  }

  last = @vans_loaded - 1
  for client in 0..@standings.size {
    if @standings[client] is :delivery(days, van) and van == last {
      @standings[client] = :short(days)
    }
  }

  @vans_loaded = last
}
