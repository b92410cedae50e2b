// The whole state of a storm day. Nothing here waits, or reads a clock.
import ./call { Answer, Call, Report }
import ./ledger { Ledger, Standing }
import ./roster { Client, Home }
import ./schedule { Lead, Schedule, Step }
import ./storm { DayTime, Days, Storm }

pub type Day {
  pub readonly storm: Storm,
  pub readonly clients: List<Client>,
  pub readonly ledger: Ledger,
  pub readonly schedule: Schedule,
  shortages_in_calls: Map<Size, Answer> = Map(),  // by client, from the calls that are under way
}
  // The ledger is about this storm and these clients, even if it was read back from a file.
  claim @ledger.closure_days == @storm.closure_days and @ledger.rooms.size == @storm.vans.size
  claim @ledger.standings.size == @clients.size and @schedule.leads.size == @clients.size

  // The ledger's limits start as the storm's, and only the coordinator changes them.
  claim every method except [resume, set_stock] { @ledger.stock == old @ledger.stock }
  claim every method except [resume, set_room] { @ledger.rooms == old @ledger.rooms }

  // Whatever a call or the coordinator says later, a van's list stays as it is.
  claim every method except [resume] {
    every client, was in old @ledger.standings {
      if was is :delivery(_, _) { @ledger.standings[client] == was }
    }
  }

  // No call or van changes a hand answer.
  claim every method except [resume, set_hand_answer] { @ledger.has_hand_answers_of(old @ledger) }

  // A hand answer is weighed against any shortage from a call that's under way.
  claim every client, answer in @shortages_in_calls {
    if @ledger.hand_answers.get(client) is some(hand) { hand.pressed == answer.days_of_food }
  }

  // Once a call has heard from someone, what it found never changes, except that they get a box.
  claim every method except [resume] {
    every client in 0..@clients.size {
      was = (old @ledger).by_phone(client)
      was is :unheard
        or @ledger.by_phone(client) == was
        or (was is :short(days)
          and @ledger.by_phone(client) is :delivery(served, _)
          and served == days)
    }
  }

pub fn Day.new(take plan: Storm, take clients: List<Client>) -> Day {
  claim result.ledger.stock == result.storm.boxes
  claim result.ledger.rooms == result.storm.vans.map(van => van.room)

  Day {
    ledger: Ledger.new(clients.size, plan),
    schedule: Schedule.new(clients),
    storm: plan,
    clients,
  }
}

// Goes on from an earlier run. Returns false if that wasn't about the same storm and clients.
pub fn Day.resume(edit self, take book: Ledger, leads: [List<Lead>]) -> Bool {
  claim if result {
    @ledger == book and schedule.is_resumed(old @schedule.leads, leads, @schedule.leads)
  } else {
    identical(self, old self)
  }

  is_same_day = book.closure_days == @ledger.closure_days
    and book.rooms.size == @ledger.rooms.size
    and book.standings.size == @clients.size
  if not is_same_day or not @schedule.fits(leads) { return false }
  @ledger = book
  @shortages_in_calls.clear()
  @schedule.resume(leads)
  true
}

pub fn Day.set_stock(edit self, total: Size) -> Bool { @ledger.set_stock(total) }

pub fn Day.set_room(edit self, van: Size, room: Size) -> Bool { @ledger.set_room(van, room) }

// With no days, the hand answer is withdrawn. Returns false if the client already has a box.
pub fn Day.set_hand_answer(edit self, client: Size, days: Days?) -> Bool {
  @ledger.set_hand_answer(client, days, pressed: @shortages_in_calls.get(client)?.days_of_food)
}

pub fn Day.next_step(edit self, now: DayTime) -> Step {
  // A call starts before the last van has to be loaded, and is about unheard clients, once each.
  claim if result is :make(next) {
    @storm.vans.last() is some(last)
      and now + @storm.loading_minutes * 1m < last.departure()
      and call.has_nobody_twice(next.people)
      and every person in next.people { @ledger.standings.get(person.client) == Standing.unheard }
  }

  // No new call asks about someone with a hand answer.
  claim if result is :make(next) {
    every person in next.people { not @ledger.hand_answers.has(person.client) }
  }

  // A line doesn't stop while there's still someone to try.
  claim if result is :stop {
    every client in 0..@clients.size { not @is_calling(client, now) }
  }

  @schedule.next_step(now, @ledger.standings, @storm)
}

// The call may yet correct this, so it stays out of the ledger, unless there's a hand answer.
pub fn Day.note_shortage(edit self, answer: Answer) {
  @shortages_in_calls[answer.person.client] = answer
  @ledger.note_shortage(answer)
}

// The ledger as it would be if the calls that are under way were cut off now.
pub fn Day.ledger_if_cut_off(self) -> Ledger {
  // It confirms nobody new, and changes nobody whom we've heard from.
  claim result.standings.size == @ledger.standings.size
  claim every client in 0..@clients.size {
    was = @ledger.by_phone(client)
    result.by_phone(client) == was or (was is :unheard and result.by_phone(client) is :short(_))
  }

  // It leaves out no news.
  claim result.stock == @ledger.stock and result.rooms == @ledger.rooms
  claim result.has_hand_answers_of(@ledger)

  // It has heard from everyone whose shortage was noted.
  claim every answer in @shortages_in_calls.values() {
    if answer.days_of_food < @storm.closure_days {
      result.by_phone(answer.person.client) is not :unheard
    }
  }

  var book = @ledger
  book.record(Report { ending: :interrupted, answers: @shortages_in_calls.values() })
  book
}

pub fn Day.end_call(edit self, ended: Call, report: Report, now: DayTime) {
  // Only a finished call confirms anyone, and only by their own answer.
  claim every client in 0..@clients.size {
    standing = @ledger.by_phone(client)
    if standing is :confirmed(_, _) and standing != (old @ledger).by_phone(client) {
      report.ending is :finished and any answer in report.answers {
        answer.person.client == client and answer.days_of_food >= @storm.closure_days
      }
    }
  }

  // Each person's answer is recorded as they gave it, whatever the others in the call said.
  claim if report.has_one_answer_each() {
    every answer in report.answers {
      if (old @ledger).by_phone(answer.person.client) is :unheard {
        standing = @ledger.by_phone(answer.person.client)
        if answer.days_of_food < @storm.closure_days {
          standing is :short(days) and answer.days_of_food + days == @storm.closure_days
        } else {
          report.ending is not :finished
            or (standing is :confirmed(days, source)
              and days == answer.days_of_food
              and source.is_role(answer.person.role))
        }
      }
    }
  }

  for person in ended.people { @shortages_in_calls.swap_remove(person.client) }
  @ledger.record(report)
  @schedule.end_call(ended, report, now)
}

// Whether we'll still try to reach this client by phone.
pub fn Day.is_calling(self, client: Size, now: DayTime) -> Bool {
  claim result
    == (now < @storm.calls_close()
      and @ledger.standings[client] is :unheard
      and any lead in @schedule.leads[client] { lead.has_tries_left(@storm) })

  now < @storm.calls_close() and @schedule.is_calling(client, @ledger.standings, @storm)
}

fn Day.still_calling(self, now: DayTime) -> Size {
  claim result <= @ledger.standings.count(each => each is :unheard)
  claim (result > 0) == any client in 0..@clients.size { @is_calling(client, now) }

  var count: Size = 0
  for client in 0..@clients.size {
    invariant count <= @ledger.standings[..client].count(each => each is :unheard)

    if @is_calling(client, now) { count += 1 }
  }

  count
}

pub fn Day.has_van_to_load(self) -> Bool { @ledger.vans_loaded < @storm.vans.size }

fn Day.are_calls_over(self, now: DayTime) -> Bool {
  not @schedule.has_call_under_way() and @still_calling(now) == 0
}

// Someone whose hand answer was withdrawn may still have tries left after the last van's list.
pub fn Day.is_over(self, now: DayTime) -> Bool { not @has_van_to_load() and @are_calls_over(now) }

// The last van waits for the calls that are being cut off, since they may have found a shortage.
// If the calls are over early, a van only waits if it's held for the coordinator's news.
fn Day.is_next_van_due(self, now: DayTime) -> Bool {
  loading_time = @storm.loading_time(@storm.vans[@ledger.vans_loaded])
  if loading_time <= now and loading_time < @storm.calls_close() { return true }
  if @storm.hold_vans and now < loading_time { return false }
  @are_calls_over(now)
}

// The next van's loading time has come. Only a van that leaves last has an excuse, which is a call
// that's still being cut off.
pub spec fn Day.is_van_overdue(self, now: DayTime) -> Bool {
  @storm.vans.get(@ledger.vans_loaded) is some(van)
    and now + @storm.loading_minutes * 1m >= van.departure()
    and (not @schedule.has_call_under_way()
      or (@storm.vans.last() is some(last) and van.departure() < last.departure()))
}

// At least half of the van's loading time is left, by a clock that shows whole seconds.
spec fn Day.is_in_time_to_load(self, at: Int, now: DayTime) -> Bool {
  @storm.vans.get(at) is some(van)
    and (van.departure() - now.round_down(1s)) * 2 >= @storm.loading_minutes * 1m
}

fn Day.homes(self) -> List<Home> { @clients.map(client => client.home) }

// Decides the next van's load, both for its real list and for the forecast, so that they agree.
fn load_van(edit book: Ledger, plan: Storm, homes: [Home], calling_now: Size, now: DayTime) {
  van = plan.vans[book.vans_loaded]
  if plan.is_too_late_to_load(van, now) { return book.leave_next_van_empty() }

  // A van that leaves last is only loaded once the calls are over.
  still_calling = if plan.loading_time(van) < plan.calls_close() { calling_now } else { 0 }
  book.load_next_van(homes, book.boxes_to_spare(still_calling))
}

// Fixes the next van's list if it's time to, and returns whether it did.
pub fn Day.load_van_if_due(edit self, now: DayTime) -> Bool {
  // A van that has left, or has less than half of its loading time to go, is given no boxes.
  claim if old @has_van_to_load() and not @is_in_time_to_load(old @ledger.vans_loaded, now) {
    @ledger.standings.count(each => each.is_on_van(old @ledger.vans_loaded)) == 0
  }

  // A van is loaded at its loading time, and no sooner unless the calls are over and it isn't held.
  claim if (old self).is_van_overdue(now) { result }
  claim if result {
    now + @storm.loading_minutes * 1m >= @storm.vans[old @ledger.vans_loaded].departure()
      or (not @storm.hold_vans
        and every client in 0..@clients.size { not (old self).is_calling(client, now) })
  }

  claim if result {
    @ledger.vans_loaded == old @ledger.vans_loaded + 1
  } else {
    identical(self, old self)
  }

  // It leaves behind nobody who is more days short than someone it serves.
  claim if result {
    ledger.is_neediest_first(@ledger.standings, old @ledger.vans_loaded)
  }

  // While it has room and there are boxes, it only splits a home for someone who is more days
  // short.
  claim if result and @ledger.boxes_left() > 0 {
    van = old @ledger.vans_loaded
    @ledger.standings.count(each => each.is_on_van(van)) == @ledger.rooms[van]
      or ledger.keeps_homes_together(@ledger.standings, @clients.map(client => client.home), van)
  }

  // Whomever they live with, someone who is confirmed or unknown stays so.
  claim every client, was in old @ledger.standings {
    if was is :confirmed(_, _) | :unheard { @ledger.standings[client] == was }
  }

  // A van that's in time, and has room, only leaves someone behind to keep a box for a client we
  // haven't heard from. The last van keeps none, and none is kept from someone with no food.
  claim if result and @is_in_time_to_load(old @ledger.vans_loaded, now) {
    van = old @ledger.vans_loaded
    has_room = @ledger.standings.count(each => each.is_on_van(van)) < @ledger.rooms[van]
    every waiting in @ledger.standings {
      if has_room and waiting is :short(days) {
        @ledger.boxes_left() <= @ledger.standings.count(each => each is :unheard)
          and (if van == @storm.vans.size - 1 or days == @storm.closure_days {
            @ledger.boxes_left() == 0
          })
      }
    }
  }

  if not @has_van_to_load() or not @is_next_van_due(now) { return false }
  load_van(edit @ledger, @storm, @homes(), @still_calling(now), now)
  true
}

// The ledger after the last van, if everyone stands as they do now and no more vans are missed.
// That depends on where each van splits a home, so the vans are loaded in turn, on a copy.
pub fn Day.forecast(self, now: DayTime) -> Ledger {
  // Nobody is expected to get a box from a van that's already too late.
  claim every van in @ledger.vans_loaded..@storm.vans.size {
    @is_in_time_to_load(van, now) or every each in result.standings { not each.is_on_van(van) }
  }

  (homes, calling_now) = (@homes(), @still_calling(now))
  var book = copy @ledger
  for _ in @ledger.vans_loaded..@storm.vans.size {
    load_van(edit book, @storm, homes, calling_now, now)
  }

  book
}
