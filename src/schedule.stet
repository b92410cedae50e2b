// Whom to call next, and when.
part schedule_rules, proofs/schedule

import ./call { Call, Ending, Person, Report }
import ./ledger { Standing }
import ./roster { Client, Role }
import ./storm { DayTime, Storm }

// The least time between two tries at a number.
const pause = 10m

// One way to reach a client, and how it has gone so far.
pub data Lead {
  person: Person,
  number: Text,
  tries: Size = 0,
  last_ending: Ending? = none,
  not_before: DayTime = 0s,
}

pub type Schedule {
  pub readonly leads: List<List<Lead>>,     // for each client: their own phone, then their backup's
  clients_at: Map<Text, List<Size>>,        // the clients who can be reached at each number
  numbers_in_use: Map<Text, Role> = Map(),  // each was dialed as a client's own, or as a backup's
  clients_in_calls: Set<Size> = Set(),
}
  claim every client, leads in @leads { are_leads_for(client, leads) }
  claim is_index_of(@leads, @clients_at)

// With `wait_until`, another call's ending may also give a line something to do.
pub type Step = make(Call) | wait_until(DayTime) | stop

fn leads_for(index: Size, client: Client) -> List<Lead> {
  claim are_leads_for(index, result) and is_start_for(client, result)

  var leads = List<Lead>()
  for role in Role.all {
    contact = client.contact(role) else continue
    if edit leads.first_where(lead => lead.number == contact.number) is some(own) {
      if contact.language != own.person.language { own.person.second_language = contact.language }
    } else {
      person = Person { client: index, name: client.name, role, language: contact.language }
      leads.push(Lead { person, number: contact.number })
    }
  }

  leads
}

pub fn Schedule.new(clients: [Client]) -> Schedule {
  claim result.leads.size == clients.size and not result.has_call_under_way()
  claim every index, client in clients { is_start_for(client, result.leads[index]) }

  leads = List.filled_by(clients.size, index => leads_for(index, clients[index]))
  var clients_at = Map<Text, List<Size>>()
  for client, own_leads in leads {
    for at, lead in own_leads {
      invariant is_indexed_up_to(client, at, leads, clients_at)

      clients_at.get_or_insert(lead.number, []).push(client)
    }
  }

  Schedule { leads, clients_at }
}

// Whether saved leads are about the same people and numbers as ours. Earlier builds saved no second
// language, so that's left out here, and `resume` keeps ours.
pub fn Schedule.fits(self, saved: [List<Lead>]) -> Bool {
  saved.size == @leads.size and every client, leads in @leads {
    saved[client].size == leads.size and every at, lead in leads {
      other = saved[client][at]
      Person { ..other.person, second_language: lead.person.second_language } == lead.person
        and other.number == lead.number
    }
  }
}

pub fn Schedule.resume(edit self, saved: [List<Lead>]) {
  require @fits(saved)

  @leads = List.filled_by(saved.size, client => {
    ours = @leads[client]
    List.filled_by(ours.size, at => Lead { ..saved[client][at], person: ours[at].person })
  })
}

fn Lead.is_live(self, storm: Storm) -> Bool {
  claim result == @has_tries_left(storm)

  @tries <= storm.retry_minutes.size and @last_ending != :not_in_service
}

// A first try is due at once. Retries are counted back from the close of calls, and move earlier if
// there wouldn't otherwise be time for the rounds that remain, and the pauses between them.
fn Lead.due(self, storm: Storm, round_length: Duration) -> DayTime {
  claim @not_before <= result <= @planned_time(storm)

  if @tries == 0 { return max(storm.calls_open(), @not_before) }

  rounds_left = storm.retry_minutes.size - @tries + 1
  time_needed = round_length * rounds_left + pause * (rounds_left - 1)
  head_start = max(storm.retry_minutes[@tries - 1] * 1m, time_needed)
  max(storm.calls_close() - head_start, @not_before)
}

// A client's own phone and their backup's take turns.
fn next_lead(leads: [Lead], storm: Storm) -> read Lead? {
  claim (result is none) == every lead in leads { not lead.has_tries_left(storm) }
  claim if result is some(lead) {
    any at in 0..leads.size { is_turn_of(at, leads, storm) and leads[at] == lead }
  }

  var next: Size? = none
  for at, lead in leads {
    if next is some(best) and leads[best].tries <= lead.tries { continue }
    if lead.is_live(storm) { next = at }
  }

  leads[try next]
}

pub fn Schedule.is_calling(self, client: Size, standings: [Standing], storm: Storm) -> Bool {
  claim result
    == (standings[client] is :unheard and any lead in @leads[client] { lead.has_tries_left(storm) })

  standings[client] is :unheard and @leads[client].any(lead => lead.is_live(storm))
}

pub fn Schedule.has_call_under_way(self) -> Bool {
  claim result == (@numbers_in_use.size > 0)

  not @numbers_in_use.is_empty()
}

// How long to allow for trying every live lead once more. Each gets time to ring, to answer and to
// confirm, and there's one call's length to spare, since a backup has to wait for the client's
// turn.
fn Schedule.round_length(self, standings: [Standing], storm: Storm) -> Duration {
  var live = 0
  for client, leads in @leads {
    if standings[client] is :unheard { live += leads.count(lead => lead.is_live(storm)) }
  }

  (storm.ring_seconds + 2 * storm.answer_seconds) * 1s * (live.ceil_div(storm.lines) + 1)
}

// Chooses what a free line does now. Everyone gets a first try before anyone gets a second, and
// within a round, clients' own phones come before backups.
pub fn Schedule.next_step(edit self, now: DayTime, standings: [Standing], storm: Storm) -> Step {
  claim if result is :make(_) { now < storm.calls_close() }
  claim @leads == old @leads

  // A line only stops once calls have closed, or nobody unheard has a try left.
  claim (result is :stop)
    == (now >= storm.calls_close() or every client, leads in @leads {
      standings[client] is not :unheard or every lead in leads { not lead.has_tries_left(storm) }
    })

  // A line never waits while a call is due that it could make, or past the time when one will be.
  claim if result is :wait_until(later) {
    now < later and every client in 0..@leads.size { @can_wait(client, later, standings, storm) }
  }

  // A call is about someone, and has just the people that it should.
  claim if result is :make(next) {
    not next.people.is_empty() and @is_right_call(next.number, next.people, now, standings, storm)
  }

  // No number is on two lines at once, and nobody is asked about on two. Nothing else is tied up.
  claim if result is :make(next) {
    not (old @numbers_in_use).has(next.number)
      and (every person in next.people { not (old @clients_in_calls).has(person.client) })
      and (every number: Text {
        @numbers_in_use.has(number) == (number == next.number or (old @numbers_in_use).has(number))
      })
      and every client: Size {
        @clients_in_calls.has(client)
          == (is_among(client, next.people) or (old @clients_in_calls).has(client))
      }
  } else {
    identical(self, old self)
  }

  if now >= storm.calls_close() { return :stop }
  round_length = @round_length(standings, storm)
  var chosen: (Call, Role)? = none, chosen_rank = (Int.max_value(), 0)
  var wake_at = storm.calls_close(), has_work = false
  for client, leads in @leads {
    invariant has_work == any done in 0..client {
      standings[done] is :unheard and any lead in @leads[done] { lead.has_tries_left(storm) }
    }

    invariant chosen is not none
      or (chosen_rank.0 == Int.max_value()
        and every done in 0..client { @can_wait(done, wake_at, standings, storm) })

    invariant if chosen is some((next, _)) {
      not next.people.is_empty()
        and @is_right_call(next.number, next.people, now, standings, storm)
        and not @numbers_in_use.has(next.number)
        and every person in next.people { not @clients_in_calls.has(person.client) }
    }

    if standings[client] is not :unheard { continue }
    lead = next_lead(leads, storm) else continue
    has_work = true
    due = lead.due(storm, round_length)
    rank = (Int(lead.tries), Int(lead.person.role))
    if due > now {
      wake_at = min(wake_at, due)
    } else if rank < chosen_rank and not @numbers_in_use.has(lead.number) {
      people = @people_at(lead.number, now, round_length, standings, storm)
      if people.any(person => @clients_in_calls.has(person.client)) { continue }
      chosen = (Call { number: lead.number, people }, lead.person.role)
      chosen_rank = rank
    }
  }

  if not has_work { return :stop }
  (next, dialed_as) = chosen else return :wait_until(wake_at)
  @numbers_in_use[next.number] = dialed_as
  for person in next.people { @clients_in_calls.add(person.client) }
  :make(next)
}

// A call asks about everyone unheard who shares that phone, unless they were only just tried, and
// about those whom it's a backup for if their turn has come.
fn Schedule.people_at(
  self,
  number: Str,
  now: DayTime,
  round_length: Duration,
  standings: [Standing],
  storm: Storm,
) -> List<Person> {
  claim @is_right_call(number, result, now, standings, storm)
  claim every client, leads in @leads {
    if standings.get(client) == Standing.unheard
        and next_lead(leads, storm) is some(lead)
        and lead.number == number
        and lead.due(storm, round_length) <= now {
      result.has(lead.person)
    }
  }

  var people = List<Person>()
  spec listed = @clients_at.get(number) else []
  for at, client in @clients_at[number] {
    invariant call.has_nobody_twice(people)
    invariant every person in people {
      @may_ask(person, number, now, standings, storm)
        and any done in 0..at { listed[done] == person.client }
    }

    invariant every done in 0..at {
      has_if_at_home(people, @leads[listed[done]], number, now, standings, storm)
    }

    invariant every done in 0..at {
      if standings.get(listed[done]) == Standing.unheard
          and next_lead(@leads[listed[done]], storm) is some(lead)
          and lead.number == number
          and lead.due(storm, round_length) <= now {
        people.has(lead.person)
      }
    }

    if standings[client] is not :unheard { continue }
    next = next_lead(@leads[client], storm) else continue
    lead = @leads[client].first_where(each => each.number == number) else panic("it was indexed")
    is_due = next.number == number and next.due(storm, round_length) <= now
    is_at_home = lead.person.role is :own and lead.is_live(storm) and lead.not_before <= now
    if is_due or is_at_home { people.push(lead.person) }
  }

  people
}

// How a call to a number ended, and when.
data Outcome { number: Text, dialed_as: Role, report: Report, at: DayTime }

pub fn Schedule.end_call(edit self, ended: Call, report: Report, now: DayTime) {
  require @numbers_in_use.has(ended.number)

  // It frees the call's number and people, and no others.
  claim every number: Text {
    @numbers_in_use.has(number) == (number != ended.number and (old @numbers_in_use).has(number))
  }

  claim every client: Size {
    @clients_in_calls.has(client)
      == ((old @clients_in_calls).has(client) and not is_among(client, ended.people))
  }

  // Nobody loses a try but by this call, and a number that's out of service is given up for all.
  claim @leads.size == old @leads.size
  claim if call.has_nobody_twice(ended.people) {
    every client, leads in @leads {
      is_change_by(
        Outcome {
          number: ended.number,
          dialed_as: (old @numbers_in_use)[ended.number],
          report,
          at: now,
        },
        is_among(client, ended.people),
        report.ending is :not_in_service,
        (old @leads)[client],
        leads,
      )
    }
  }

  outcome = Outcome {
    number: ended.number,
    dialed_as: @numbers_in_use[ended.number],
    report,
    at: now,
  }

  @numbers_in_use.swap_remove(ended.number)
  for done, person in ended.people {
    invariant @leads.size == old @leads.size
    invariant if call.has_nobody_twice(ended.people) {
      every client, leads in @leads {
        is_change_by(
          outcome,
          is_among(client, ended.people[..done]),
          false,
          (old @leads)[client],
          leads,
        )
      }
    }

    @clients_in_calls.swap_remove(person.client)
    count_call(edit @leads[person.client], outcome)
  }

  if report.ending is :not_in_service { @give_up_on(ended.number) }
}

// A call that failed on our side doesn't use up one of a client's tries. Nor does a call to their
// phone as someone else's backup, or they could run out of tries long before the last van.
fn count_call(edit leads: List<Lead>, outcome: Outcome) {
  claim is_change_by(outcome, true, false, old leads, leads)

  for edit lead in leads {
    if lead.number != outcome.number { continue }
    ending = outcome.report.ending_for(lead.person.client)
    lead.last_ending = ending
    if ending is not :interrupted { lead.not_before = outcome.at + pause }
    is_extra = outcome.dialed_as is :backup and lead.person.role is :own
    if ending is not (:interrupted | :line_fault) and not is_extra { lead.tries += 1 }
  }
}

// A number that's out of service is no use to those whom the call wasn't about, either.
fn Schedule.give_up_on(edit self, number: Str) {
  claim @leads.size == old @leads.size
    and every client, leads in @leads { is_given_up(number, (old @leads)[client], leads) }

  for done, client in @clients_at[number] {
    invariant @leads.size == old @leads.size and every other, leads in @leads {
      if @clients_at[number][..done].has(other) {
        is_given_up(number, (old @leads)[other], leads)
      } else {
        leads == (old @leads)[other]
      }
    }

    give_up(edit @leads[client], number)
  }
}

fn give_up(edit leads: List<Lead>, number: Str) {
  claim is_given_up(number, old leads, leads)

  for edit lead in leads {
    if lead.number == number { lead.last_ending = :not_in_service }
  }
}
