// Whom to call next, and when.
import ./call { Call, Ending, Person }
import ./ledger { Standing }
import ./roster { Client, Role }
import ./storm { DayTime, Storm }

// The least time between two tries at a number.
const pause = 10m

// One way to reach a client, and how it has gone so far.
pub data Lead {
  person: Person,
  number: Text,
  tries: Size = 0,
  last_ending: Ending? = none,
  not_before: DayTime = 0s,
}

pub type Schedule {
  pub readonly leads: List<List<Lead>>,     // for each client: their own phone, then their backup's
  clients_at: Map<Text, List<Size>>,        // the clients who can be reached at each number
  numbers_in_use: Map<Text, Role> = Map(),  // each was dialed as a client's own, or as a backup's
  clients_in_calls: Set<Size> = Set(),
}

// With `wait_until`, another call's ending may also give a line something to do.
pub type Step = make(Call) | wait_until(DayTime) | stop

fn leads_for(index: Size, client: Client) -> List<Lead> {
  var leads = List<Lead>()
  for role in Role.all {
    contact = client.contact(role) else continue
    if leads.any(lead => lead.number == contact.number) { continue }
    person = Person { client: index, name: client.name, role, language: contact.language }
    leads.push(Lead { person, number: contact.number })
  }

  leads
}

pub fn Schedule.new(clients: [Client]) -> Schedule {
  leads = List.filled_by(clients.size, index => leads_for(index, clients[index]))
  var clients_at = Map<Text, List<Size>>()
  for client, own_leads in leads {
    for lead in own_leads { clients_at.get_or_insert(lead.number, []).push(client) }
  }

  Schedule { leads, clients_at }
}

// Whether saved leads are about the same people and numbers as ours.
pub fn Schedule.fits(self, saved: [List<Lead>]) -> Bool {
  saved.size == @leads.size and every client, leads in @leads {
    saved[client].size == leads.size and every at, lead in leads {
      saved[client][at].person == lead.person and saved[client][at].number == lead.number
    }
  }
}

pub fn Schedule.resume(edit self, take saved: List<List<Lead>>) {
  require @fits(saved)

  @leads = saved
}

fn Lead.is_live(self, storm: Storm) -> Bool {
  @tries <= storm.retry_minutes.size and @last_ending != :not_in_service
}

// A first try is due at once. Retries are counted back from the close of calls, and move earlier if
// the lines would otherwise be too busy to finish the rounds that remain.
fn Lead.due(self, storm: Storm, round_length: Duration) -> DayTime {
  if @tries == 0 { return max(storm.calls_open(), @not_before) }

  rounds_left = storm.retry_minutes.size - @tries + 1
  head_start = max(storm.retry_minutes[@tries - 1] * 1m, round_length * rounds_left)
  max(storm.calls_close() - head_start, @not_before)
}

// A client's own phone and their backup's take turns.
fn next_lead(leads: [Lead], storm: Storm) -> read Lead? {
  var next: Size? = none
  for at, lead in leads {
    if next is some(best) and leads[best].tries <= lead.tries { continue }
    if lead.is_live(storm) { next = at }
  }

  leads[try next]
}

pub fn Schedule.is_calling(self, client: Size, standings: [Standing], storm: Storm) -> Bool {
  standings[client] is :unheard and @leads[client].any(lead => lead.is_live(storm))
}

pub fn Schedule.has_call_under_way(self) -> Bool { not @numbers_in_use.is_empty() }

// How long to allow for trying every live lead once more. Each gets time to ring, to answer and to
// confirm, and there's one call's length to spare, since a backup has to wait for the client's
// turn.
fn Schedule.round_length(self, standings: [Standing], storm: Storm) -> Duration {
  var live = 0
  for client, leads in @leads {
    if standings[client] is :unheard { live += leads.count(lead => lead.is_live(storm)) }
  }

  (storm.ring_seconds + 2 * storm.answer_seconds) * 1s * (live.ceil_div(storm.lines) + 1)
}

// Chooses what a free line does now. Everyone gets a first try before anyone gets a second, and
// within a round, clients' own phones come before backups.
pub fn Schedule.next_step(edit self, now: DayTime, standings: [Standing], storm: Storm) -> Step {
  claim if result is :make(_) { now < storm.calls_close() }

  if now >= storm.calls_close() { return :stop }
  round_length = @round_length(standings, storm)
  var chosen: (Call, Role)? = none, chosen_rank = (Int.max_value(), 0)
  var wake_at = storm.calls_close(), has_work = false
  for client, leads in @leads {
    if standings[client] is not :unheard { continue }
    lead = next_lead(leads, storm) else continue
    has_work = true
    due = lead.due(storm, round_length)
    rank = (Int(lead.tries), Int(lead.person.role))
    if due > now {
      wake_at = min(wake_at, due)
    } else if rank < chosen_rank and not @numbers_in_use.has(lead.number) {
      people = @people_at(lead.number, now, round_length, standings, storm)
      if people.any(person => @clients_in_calls.has(person.client)) { continue }
      chosen = (Call { number: lead.number, people }, lead.person.role)
      chosen_rank = rank
    }
  }

  if not has_work { return :stop }
  (next, dialed_as) = chosen else return :wait_until(wake_at)
  @numbers_in_use[next.number] = dialed_as
  for person in next.people { @clients_in_calls.add(person.client) }
  :make(next)
}

// A call asks about everyone unheard who shares that phone, unless they were only just tried, and
// about those whom it's a backup for if their turn has come.
fn Schedule.people_at(
  self,
  number: Str,
  now: DayTime,
  round_length: Duration,
  standings: [Standing],
  storm: Storm,
) -> List<Person> {
  var people = List<Person>()
  for client in @clients_at[number] {
    if standings[client] is not :unheard { continue }
    next = next_lead(@leads[client], storm) else continue
    lead = @leads[client].first_where(each => each.number == number) else panic("it was indexed")
    is_due = next.number == number and next.due(storm, round_length) <= now
    is_at_home = lead.person.role is :own and lead.is_live(storm) and lead.not_before <= now
    if is_due or is_at_home { people.push(lead.person) }
  }

  people
}

// A call that failed on our side doesn't use up one of a client's tries. Nor does a call to their
// phone as someone else's backup, or they could run out of tries long before the last van.
pub fn Schedule.end_call(edit self, ended: Call, ending: Ending, now: DayTime) {
  dialed_as = @numbers_in_use.swap_remove(ended.number) else panic("the call was under way")
  for person in ended.people {
    @clients_in_calls.swap_remove(person.client)
    for edit lead in @leads[person.client] {
      if lead.number != ended.number { continue }
      lead.last_ending = ending
      if ending is not :interrupted { lead.not_before = now + pause }
      is_extra = dialed_as is :backup and lead.person.role is :own
      if ending is not (:interrupted | :line_fault) and not is_extra { lead.tries += 1 }
    }
  }

  if ending is :not_in_service { @give_up_on(ended.number) }
}

// A number that's out of service is no use to those whom the call wasn't about, either.
fn Schedule.give_up_on(edit self, number: Str) {
  for client in @clients_at[number] {
    for edit lead in @leads[client] {
      if lead.number == number { lead.last_ending = :not_in_service }
    }
  }
}
