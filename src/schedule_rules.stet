// The terms that the schedule's claims use. They restate README.md and NOTES.md, and call none of
// the schedule's code, so that one slip can't change both.
part of schedule

// The leads are about this client, and have different numbers.
spec fn are_leads_for(client: Int, leads: [Lead]) -> Bool {
  every at, lead in leads {
    lead.person.client == client and every earlier in 0..at { leads[earlier].number != lead.number }
  }
}

// The index has everyone who can be reached at a number, once each and in the roster's order.
spec fn is_index_of(all_leads: [List<Lead>], clients_at: Map<Text, List<Size>>) -> Bool {
  (every client, leads in all_leads {
    every lead in leads {
      clients_at.get(lead.number) is some(clients) and clients.has(client)
    }
  })
    and every _, clients in clients_at {
      every at, client in clients {
        client < all_leads.size and every earlier in 0..at { clients[earlier] < client }
      }
    }
}

// The leads are untried, have the numbers and languages on the roster, and leave none of them out.
spec fn is_start_for(client: Client, leads: [Lead]) -> Bool {
  (every lead in leads {
    contact = if lead.person.role is :own { client.own } else { client.backup }
    contact is some(listed)
      and lead.number == listed.number
      and lead.person.language == listed.language
      and (if lead.person.second_language is some(second) {
        second != listed.language
          and client.backup is some(backup)
          and backup.number == lead.number
          and backup.language == second
      })
      and lead.person.name == client.name
      and lead.tries == 0
      and lead.last_ending is none
      and lead.not_before == 0s
  })
    and (if client.own is some(own) {
      leads.first() is some(lead) and lead.number == own.number and lead.person.role is :own
    })
    and (if client.backup is some(backup) {
      leads.any(lead => lead.number == backup.number and lead.person.is_asked_in(backup.language))
    })
}

// The `later` leads are the saved ones, but keep the second languages of the `earlier`.
pub spec fn is_resumed(earlier: [List<Lead>], saved: [List<Lead>], later: [List<Lead>]) -> Bool {
  later.size == saved.size and every client, leads in saved {
    later[client].size == leads.size and every at, lead in leads {
      earlier.get(client)?.get(at) is some(ours)
        and later[client][at] == Lead {
          ..lead,
          person: Person { ..lead.person, second_language: ours.person.second_language },
        }
    }
  }
}

pub spec fn Lead.has_tries_left(self, storm: Storm) -> Bool {
  @tries < 1 + storm.retry_minutes.size and @last_ending is not some(:not_in_service)
}

// The next try may be due sooner than this, but no later.
spec fn Lead.planned_time(self, storm: Storm) -> DayTime {
  if storm.retry_minutes.get(@tries - 1) is some(minutes) {
    max(@not_before, storm.calls_close() - minutes * 1m)
  } else {
    max(@not_before, storm.calls_open())
  }
}

// Of a client's leads that have tries left, it's the turn of the first that has had the fewest.
spec fn is_turn_of(at: Int, leads: [Lead], storm: Storm) -> Bool {
  leads.get(at) is some(lead) and lead.has_tries_left(storm) and every place, other in leads {
    if other.has_tries_left(storm) {
      lead.tries < other.tries or (lead.tries == other.tries and at <= place)
    }
  }
}

// No line is using this number, or asking about anyone who can be reached at it.
spec fn Schedule.is_free(self, number: Str) -> Bool {
  not @numbers_in_use.has(number) and every client, leads in @leads {
    if @clients_in_calls.has(client) {
      every lead in leads { lead.number != number }
    }
  }
}

// No call that a line could make about this client is planned before `wake_at`.
spec fn Schedule.can_wait(
  self,
  client: Int,
  wake_at: DayTime,
  standings: [Standing],
  storm: Storm,
) -> Bool {
  if standings.get(client) == Standing.unheard and @leads.get(client) is some(leads) {
    every at, lead in leads {
      if is_turn_of(at, leads, storm) and @is_free(lead.number) {
        wake_at <= lead.planned_time(storm)
      }
    }
  }
}

spec fn is_among(client: Int, people: [Person]) -> Bool {
  any person in people { person.client == client }
}

// The lead is at this number and has a try left, and its client is unheard and wasn't just tried.
spec fn Lead.may_be_asked(
  self,
  number: Str,
  now: DayTime,
  standings: [Standing],
  storm: Storm,
) -> Bool {
  @number == number
    and @has_tries_left(storm)
    and @not_before <= now
    and standings.get(@person.client) == Standing.unheard
}

spec fn Schedule.may_ask(
  self,
  person: Person,
  number: Str,
  now: DayTime,
  standings: [Standing],
  storm: Storm,
) -> Bool {
  @leads.get(person.client) is some(leads) and any lead in leads {
    lead.person == person and lead.may_be_asked(number, now, standings, storm)
  }
}

// The call has the client whose leads these are, if it's their own phone and they may be asked.
spec fn has_if_at_home(
  people: [Person],
  leads: [Lead],
  number: Str,
  now: DayTime,
  standings: [Standing],
  storm: Storm,
) -> Bool {
  every lead in leads {
    if lead.person.role is :own and lead.may_be_asked(number, now, standings, storm) {
      people.has(lead.person)
    }
  }
}

// The call is only about people who may be asked at this number, once each, and it has all of them
// whose own phone it is.
spec fn Schedule.is_right_call(
  self,
  number: Str,
  people: [Person],
  now: DayTime,
  standings: [Standing],
  storm: Storm,
) -> Bool {
  call.has_nobody_twice(people)
    and (every person in people { @may_ask(person, number, now, standings, storm) })
    and every leads in @leads { has_if_at_home(people, leads, number, now, standings, storm) }
}

// What a call does to one client's leads. If it asked about them, the lead at its number rests for
// ten minutes unless we ended the call, and has had one more try unless the fault was ours or the
// call was for someone else. With `is_dead`, that lead is out of service even if it didn't ask.
// A call never counts as finished for someone who went unanswered.
spec fn is_change_by(
  outcome: Outcome,
  was_asked: Bool,
  is_dead: Bool,
  earlier: [Lead],
  later: [Lead],
) -> Bool {
  later.size == earlier.size and every at, was in earlier {
    is_here = was.number == outcome.number
    is_left_out =
      outcome.report.ending is :finished and outcome.report.unanswered.has(was.person.client)
    ending = if is_left_out { Ending.half_finished } else { outcome.report.ending }
    rests = is_here and was_asked and ending is not :interrupted
    is_try = rests
      and ending is not :line_fault
      and (outcome.dialed_as is :own or was.person.role is :backup)
    later[at].person == was.person
      and later[at].number == was.number
      and later[at].tries == was.tries + (if is_try { 1 } else { 0 })
      and later[at].not_before == (if rests { outcome.at + 10m } else { was.not_before })
      and later[at].last_ending
        == if is_here and (was_asked or is_dead) { ending } else { was.last_ending }
  }
}

// Only the lead at this number has changed, and only by being marked as out of service.
spec fn is_given_up(number: Str, earlier: [Lead], later: [Lead]) -> Bool {
  later.size == earlier.size and every at, was in earlier {
    later[at]
      == if was.number == number { Lead { ..was, last_ending: :not_in_service } } else { was }
  }
}
