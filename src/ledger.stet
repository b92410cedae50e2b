// Where each client stands.
import ./call { Answer, Ending, Report }
import ./roster { Role }
import ./storm { ClosureDays, Days }

pub type DaysShort = Int where 1 <= it <= 9

pub type Standing = unheard | confirmed(days_of_food: Days, said_by: Role) | short(DaysShort)

pub type Ledger {
  pub readonly closure_days: ClosureDays,
  pub readonly standings: List<Standing>,  // one for each client, in the roster's order
}

pub fn Ledger.new(client_count: Size, closure_days: ClosureDays) -> Ledger {
  claim result.standings.size == client_count and result.standings.all(each => each is :unheard)

  Ledger { closure_days, standings: List.filled(client_count, Standing.unheard) }
}

// A shortage is believed at once, but "I have enough" only counts in a finished call.
fn standing_after(answer: Answer, ending: Ending, closure_days: ClosureDays) -> Standing {
  if answer.days_of_food < closure_days { return :short(closure_days - answer.days_of_food) }
  if ending is :finished { :confirmed(answer.days_of_food, answer.person.role) } else { :unheard }
}

spec fn is_supported(standing: Standing, client: Int, report: Report, closure_days: Int) -> Bool {
  any answer in report.answers {
    answer.person.client == client and match standing {
      :confirmed(_, _) => report.ending is :finished and answer.days_of_food >= closure_days
      :short(days) => answer.days_of_food + days == closure_days
      else => false
    }
  }
}

pub fn Ledger.record(edit self, report: Report) {
  claim @standings.size == old @standings.size

  // Only a client whom we hadn't heard from can change, and only by an answer about them. To be
  // confirmed, they need food for the whole closure, and the call has to have finished.
  claim every client, standing in @standings {
    standing == (old @standings)[client]
      or ((old @standings)[client] is :unheard
        and is_supported(standing, client, report, @closure_days))
  }

  // No shortage is overlooked, and no answer in a finished call.
  claim every answer in report.answers {
    if answer.days_of_food < @closure_days or report.ending is :finished {
      @standings[answer.person.client] is not :unheard
    }
  }

  for answer in report.answers {
    if @standings[answer.person.client] is :unheard {
      @standings[answer.person.client] = standing_after(answer, report.ending, @closure_days)
    }
  }
}
