// The clients and stand-ins that several files of tests use.
import /src/plans { Plan }
import ./machine { ids_on, with_inputs }

pub const ann = "ann,Ann,12 Elm St,555-0101,English,,,\n"
pub const rosa = "rosa,Rosa,12 Elm St,555-0101,Spanish,,,\n"
pub const tom = "tom,Tom,12 Elm St,555-0101,English,,,\n"

// Client a is at 555-0100, b at 555-0101 and so on, and `calls` has each phone's script.
pub fn with_housemates(calls: [Str], plan: Plan = plans.two_vans, scene: fn()) {
  var rows = "", phones = ""
  for at, script in calls {
    id = "abcdefghij"[at..at + 1]
    rows.add("{id},{id.upper_ascii()},Elm St,555-010{at},,,,\n")
    phones.add("555-010{at},en,5,{script}\n")
  }

  with_inputs(rows, phones, plan, scene)
}

pub const seven_clients = `
  ana,Ana,1 Elm St,555-0101,es,,,
  bob,Bob,1 Elm St,(555) 0101,en,,,
  cy,Cy,2 Elm St,555-0102,,Jo,555-0112,fr
  di,Di,3 Elm St,555-0103,,,,
  ed,Ed,4 Elm St,555-0104,,,,
  flo,Flo,5 Elm St,555-0105,,,,
  gus,Gus,6 Elm St,555-0106,,,,
  `

const their_phones = `
  555-0101,es en,80,0 5 #
  555-0102,en,5,voicemail
  555-0112,fr,5,4 #
  555-0103,en,5,voicemail
  555-0104,en,5,9
  555-0105,en,5,2 #
  555-0106,en,5,no answer; busy; no answer; 1 #
  `

// A day that puts someone on every list, and needs every round of calls.
pub fn with_seven_clients(plan: Plan = plans.two_vans, scene: fn()) {
  with_inputs(seven_clients, their_phones, plan, scene)
}

pub fn expect_lists_of_seven() {
  expect ids_on("confirmed") == ["bob", "cy"]
  expect ids_on("deliveries-1") == ["ana"]
  expect ids_on("deliveries-2") == ["gus"]
  expect ids_on("follow-ups") == ["flo", "di", "ed"]
}
