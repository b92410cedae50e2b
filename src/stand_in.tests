import ./call { Call, Ending, Person }
import ./plans

const header = "phone,speaks,seconds_to_answer,calls\n"

// Calls 555-0101 in Spanish this many times.
fn endings(row: Str, times: Size = 1) -> List<Ending> {
  person = Person { client: 0, name: "Ana", role: :own, language: :spanish }
  with Households = parse(header + row) {
    with Phone = Lines { clock: DayClock.rehearsing(9h, 60) } {
      List.filled_by(times, _ => {
        next = Call { number: "5550101", people: [person] }
        call.make(1, next, plans.one_van.storm(), on_shortage: _ => {}).ending
      })
    }
  }
}

fn problem(row: Str) -> Text {
  _ = parse(header + row) catch e { return "{e}" }
  "none"
}

test "each call follows the script, and the last entry repeats" {
  expect endings("555-0101,es,5,busy; voicemail; hang up; 3; 3 _ _; _ 3 #", times: 7)
    == [:busy, :voicemail, :half_finished, :half_finished, :half_finished, :finished, :finished]
}

test "a number that isn't in the script doesn't answer" {
  expect endings("555-0102,es,5,3 #") == [:no_answer]
}

test "a slow person gets through, unless they're slower than the second wait" {
  expect endings("555-0101,es,90,3 #") == [:finished]
  expect endings("555-0101,es,91,3 #") == [:half_finished]
}

test "nobody answers a question that they can't understand" {
  expect endings("555-0101,en zh,5,3 #") == [:half_finished]
}

test "a mistake in the script is reported with its line" {
  expect problem("555-0101,es,5,voicemale") == "line 2: can't read the call voicemale"
  expect problem("555-0101,elvish,5,busy") == "line 2: unknown language elvish"
  expect problem("nope,es,5,busy") == "line 2: not a phone number"
  expect problem("555-0101,es,5,busy\n5550101,es,5,busy") == "line 3: this phone is already listed"
}

test "a stand-in answers just the questions that are in its language" (
  speaks: Language,
  asked_in: [Language; 3],
) {
  people =
    List.filled_by(3, at => Person { client: at, name: "Al", role: :own, language: asked_in[at] })
  understood = people.filter(person => person.language == speaks)
  keys = "5 ".repeat(understood.size)
  with Households = parse(header + "555-0101,{speaks.code},5,{keys}#") {
    with Phone = Lines { clock: DayClock.rehearsing(9h, 60) } {
      next = Call { number: "5550101", people }
      report = call.make(1, next, plans.one_van.storm(), on_shortage: _ => {})
      expect report.answers.map(answer => answer.person) == understood
      expect (report.ending is :finished) == not understood.is_empty()
    }
  }
}
