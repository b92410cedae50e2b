import ./plans

const couple = Call {
  number: "2025550101",
  people: [
    Person { client: 0, name: "Ana", role: :own, language: :spanish },
    Person { client: 1, name: "Bob", role: :own, language: :english },
  ],
}

// Makes a call in which these keys are pressed. A dash is silence, and an x hangs up.
fn pressing(keys: Str, call: Call = couple) -> (Ending, List<(Int, Int)>) {
  Phone.dial.answer_next(:picked_up)
  for key in keys.bytes {
    Phone.ask.answer_next(match key {
      '#' => :pressed(:pound)
      '*' => :pressed(:star)
      '-' => :silence
      'x' => :hung_up
      else => :pressed(:digit(Int(key - '0')))
    })
  }

  report = make(1, call, plans.one_van.storm(), on_shortage: _ => {})
  (report.ending, report.answers.map(a => (Int(a.person.client), Int(a.days_of_food))))
}

test "each person is asked in their own language, and hears their answer read back" {
  expect pressing("40#") == (:finished, [(0, 4), (1, 0)])
  expect Phone.dial.calls.size == 1 and Phone.hang_up.calls.size == 1

  asked = Phone.ask.calls
  expect asked[0].args.prompt.last() == prompts.question(:spanish, "Ana")
  expect asked[1].args.prompt == [prompts.question(:english, "Bob")]
  expect asked[2].args.prompt[0].text == "Días de comida para Ana: 4."
  expect asked[2].args.prompt[1].text == "Days of food for Bob: 0."
}

test "someone with two languages hears everything in both, with the same two chances" {
  mei = Person { client: 0, name: "Mei", role: :own, language: :chinese, second_language: :english }
  expect pressing("-0#", Call { ..couple, people: [mei] }) == (:finished, [(0, 0)])

  both: List<Language> = [:chinese, :english]
  opening =
    both.map(each => prompts.greeting(each, 3)) + both.map(each => prompts.question(each, "Mei"))
  closing = both.map(each => prompts.read_back(each, "Mei", 0))
    + both.map(each => prompts.closing_question(each))
  expect Phone.ask.calls.map(asked => asked.args.prompt) == [opening, opening, closing]
}

test "a slow person is asked again, and given twice as long" {
  expect pressing("-40-#") == (:finished, [(0, 4), (1, 0)])
  expect Phone.ask.calls.map(asked => asked.args.patience) == [45s, 90s, 45s, 45s, 90s]
}

test "a wrong key is neither an answer nor a confirmation" {
  expect pressing("#401#") == (:finished, [(0, 4), (1, 0)])
  expect pressing("4411") == (:half_finished, [(0, 4), (1, 4)])
}

test "a call that stops early is half finished, and keeps what was said" {
  expect pressing("x") == (:half_finished, [])
  expect pressing(each("0--x", "0----")) == (:half_finished, [(0, 0)])
  expect pressing("44x") == (:half_finished, [(0, 4), (1, 4)])
}

test "answers can be corrected, but not forever" {
  expect pressing("44*1*#") == (:finished, [(0, 1)])
  expect pressing("44*44*41*") == (:half_finished, [(0, 4), (1, 1)])
}

test "a shortage isn't undone by a correction that's never confirmed" {
  expect pressing("04**x") == (:half_finished, [(0, 0), (1, 4)])
  expect pressing("04*5x") == (:half_finished, [(0, 0), (1, 4)])
  expect pressing("04*54*54*") == (:half_finished, [(0, 0), (1, 4)])
  expect pressing("04*24*5x") == (:half_finished, [(0, 2), (1, 4)])
  expect pressing("04*54#") == (:finished, [(0, 5), (1, 4)])
}

test "not knowing doesn't correct a shortage, which is read back again" {
  expect pressing(each("04**4#", "04*54**4#")) == (:finished, [(0, 0), (1, 4)])
  expect Phone.ask.calls.last() is some(closing)
    and closing.args.prompt[0] == prompts.read_back(:spanish, "Ana", 0)
}

test "silence about one person confirms nobody, and leaves their shortage standing" {
  expect pressing("--5#") == (:finished, [(1, 5)])
  expect pressing("55*-#5#") == (:finished, [(1, 5)])
  expect pressing("05*55*--5#") == (:finished, [(0, 0), (1, 5)])
  expect pressing("55*----") == (:half_finished, [])
}

test "after two running in a language, the rest in it are skipped, and lose their earlier answers" {
  people = List.filled_by(4, client => Person { ..couple.people[Int(client == 1)], client })
  expect pressing("5555*--4--#", Call { ..couple, people }) == (:finished, [(1, 4)])
}

test "nothing is asked unless a person picks up" {
  Phone.dial.answer_next(
    each(:voicemail, :no_answer, :busy, :not_in_service, :timed_out, :malformed)
  )
  report = make(1, couple, plans.one_van.storm(), on_shortage: _ => {})
  expect report.ending is not :finished and report.answers.is_empty()
  expect Phone.ask never called
  expect Phone.hang_up.calls.size == 1
}

// A model of the rules for a call in README.md and NOTES.md, about five people who have either of
// two languages, or both.
type Food = Int where 0 <= it <= 5

table Tongue    | first: Language | second: Language? {
  english       | :english        | none
  spanish       | :spanish        | none
  english_first | :english        | :spanish
  spanish_first | :spanish        | :english
}

fn Tongue.has(self, language: Language) -> Bool { @first == language or @second == language }

type Response = presses(Food) | doesnt_know | silent | wrong_keys
data Pass { responses: [Response; 5], is_confirmed: Bool }

data Played {
  keys: Text = "",
  asked: List<Int> = [],             // whom each question is about, once for each time it's put
  last_pass: List<Response?> = [],   // none for someone who is unanswered
  shortages: Map<Int, Int> = Map(),  // each person's latest
  is_finished: Bool = false,
}

fn play(tongues: [Tongue; 5], passes: [Pass; 3]) -> Played {
  var played = Played {}
  for pass in passes {
    played.last_pass.clear()
    for at, response in pass.responses {
      is_skipped = Language.all.filter(language => tongues[at].has(language)).all(language => {
        earlier = List
          .filled_by(at, other => other)
          .filter(other => tongues[other].has(language))
          .map(other => played.last_pass[other])
        earlier.size >= 2 and earlier.last_items(2).all(each => each is none)
      })

      is_unanswered = is_skipped or response is :silent | :wrong_keys
      played.last_pass.push(if is_unanswered { none } else { response })
      if is_skipped { continue }

      keys = match response {
        :presses(food) => "{food}"
        :doesnt_know => "*"
        :silent => "--"
        :wrong_keys => "##"
      }

      played.keys.add(keys)
      played.asked.grow_by(keys.size, at)
      if response is :presses(food) and food < 3 { played.shortages[at] = food }
    }

    if played.last_pass.all(each => each is none) { break }
    played.keys.add(if pass.is_confirmed { "#" } else { "*" })
    played.is_finished = pass.is_confirmed
    if played.is_finished { break }
  }

  played
}

test "whoever goes unanswered, a call asks and reports as the model does" (
  tongues: [Tongue; 5],
  passes: [Pass; 3],
) {
  people = List.filled_by(5, client => Person {
    client,
    name: "Client {client}",
    role: :own,
    language: tongues[client].first,
    second_language: tongues[client].second,
  })

  played = play(tongues, passes)
  (ending, answers) = pressing(played.keys, Call { number: "2025550101", people })
  expect ending == if played.is_finished { :finished } else { :half_finished }
  expect Phone.ask.calls.size == played.keys.size

  questions = people.map(person => prompts.question(person.language, person.name))
  asked = Phone.ask.calls.filter_map(
    each => questions.find_where(question => each.args.prompt.has(question))
  )
  expect asked.map(at => Int(at)) == played.asked

  // In a call that didn't finish, only a shortage counts.
  counted = Map.of_pairs(answers.filter(((_, days)) => played.is_finished or days < 3))
  for at, response in played.last_pass {
    if played.is_finished and response is some(:presses(food)) {
      expect counted.get(at) == food
    } else {
      expect counted.get(at) == played.shortages.get(at)
    }
  }
}
