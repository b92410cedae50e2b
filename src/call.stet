// One phone call, from dialing to hanging up.
part proofs/call

import tasks
import ./language { Language }
import ./prompts { Phrase }
import ./roster { Role }
import ./storm { Days, Storm }

pub type Key = digit(Days) | star | pound

pub port Phone {
  dial(line: Int, number: Str, ring_for: Duration) within forever
    -> picked_up | voicemail | no_answer | busy | not_in_service

  // Says the prompt, and then waits for one key.
  ask(line: Int, prompt: [Phrase], patience: Duration) within forever
    -> pressed(Key) | silence | hung_up

  hang_up(line: Int)
}

// A client whom a call asks about. `client` is their place on the roster, and `role` and `language`
// are those of whoever answers for them.
pub data Person {
  client: Size,
  name: Text,
  role: Role,
  language: Language,
  second_language: Language? = none,  // that of a backup at the client's own number, if it differs
}

fn Person.languages(self) -> List<Language> {
  claim every language: Language { result.has(language) == @is_asked_in(language) }

  if @second_language is some(second) { [@language, second] } else { [@language] }
}

pub spec fn Person.is_asked_in(self, language: Language) -> Bool {
  @language == language or @second_language == language
}

pub data Call { number: Text, people: List<Person> }

pub table Ending | words: Str {
  finished       | "finished"
  half_finished  | "half-finished call"
  voicemail      | "voicemail"
  no_answer      | "no answer"
  busy           | "busy"
  not_in_service | "not in service"
  line_fault     | "our line failed"
  interrupted    | "we had to end the call"
}

pub data Answer { person: Person, days_of_food: Days }

// A call that didn't finish still has the answers that were given before it ended.
pub data Report {
  ending: Ending,
  answers: List<Answer>,
  unanswered: List<Size> = [],  // the clients who got no digit or star at their last turn
}

// For someone who went unanswered, a call that the others finished is only half finished.
pub fn Report.ending_for(self, client: Size) -> Ending {
  if @ending is :finished and @unanswered.has(client) { :half_finished } else { @ending }
}

// What has been said about one person so far.
data Replies {
  person: Person,
  latest: Key? = none,     // none if they were unanswered at their latest turn, or haven't had one
  shortage: Days? = none,  // the latest number that's too few for the closure
}

fn Replies.add(edit self, key: Key?, closure_days: Days) {
  @latest = key
  if key is some(:digit(days)) and days < closure_days { @shortage = days }
}

// Only another number, in a call that finishes, corrects a shortage.
fn Replies.answer(self, is_finished: Bool) -> Answer? {
  number: Days? = if @latest is some(:digit(days)) { days } else { none }
  days = if is_finished { number else @shortage } else { @shortage else number }
  Answer { person: @person, days_of_food: try days }
}

// How many people running have gone unanswered in each language, in one pass.
data Streaks { by_language: Map<Language, Size> = Map() }

fn Streaks.length_in(self, language: Language) -> Size { @by_language.get(language) else 0 }

// The shortest counts, so that someone is only skipped if all of their languages are.
fn Streaks.shortest_for(self, person: Person) -> Size {
  lengths = person.languages().map(language => @length_in(language))
  lengths.min() else panic("everyone has a language")
}

fn Streaks.add_turn(edit self, person: Person, key: Key?) {
  for language in person.languages() {
    @by_language[language] = if key is none { @length_in(language) + 1 } else { 0 }
  }
}

// How long past its own limit a line may take before we give up on it.
const line_grace = 30s

// Someone who keeps correcting their answers is better served by another call or a visit.
const max_passes = 3

// After this many people running in one language, it's likely that nobody there understands it.
const max_streak = 2

pub spec fn has_nobody_twice(people: [Person]) -> Bool {
  every later in 0..people.size {
    every earlier in 0..later { people[earlier].client != people[later].client }
  }
}

pub spec fn Report.has_one_answer_each(self) -> Bool {
  every one in @answers {
    every other in @answers { one.person.client != other.person.client or one == other }
  }
}

// This digit was pressed at a question about this person.
spec fn was_pressed(person: Person, days: Int) -> Bool {
  any ask_about(_, asked, _, _, _) returned key {
    asked == person and key is some(:digit(pressed)) and pressed == days
  }
}

spec fn has_pressed_shortage(person: Person, closure_days: Int) -> Bool {
  any ask_about(_, asked, _, _, _) returned key {
    asked == person and key is some(:digit(days)) and days < closure_days
  }
}

spec fn was_unanswered_in(language: Language) -> Bool {
  any ask_about(_, asked, _, _, _) returned none { asked.is_asked_in(language) }
}

// `on_shortage` is told of each shortage as it's pressed, since the run may not outlast the call.
pub fn make(line: Int, call: Call, storm: Storm, on_shortage: fn(Answer)) -> Report {
  // Only a person who picks up, and whose last key is the pound key, finishes a call.
  claim if result.ending is :finished {
    Phone.dial returned :picked_up and last Phone.ask returned :pressed(:pound)
  }

  // It dials the call's number, once.
  claim before Phone.dial(dialed_line, number, _) { dialed_line == line and number == call.number }
  claim Phone.dial.calls.size == 1

  // Only people in the call get an answer, and each is a digit that was pressed for that person.
  claim every answer in result.answers {
    call.people.has(answer.person) and was_pressed(answer.person, answer.days_of_food)
  }

  // Nobody gets two answers.
  claim if has_nobody_twice(call.people) {
    has_nobody_twice(result.answers.map(answer => answer.person)) and result.has_one_answer_each()
  }

  // A call finishes once its answers are confirmed, and reports just those that were read back.
  claim (result.ending is :finished) == read_back returned true
  claim if result.ending is :finished {
    last read_back(_, confirmed, _, _) returned true and confirmed == result.answers
  }

  // A finished call has given everyone a turn, and goes by the last one. Neither "I don't know" nor
  // going unanswered ever counts as enough food.
  claim if result.ending is :finished and has_nobody_twice(call.people) {
    every person in call.people {
      ask_about(person: person) returned _
        and (if last ask_about(person: person) returned some(:digit(days)) {
          result.answers.has(Answer { person, days_of_food: days })
        } else {
          every answer in result.answers {
            answer.person != person or answer.days_of_food < storm.closure_days
          }
        })
    }
  }

  // It reports as unanswered just those whose last turn got no digit or star.
  claim if result.ending is :finished and has_nobody_twice(call.people) {
    every person in call.people {
      result.unanswered.has(person.client) == last ask_about(person: person) returned none
    }
  }

  // Whoever pressed a shortage is reported as short, unless the call confirmed another number.
  claim if has_nobody_twice(call.people) {
    every person in call.people {
      if has_pressed_shortage(person, storm.closure_days) {
        any answer in result.answers {
          answer.person == person
            and (answer.days_of_food < storm.closure_days or result.ending is :finished)
        }
      }
    }
  }

  // These two have their own claims, which tie what they return to the prompts and the keys.
  claim never uses Phone.ask except [ask_about, read_back]

  var replies = call.people.map(person => Replies { person }), ending = Ending.finished
  {
    connect(line, call.number, storm.ring_seconds * 1s)
    interview(line, storm, edit replies, on_shortage)
  } catch early_ending {
    ending = early_ending
  }

  Phone.hang_up(line)
  Report {
    ending,
    answers: replies.filter_map(each => each.answer(ending is :finished)),
    unanswered: unanswered_among(replies),
  }
}

fn unanswered_among(replies: [Replies]) -> List<Size> {
  claim every each in replies {
    if each.latest is none { result.has(each.person.client) }
  }

  claim every client in result {
    any each in replies { each.person.client == client and each.latest is none }
  }

  replies.filter(each => each.latest is none).map(each => each.person.client)
}

// The ending of a call whose line gave no result.
fn lost_line() -> Ending {
  claim result is not :finished

  if tasks.is_canceled() { :interrupted } else { :line_fault }
}

fn connect(line: Int, number: Str, ring_for: Duration) {
  match tasks.limit_waits(ring_for + line_grace, () => Phone.dial(line, number, ring_for)) {
    :picked_up => {}
    :voicemail => fail Ending.voicemail
    :no_answer => fail Ending.no_answer
    :busy => fail Ending.busy
    :not_in_service => fail Ending.not_in_service
    :timed_out | :canceled | :malformed => fail lost_line()
  }
}

fn interview(line: Int, storm: Storm, edit replies: List<Replies>, on_shortage: fn(Answer)) {
  proved require every each in replies { each.latest is none and each.shortage is none }
  spec people = (old replies).map(each => each.person)
  claim is_faithful(replies, people, storm.closure_days)
  claim if succeeds {
    every person in people { last ask_about(person: person) returned _ }
  }

  // Nobody is skipped unless each of their languages has met with silence.
  claim before ask_about(_, person, streak, _, _) {
    streak == 0 or every language: Language {
      if person.is_asked_in(language) { was_unanswered_in(language) }
    }
  }

  var languages = List<Language>()
  for each in replies {
    for language in each.person.languages() { languages.push_unique(language) }
  }

  patience = storm.answer_seconds * 1s
  var greeting = languages.map(language => prompts.greeting(language, storm.closure_days))
  for _ in 0..max_passes {
    invariant is_faithful(replies, people, storm.closure_days)

    var streaks = Streaks {}
    for edit each in replies {
      invariant every language: Language {
        streaks.length_in(language) == 0 or was_unanswered_in(language)
      }

      key = ask_about(line, each.person, streaks.shortest_for(each.person), greeting, patience)
      streaks.add_turn(each.person, key)
      each.add(key, storm.closure_days)
      greeting.clear()
      if each.shortage is some(days_of_food) {
        on_shortage(Answer { person: each.person, days_of_food })
      }
    }

    if replies.all(each => each.latest is none) { break }
    answers = replies.filter_map(each => each.answer(is_finished: true))
    if read_back(line, answers, languages, patience) { return }
  }

  fail Ending.half_finished
}

// One person's turn, which asks about them in each of their languages. Returns a digit, star for "I
// don't know", or none if they're unanswered. In each of those languages, at least `streak` people
// running have just gone unanswered.
//
// Someone who is skipped has a turn too, in which nothing is said. Its none replaces their answer
// from an earlier pass, and the claims of `make` go by each person's last call of this function.
fn ask_about(
  line: Int,
  person: Person,
  streak: Int,
  greeting: [Phrase],
  patience: Duration,
) -> Key? {
  claim before Phone.ask(asked_line, prompt, _) {
    question = prompts.question(person.language, person.name)
    asked_line == line
      and if person.second_language is some(second) {
        prompt == greeting + [question, prompts.question(second, person.name)]
      } else {
        prompt == greeting + [question]
      }
  }

  claim if succeeds and result is some(key) {
    key is not :pound and last Phone.ask returned :pressed(pressed) and pressed == key
  }

  // They're only skipped after two running, and otherwise get two chances.
  claim if succeeds and result is none {
    Phone.ask.calls.size == if streak >= 2 { 0 } else { 2 }
  }

  // No digit is thrown away.
  claim every Phone.ask returned reply {
    if reply is :pressed(:digit(days)) { succeeds and result == some(:digit(days)) }
  }

  if streak >= max_streak { return none }
  prompt = greeting + person.languages().map(language => prompts.question(language, person.name))
  ask(line, prompt, patience, unwanted: key => key is :pound)
}

// Returns whether the answers were confirmed.
fn read_back(line: Int, answers: [Answer], languages: [Language], patience: Duration) -> Bool {
  claim before Phone.ask(asked_line, prompt, _) {
    asked_line == line and every a in answers {
      every language in a.person.languages() {
        prompt.has(prompts.read_back(language, a.person.name, a.days_of_food))
      }
    }
  }

  claim (succeeds and result) == last Phone.ask returned :pressed(:pound)

  said = answers.flat_map(a => {
    a.person.languages().map(language => prompts.read_back(language, a.person.name, a.days_of_food))
  })

  prompt = said + languages.map(language => prompts.closing_question(language))
  reply = ask(line, prompt, patience, unwanted: key => key is :digit(_))
  (reply else fail Ending.half_finished) is :pound
}

// After silence or a wrong key, asks once more and waits twice as long. Returns none after two.
fn ask(line: Int, prompt: [Phrase], patience: Duration, unwanted: fn(Key) -> Bool) -> Key? {
  for wait in [patience, patience * 2] {
    match tasks.limit_waits(wait + line_grace, () => Phone.ask(line, prompt, wait)) {
      :pressed(key) => if not unwanted(key) { return key }
      :silence => {}
      :hung_up => fail Ending.half_finished
      :timed_out | :canceled | :malformed => fail lost_line()
    }
  }

  none
}
