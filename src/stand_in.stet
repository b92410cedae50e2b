// Phone lines that dial nobody. A script says what happens at the other end of each call.
import csv
import error
import ./call { Key, Phone }
import ./day_clock { DayClock }
import ./language { Language }
import ./prompts { Phrase }
import ./roster

type Pickup = voicemail | no_answer | busy | not_in_service | person(keys: List<Key?>)

// Whoever is at one number. `calls` has an entry for each call, and the last one repeats.
data Household { speaks: List<Language>, delay: Duration, calls: List<Pickup>, calls_had: Size = 0 }

data Conversation { speaks: List<Language>, delay: Duration, keys: Deque<Key?> }

pub type Script {
  households: Map<Text, Household>,
  conversations: Map<Int, Conversation> = Map(),  // by line
}

pub shared port Households = Script { ring, reply, end }

data Row { phone: Text, speaks: Text, seconds_to_answer: Size, calls: Text }

Row is csv.Csv

fn parse_pickup(text: Str) -> Pickup? {
  match text {
    "voicemail" => return :voicemail
    "no answer" => return :no_answer
    "busy" => return :busy
    "not in service" => return :not_in_service
    "hang up" => return :person([])
    "" => return none
    else => {}
  }

  var keys = List<Key?>()
  for byte in text.bytes {
    match byte {
      '0'..='9' => keys.push(:digit(Int(byte - '0')))
      '*' => keys.push(:star)
      '#' => keys.push(:pound)
      '_' => keys.push(none)
      ' ' => {}
      else => return none
    }
  }

  :person(keys)
}

pub fn parse(text: Str) -> Script {
  var reader = csv.named_reader(text, ','), households = Map<Text, Household>()
  while reader.next() {
    row = reader.decode<Row>(csv.RecordOptions { trim_cells: true })
    line = reader.line
    number = roster.parse_number(row.phone) else fail error.other("line {line}: not a phone number")
    if households.has(number) {
      fail error.other("line {line}: this phone is already listed")
    }

    households[number] = Household {
      speaks: row.speaks.words().map(word => {
        Language.parse(word) else fail error.other("line {line}: unknown language {word}")
      }),
      delay: Duration.from_seconds(row.seconds_to_answer),
      calls: row.calls.split(';').map(entry => {
        parse_pickup(entry.trim()) else fail error.other("line {line}: can't read the call {entry}")
      }),
    }
  }

  Script { households }
}

// A number that isn't in the script rings unanswered.
fn Script.ring(edit self, line: Int, number: Str) -> Pickup {
  edit household = @households.get(number) else return :no_answer
  pickup = household.calls[min(household.calls_had, household.calls.size - 1)]
  household.calls_had += 1
  if pickup is :person(keys) {
    @conversations[line] = Conversation {
      speaks: household.speaks,
      delay: household.delay,
      keys: Deque.of(keys),
    }
  }

  pickup
}

// A question may be put in several languages, and one that's understood is enough.
fn Conversation.understands(self, prompt: [Phrase]) -> Bool {
  prompt.any(phrase => phrase.is_question and @speaks.has(phrase.language))
}

type Reply = press(Key, after: Duration) | nothing | hang_up(after: Duration)

// Someone who is too slow, or doesn't understand, presses the same key at the next prompt.
fn Script.reply(edit self, line: Int, prompt: [Phrase], patience: Duration) -> Reply {
  edit conversation = @conversations.get(line) else return :hang_up(0s)
  if not conversation.understands(prompt) or conversation.delay > patience { return :nothing }
  next = conversation.keys.pop_front() else return :hang_up(conversation.delay)
  if next is some(key) { :press(key, conversation.delay) } else { :nothing }
}

fn Script.end(edit self, line: Int) { @conversations.swap_remove(line) }

// The script is kept behind Households, because a shared value's methods can't wait.
pub data Lines { clock: DayClock }

const connect_time = 10s

pub Lines is Phone {
  fn dial(self, line: Int, number: Str, ring_for: Duration) -> Phone.dial {
    pickup = Households.ring(line, number)
    if not @clock.sleep(if pickup is :no_answer { ring_for } else { min(connect_time, ring_for) }) {
      return :canceled
    }

    match pickup {
      :person(_) => :picked_up
      :voicemail => :voicemail
      :no_answer => :no_answer
      :busy => :busy
      :not_in_service => :not_in_service
    }
  }

  fn ask(self, line: Int, prompt: [Phrase], patience: Duration) -> Phone.ask {
    match Households.reply(line, prompt, patience) {
      :press(key, after) => if @clock.sleep(after) { :pressed(key) } else { :canceled }
      :nothing => if @clock.sleep(patience) { :silence } else { :canceled }
      :hang_up(after) => if @clock.sleep(after) { :hung_up } else { :canceled }
    }
  }

  fn hang_up(self, line: Int) { Households.end(line) }
}
