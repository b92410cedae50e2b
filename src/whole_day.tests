// Runs drawn days through the worker, and compares them with a model of SPEC.md, README.md and
// NOTES.md. Five clients draw their own and their backups' numbers from four phones, so most days
// share some.
import sim
import system { FakeDisk, FakeStdout }
import ./call { Phone }
import ./day { Day }
import ./day_clock { DayClock }
import ./day_folder
import ./held_folder { HeldFolder }
import ./inbox { Inbox }
import ./language { Language }
import ./ledger { Standing }
import ./progress { Origin }
import ./prompts { Phrase }
import ./roster { Role }
import ./plans { Plan }
import ./sample_day
import ./storm { DayTime }
import ./van_model
import ./worker

type Food = Int where 0 <= it <= 4
type Few = Int where 0 <= it <= 4
type LineCount = Int where 1 <= it <= 3
type PhoneIndex = Int where 0 <= it <= 3

// Someone who takes it back starts again, presses 9 for everyone, and then hangs up.
type Manner = confirms | hangs_up | takes_it_back

// A phone is picked up from some round on. There are four rounds, so 4 means never.
type Service = picked_up_from(round: Few, Manner) | dead

// `says` is none for "I don't know", and `language` is none for one that we don't have.
data Reach { phone: PhoneIndex, language: Language?, says: Food? }
data Member { own: Reach?, backup: Reach? }

data World {
  phones: [Service; 4],
  not_understood: [Language?; 4] = [none; 4],  // a language that only gets silence at each phone
  members: [Member; 5],
  homes: [Few; 5] = [0, 1, 2, 3, 4],  // by member
  boxes: Few,
  rooms: [Few; 2],
  lines: LineCount,
}

// The rounds are planned for 09:00, 11:40, 13:10 and 14:10, and these times lie between them.
const round_starts: List<DayTime> = [0s, 11h, 12h + 30m, 13h + 30m, 24h]

// The ways in which a client can be phoned, in the order that they're tried.
fn Member.ways(self) -> List<(Role, Reach)> {
  var ways = List<(Role, Reach)>()
  if @own is some(own) and own.language is not none { ways.push((:own, own)) }
  if @backup is some(backup)
      and backup.language is not none
      and not ways.any(((_, own)) => own.phone == backup.phone) {
    ways.push((:backup, backup))
  }

  ways
}

// The languages of those who may answer for a client at this phone.
fn Member.languages_at(self, phone: PhoneIndex) -> List<Language> {
  [@own, @backup].filter(reach => reach?.phone == phone).filter_map(reach => reach?.language)
}

fn World.is_understood(self, member: Member, phone: PhoneIndex) -> Bool {
  member.languages_at(phone).any(language => @not_understood[phone] != language)
}

// Where a client stands after this many rounds, if no van has been loaded.
fn World.heard(self, member: Member, rounds: Int) -> Standing {
  for round in 0..rounds {
    for (role, reach) in member.ways() {
      :picked_up_from(first, manner) = @phones[reach.phone] else continue
      food = reach.says else continue
      if round < first or not @is_understood(member, reach.phone) { continue }
      if food < 3 { return :short(3 - food) }
      if manner is :confirms {
        return :confirmed(food, if role is :own { :own } else { :backup })
      }
    }
  }

  :unheard
}

// The first van is loaded after one round, and the second after all four.
fn World.outcome(self) -> List<Standing> {
  var standings = @members.map(member => @heard(member, rounds: 1))
  still_calling = @members.count(member => {
    @heard(member, rounds: 1) is :unheard
      and member.ways().any(((_, reach)) => @phones[reach.phone] is not :dead)
  })

  without_food = standings.count(standing => standing == :short(3))
  spared = min(@boxes, max(@boxes - min(still_calling, @rooms[1]), without_food))
  homes = @homes.map(home => Size(home))
  early = van_model.load(edit standings, homes, 0, min(@boxes, @rooms[0]), spared)

  for client, member in @members {
    if standings[client] is :unheard { standings[client] = @heard(member, rounds: 4) }
  }

  _ = van_model.load(edit standings, homes, 1, min(@boxes - early, @rooms[1]), @boxes - early)
  standings
}

// How often a phone has to ring for those who live there: once a round, however many they are.
fn World.calls_home(self, phone: PhoneIndex) -> Int {
  living_there = @members.filter(member => {
    member.ways().any(((role, reach)) => role is :own and reach.phone == phone)
  })

  rounds: List<Int> = if @phones[phone] is :dead { [0] } else { [0, 1, 2, 3] }
  rounds.count(round => living_there.any(member => @heard(member, round) is :unheard))
}

fn cells(reach: Reach?) -> Text {
  if reach is some(way) { "555-010{way.phone},{way.language?.code else "Tagalog"}" } else { "," }
}

fn World.day(self) -> Day {
  var rows = ""
  for id, member in @members {
    rows.add("{id},Client {id},{@homes[id]} Elm St,{cells(member.own)},Jo,{cells(member.backup)}\n")
  }

  plan = plans.two_vans.with_amounts(boxes: @boxes, rooms: [@rooms[0], @rooms[1]])
  sample_day.with_roster(rows, Plan { ..plan, lines: @lines })
}

data Talk { phone: PhoneIndex, began: DayTime, clients: Set<Int> = Set(), is_again: Bool = false }

// The people at the other end. They only understand a question in the language on the roster.
shared type Town {
  world: World,
  clock: DayClock,
  talks: Map<Int, Talk> = Map(),  // by line
  dialed: List<PhoneIndex> = [],
  last_asked: Map<(PhoneIndex, Int), DayTime> = Map(),  // by phone and client
}

fn Town.asked_about(self, phone: PhoneIndex, prompt: [Phrase]) -> (Int, Reach)? {
  for client, member in @world.members {
    for (_, reach) in member.ways() {
      language = reach.language else continue
      question = prompts.question(language, "Client {client}")
      if reach.phone == phone and prompt.has(question) { return (client, reach) }
    }
  }

  none
}

Town is Phone {
  fn dial(edit self, line: Int, number: Str, _ring_for: Duration) -> Phone.dial {
    phone = PhoneIndex((number.to_int() else panic("it's digits")) - 5550100)
    expect not @talks.any((_, talk) => talk.phone == phone)
    @talks[line] = Talk { phone, began: @clock.now() }
    @dialed.push(phone)
    :picked_up_from(round, _) = @world.phones[phone] else return :not_in_service
    if @clock.now() >= round_starts[round] { :picked_up } else { :voicemail }
  }

  fn ask(edit self, line: Int, prompt: [Phrase], _patience: Duration) -> Phone.ask {
    Sim.delay(100)
    Talk { phone, began, is_again, .. } = copy @talks[line]
    :picked_up_from(_, manner) = @world.phones[phone] else panic("someone picked up")
    (client, reach) = @asked_about(phone, prompt) else {
      expect Language.all.any(language => prompt.last() == prompts.closing_question(language))
      if manner is :confirms { return :pressed(:pound) }
      if manner is :hangs_up or is_again { return :hung_up }
      @talks[line].is_again = true
      return :pressed(:star)
    }

    for language in @world.members[client].languages_at(phone) {
      expect prompt.count(phrase => phrase == prompts.question(language, "Client {client}")) == 1
    }

    if not @world.is_understood(@world.members[client], phone) { return :silence }
    if is_again { return :pressed(:digit(9)) }
    expect not @talks.any((_, talk) => talk.clients.has(client))
    @talks[line].clients.add(client)
    if @last_asked.put((phone, client), began) is some(earlier) { expect began - earlier >= 10m }
    if reach.says is some(food) { :pressed(:digit(food)) } else { :pressed(:star) }
  }

  fn hang_up(edit self, line: Int) { @talks.swap_remove(line) }
}

with Stdout = FakeStdout.new(), Fs, Disk, FileInfo, FileControl = FakeDisk.new()

fn expect_as_modeled(world: World) {
  clock = DayClock.rehearsing(9h, 60)
  with Phone = Town { world, clock } {
    held = HeldFolder.try_lock(".") else panic("nobody else has it")
    var today = world.day()
    folder = day_folder.open(held, Origin.new("", "", true), edit today)
    mail = Inbox.open(".")
    expect worker.run(today, clock, mail, folder, "").ledger.standings == world.outcome()
    expect clock.now() < 14h + 41m

    for phone in 0..4 {
      calls = Phone.dialed.count(each => each == phone)
      is_backup = world.members.any(member => {
        member.ways().any(((role, reach)) => role is :backup and reach.phone == phone)
      })

      if not is_backup { expect calls == world.calls_home(phone) }
      if world.phones[phone] is :dead { expect calls <= 1 }
    }
  }
}

test "days with backups, languages and two vans match the model" (world: World) {
  set_time_limit(120s)
  expect_as_modeled(world)
}

test "a client who is everyone's backup is still tried in the last round" {
  warden = Member { own: Reach { phone: 0, language: :french, says: 0 }, backup: none }
  neighbors = [1, 2, 3, 3].map(phone => Member {
    own: Reach { phone, language: :spanish, says: 1 },
    backup: Reach { phone: 0, language: :french, says: 4 },
  })

  world = World {
    phones: [:picked_up_from(3, :confirms), :dead, :picked_up_from(4, :confirms), :dead],
    members: [warden, neighbors[0], neighbors[1], neighbors[2], neighbors[3]],
    boxes: 1,
    rooms: [1, 1],
    lines: each(1, 3),
  }

  expect world.outcome()[..2] == [:delivery(3, 1), :confirmed(4, :backup)]
  expect_as_modeled(world)
}
