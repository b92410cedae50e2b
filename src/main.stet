// stormcalls INPUT OUTPUT [--rehearse SPEED] [NEWS]
// NEWS is one of --client ID --food DAYS, --boxes N, or --van N --room R.
import cli
import io
import sockets
import system
import zone
import ./call { Phone }
import ./day { Day }
import ./day_clock { DayClock, Speed }
import ./day_folder { DayFolder }
import ./held_folder { HeldFolder, Moved }
import ./inbox { Inbox, Letter }
import ./ledger
import ./lists
import ./news { News, Reply }
import ./phone_lines
import ./progress { Origin }
import ./roster
import ./stand_in { Households, Script }
import ./storm { DayTime, Days }
import ./worker

// Phones every client before a storm closure, and lists who needs a box or a visit.
data Options {
  input: cli.File,        // the folder with storm.json, clients.csv and stand-ins.csv
  output: cli.File,       // the folder for the lists
  rehearse: List<Speed>,  // ignore the real time, and play the day SPEED times as fast
  client: Text?,          // news: the client whom a hand answer is about, with --food
  food: Text?,            // their days of food, from 0 to 9, or unknown to withdraw the answer
  boxes: Size?,           // news: the day's total of boxes, counting those already promised
  van: Int?,              // news: the van whose list is deliveries-N.csv, with --room
  room: Size?,            // how many boxes that van can take
}

Options is cli.Cli {
  input as "INPUT",
  output as "OUTPUT",
  rehearse as "--rehearse SPEED",
  client as "--client ID",
  food as "--food DAYS",
  boxes as "--boxes N",
  van as "--van N",
  room as "--room R"
}

// The claims about calls and vans can't be bypassed. Only a line phones anyone or hands in a
// report, and only the day changes the ledger, apart from taking back a van that has no list.
// `forecast` only loads vans on a copy, for the follow-up list.
claim never uses Phone except [call.make]
claim never uses call.make except [phone_lines.work_line]
claim never uses Day.end_call except [phone_lines.work_line]
claim never uses day.load_van except [Day.load_van_if_due, Day.forecast]
claim never uses ledger.Ledger.load_next_van except [day.load_van]
claim never uses ledger.Ledger.leave_next_van_empty except [day.load_van]
claim never uses ledger.Ledger.unload_last_van except [day_folder.take_back_unlisted_vans]

// Only letters and replies are saved by path. All else goes in the folder whose lock we have.
claim never uses io.save except [inbox.send, Inbox.reply]

// The user has to mend something before any call can be made, or any news is taken.
type Refusal { message: Text }

type NoReply {}

fn parse_food(text: Str) -> Days? {
  if text == "unknown" { return none }
  if text.to_int() is some(number) and Days.of(number) is some(days) { return days }
  fail Refusal { message: "--food has to be a number from 0 to 9, or unknown" }
}

// `rehearse` is a list so that it can be repeated, with the last one counting. The parser refuses
// any other option that's given twice.
fn Options.speed(self) -> Speed? { @rehearse.last() }

fn Options.news(self) -> News? {
  match (@client, @food, @boxes, @van, @room) {
    (none, none, none, none, none) => none
    (some(id), some(days), none, none, none) => :food(id, parse_food(days))
    (none, none, some(total), none, none) => :boxes(total)
    (none, none, none, some(number), some(room)) => :room(number, room)
    else => fail Refusal {
      message: "give one piece of news: --client with --food, --boxes, or --van with --room",
    }
  }
}

fn read_input(folder: Path, name: Str) -> Text {
  io.read_text("{folder}/{name}") catch e { fail Refusal { message: "{e.unquoted()}" } }
}

// `today` is a fresh day, before any call or news.
data Inputs { today: Day, origin: Origin, script: Script }

fn read_inputs(folder: Path, is_rehearsal: Bool) -> Inputs {
  storm_text = read_input(folder, "storm.json")
  roster_text = read_input(folder, "clients.csv")
  script_text = read_input(folder, "stand-ins.csv")
  plan = storm.parse(storm_text) catch e { fail Refusal { message: "storm.json: {e}" } }
  clients = roster.parse(roster_text) catch e { fail Refusal { message: "clients.csv: {e}" } }
  script = stand_in.parse(script_text) catch e { fail Refusal { message: "stand-ins.csv: {e}" } }

  origin = Origin.new(storm_text, roster_text, is_rehearsal)
  Inputs { today: Day.new(plan, clients), origin, script }
}

// What both a run and news need to open their day. A real day has no speed.
data Command { output: Path, origin: Origin, speed: Speed?, is_news: Bool }

fn Command.clock(self, today: Day, resumed_at: DayTime) -> DayClock {
  if @speed is some(speed) {
    // A rehearsal's time only passes during a run.
    return if @is_news { :stopped(resumed_at) } else { DayClock.rehearsing(resumed_at, speed) }
  }

  local = zone.local(system.time_zone()) catch e { fail Refusal { message: "{e}" } }
  DayClock.on_date(today.storm.date, local)
}

fn Command.open_day(self, take held: HeldFolder, edit today: Day) -> (DayFolder, DayClock) {
  folder = day_folder.open(held, @origin, edit today) catch e {
    fail Refusal { message: "can't use {@output.display()}: {e}" }
  }

  clock = @clock(today, folder.resumed_at)
  (folder, clock)
}

fn opening_line(today: Day, clock: DayClock) -> Text {
  close = "{storm.clock_text(today.storm.calls_close())} on {today.storm.date}"
  if clock.now() >= today.storm.calls_close() { return "Calls already closed at {close}.\n" }
  "Calls run from {storm.clock_text(today.storm.calls_open())} to {close}.\n"
}

fn closing_lines(ended: Day) -> Text {
  summary = "{lists.summary(ended.ledger)}\n"
  if not ended.has_van_to_load() { return summary }
  "Stopped before the last van was loaded. Run the same command to go on.\n{summary}"
}

fn accepted_line(reply: Reply) -> Text {
  match reply {
    :accepted(line) => line
    :refused(reason) => fail Refusal { message: reason }
  }
}

fn give_between_runs(command: Command, take today: Day, take held: HeldFolder, told: News) -> Text {
  claim if succeeds { DayFolder.save returned _ }

  var (folder, clock) = command.open_day(held, edit today)
  line = accepted_line(news.tell(edit today, told))
  folder.save(today, clock, on_van_listed: (_, _) => {})
  line
}

// Returns the line to print, once the news is saved.
fn give(command: Command, take today: Day, told: News) -> Text {
  // News that even a fresh day refuses mustn't leave a new folder behind.
  var trial = copy today
  _ = accepted_line(news.tell(edit trial, told))

  if day_folder.lock(command.output) is some(held) {
    return give_between_runs(command, today, held, told)
  }

  outcome = inbox.send(command.output, Letter { origin: command.origin, news: told })
  match take outcome {
    :replied(reply) => accepted_line(reply)
    :no_run(held) => give_between_runs(command, today, held, told)
    :no_reply => fail NoReply {}
  }
}

fn run_day(command: Command, take today: Day, take script: Script) {
  held = day_folder.lock(command.output)
    else fail Refusal { message: "another run is using {command.output.display()}" }

  (folder, clock) = command.open_day(held, edit today)
  mail = Inbox.open(command.output)
  with Households = script {
    with Phone = stand_in.Lines { clock } {
      ended = worker.run(today, clock, mail, folder, opening_line(today, clock))
      as_cleanup(() => io.write_stdout(closing_lines(ended)))
    }
  }
}

fn run(options: Options) {
  (given, speed) = (options.news(), options.speed())
  Inputs { today, origin, script } =
    read_inputs(options.input.path(), is_rehearsal: speed is not none)
  command = Command { output: options.output.path(), origin, speed, is_news: given is not none }
  if given is some(told) {
    io.write_stdout("{give(command, today, told)}\n")
  } else {
    run_day(command, today, script)
  }
}

fn run_and_report(options: Options) -> u8 {
  run(options) catch failure {
    return match failure {
      Refusal(refusal) => io.report(2, "stormcalls: {system.unquoted_line(refusal.message)}")
      NoReply(_) => io.report(1, "stormcalls: the run didn't reply, so give this news again")
      Moved(_) => io.report(
        1,
        "stormcalls: {options.output.path().display()} was moved or replaced, so give this command again",
      )
      io.Error(e) => io.report(1, "stormcalls: {e}")
    }
  }

  0
}

fn main() -> u8 {
  // If the last of two pieces of news won, the first would be lost without a word.
  options = cli.read<Options>("stormcalls", reject_repeats: true) catch e { return cli.report(e) }

  // A signal ends the calls that are under way, and the lists are then saved once more.
  (exit_code, received) =
    sockets.until_signal([:int, :term, :hup], 10s, () => run_and_report(options))
  if received is some(signal) { Signals.exit_with_signal(signal) }
  exit_code
}
