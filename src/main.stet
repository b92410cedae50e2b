// stormcalls INPUT OUTPUT [--rehearse SPEED]
import cli
import io
import sockets
import system
import zone
import ./call { Phone }
import ./day { Day }
import ./day_clock { DayClock, Speed }
import ./lists
import ./progress { Origin }
import ./roster
import ./stand_in { Households }
import ./storm { DayTime }
import ./worker { Outbox }
import ./ledger

// Phones every client before a storm closure, and lists who needs a box or a visit.
data Options {
  input: cli.File,   // the folder with storm.json, clients.csv and stand-ins.csv
  output: cli.File,  // the folder for the lists
  rehearse: Speed?,  // ignore the real time, and play the day SPEED times as fast
}

Options is cli.Cli {
  input as "INPUT", output as "OUTPUT", rehearse as "--rehearse SPEED"
}

// The claims about calls and vans can't be bypassed. Only a line phones anyone or hands in a
// report, and only the day changes the ledger, apart from taking back a van that has no list.
claim never uses Phone except [call.make]
claim never uses call.make except [worker.work_line]
claim never uses Day.end_call except [worker.work_line]
claim never uses ledger.Ledger.load_next_van except [Day.load_van_if_due]
claim never uses ledger.Ledger.unload_last_van except [progress.load]

// The user has to mend something before any call can be made.
type Refusal { message: Text }

fn read_input(folder: Path, name: Str) -> Text {
  io.read_text("{folder}/{name}") catch e { fail Refusal { message: "{e.unquoted()}" } }
}

fn start_clock(today: Day, speed: Speed?, rehearse_from: DayTime) -> DayClock {
  if speed is some(times) { return DayClock.rehearsing(rehearse_from, times) }
  local = zone.local(system.time_zone()) catch e { fail Refusal { message: "{e}" } }
  DayClock.on_date(today.storm.date, local)
}

fn opening_line(today: Day, clock: DayClock) -> Text {
  close = "{storm.clock_text(today.storm.calls_close())} on {today.storm.date}"
  if clock.now() >= today.storm.calls_close() { return "Calls already closed at {close}.\n" }
  "Calls run from {storm.clock_text(today.storm.calls_open())} to {close}.\n"
}

fn closing_lines(ended: Day) -> Text {
  summary = "{lists.summary(ended.ledger)}\n"
  if not ended.has_van_to_load() { return summary }
  "Stopped before the last van was loaded. Run the same command to go on.\n{summary}"
}

fn run(options: Options) {
  (input, output) = (options.input.path(), options.output.path())
  storm_text = read_input(input, "storm.json")
  roster_text = read_input(input, "clients.csv")
  script_text = read_input(input, "stand-ins.csv")
  plan = storm.parse(storm_text) catch e { fail Refusal { message: "storm.json: {e}" } }
  clients = roster.parse(roster_text) catch e { fail Refusal { message: "clients.csv: {e}" } }
  script = stand_in.parse(script_text) catch e { fail Refusal { message: "stand-ins.csv: {e}" } }

  io.make_folders(output)
  _lock = io.lock("{output}/", 0s) catch io.Error { reason: :busy, .. } {
    fail Refusal { message: "another run is using {output.display()}" }
  }

  origin = Origin.new(storm_text, roster_text, is_rehearsal: options.rehearse is not none)
  earlier = progress.load(output, origin) catch e {
    fail Refusal { message: "can't use {output.display()}: {e}" }
  }

  var today = Day.new(plan, clients)
  if earlier is some(saved) and not today.resume(saved.ledger, saved.leads) {
    fail Refusal { message: "can't use {output.display()}: its progress.bin doesn't fit this day" }
  }

  clock = start_clock(today, options.rehearse, earlier?.saved_at else today.storm.calls_open())
  outbox = Outbox { folder: output, origin, vans_listed: today.ledger.vans_loaded }
  with Households = script {
    with Phone = stand_in.Lines { clock } {
      ended = worker.run(today, clock, outbox, opening_line(today, clock))
      as_cleanup(() => io.write_stdout(closing_lines(ended)))
    }
  }
}

fn run_and_report(options: Options) -> u8 {
  run(options) catch failure {
    return match failure {
      Refusal(refusal) => io.report(2, "stormcalls: {system.unquoted_line(refusal.message)}")
      io.Error(e) => io.report(1, "stormcalls: {e}")
    }
  }

  0
}

fn main() -> u8 {
  options = cli.read<Options>("stormcalls") catch e { return cli.report(e) }

  // A signal ends the calls that are under way, and the lists are then saved once more.
  (exit_code, received) =
    sockets.until_signal([:int, :term, :hup], 10s, () => run_and_report(options))
  if received is some(signal) { Signals.exit_with_signal(signal) }
  exit_code
}
