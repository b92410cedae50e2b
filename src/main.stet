// stormcalls INPUT OUTPUT [--rehearse SPEED]
import cli
import io
import system
import zone
import ./call { Phone }
import ./day { Day }
import ./day_clock { DayClock, Speed }
import ./lists
import ./roster
import ./stand_in { Households }
import ./storm
import ./worker

// Phones every client before a storm closure, and lists who needs a box or a visit.
data Options {
  input: cli.File,   // the folder with storm.json, clients.csv and stand-ins.csv
  output: cli.File,  // the folder for the lists
  rehearse: Speed?,  // ignore the real time, and play the day SPEED times as fast
}

Options is cli.Cli {
  input as "INPUT", output as "OUTPUT", rehearse as "--rehearse SPEED"
}

// The user has to mend something before any call can be made.
type Refusal { message: Text }

fn read_input(folder: Path, name: Str) -> Text {
  io.read_text("{folder}/{name}") catch e { fail Refusal { message: "{e.unquoted()}" } }
}

fn start_clock(today: Day, speed: Speed?) -> DayClock {
  if speed is some(times) { return DayClock.rehearsing(today.storm.calls_open(), times) }
  local = zone.local(system.time_zone()) catch e { fail Refusal { message: "{e}" } }
  DayClock.on_date(today.storm.date, local)
}

fn opening_line(today: Day, clock: DayClock) -> Text {
  close = "{storm.clock_text(today.storm.calls_close())} on {today.storm.date}"
  if clock.now() >= today.storm.calls_close() { return "Calls already closed at {close}.\n" }
  "Calls run from {storm.clock_text(today.storm.calls_open())} to {close}.\n"
}

fn run(options: Options) {
  (input, output) = (options.input.path(), options.output.path())
  storm_text = read_input(input, "storm.json")
  roster_text = read_input(input, "clients.csv")
  script_text = read_input(input, "stand-ins.csv")
  plan = storm.parse(storm_text) catch e { fail Refusal { message: "storm.json: {e}" } }
  clients = roster.parse(roster_text) catch e { fail Refusal { message: "clients.csv: {e}" } }
  script = stand_in.parse(script_text) catch e { fail Refusal { message: "stand-ins.csv: {e}" } }

  io.make_folders(output)
  today = Day.new(plan, clients)
  clock = start_clock(today, options.rehearse)
  with Households = script {
    with Phone = stand_in.Lines { clock } {
      ended = worker.run(today, clock, output, opening_line(today, clock))
      as_cleanup(() => io.write_stdout("{lists.summary(ended.ledger)}\n"))
    }
  }
}

fn main() -> u8 {
  options = cli.read<Options>("stormcalls") catch e { return cli.report(e) }
  run(options) catch failure {
    return match failure {
      Refusal(refusal) => io.report(2, "stormcalls: {system.unquoted_line(refusal.message)}")
      io.Error(e) => io.report(1, "stormcalls: {e}")
    }
  }

  0
}
