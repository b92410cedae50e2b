import io
import sim
import system { FakeDisk, FakeStdout }
import ./call { Phone }
import ./held_folder { HeldFolder }
import ./progress { Origin }
import ./prompts { Phrase }
import ./sample_day

// Everyone has five days of food, but 555-0100 only ever goes to voicemail.
shared type Exchange {
  numbers: Map<Int, Text> = Map(),  // by line
  most_at_once: Int = 0,
  finished: Set<Text> = Set(),
}

Exchange is Phone {
  fn dial(edit self, line: Int, number: Str, _ring_for: Duration) -> Phone.dial {
    expect not @numbers.has(line) and not @numbers.values().has(number)
    @numbers[line] = number
    @most_at_once = max(@most_at_once, @numbers.size)
    if number == "5550100" { :voicemail } else { :picked_up }
  }

  fn ask(edit self, line: Int, prompt: [Phrase], _patience: Duration) -> Phone.ask {
    number = @numbers.get(line) else return :hung_up
    if not prompt.any(phrase => phrase.text.contains("pound")) { return :pressed(:digit(5)) }
    @finished.add(number)
    :pressed(:pound)
  }

  fn hang_up(edit self, line: Int) { @numbers.swap_remove(line) }
}

with Phone = Exchange {},
  Stdout = FakeStdout.new(),
  Fs, Disk, FileInfo, FileControl = FakeDisk.new()

fn run_day() -> Day {
  held = HeldFolder.try_lock(".") else panic("nobody else has it")
  var today = sample_day.of_size(4)
  folder = day_folder.open(held, Origin.new("", "", true), edit today)
  run(today, DayClock.rehearsing(9h, 600), Inbox.open("."), folder, "")
}

test "the lines work at the same time, on different numbers" {
  expect run_day().ledger.standings.count(each => each is :confirmed(_, _)) == 3
  expect Phone.most_at_once == 2 and Phone.numbers.is_empty()
}

test "when lines lose requests and replies, only a finished call confirms" {
  set_time_limit(120s)

  // These faults reach the disk too, and a failed save ends the run. See command/restarts.tests.
  ended = simulate(only: [:lost_request, :lost_reply], run_day) catch io.Error { .. } { return }
  expect not ended.has_van_to_load()
  for client, standing in ended.ledger.standings {
    if standing is not :unheard { expect Phone.finished.has("555010{client}") }
  }
}
