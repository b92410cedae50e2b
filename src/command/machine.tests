// Helpers for the tests in this folder, which run the real main on a simulated machine. Its clock
// starts at 09:00 on 2027-03-01. The inputs are in the folder `in`, and the lists go in `out`.
import csv
import server/scenarios { CommandResult, main_host, read_file, remove_file, run_command }
import /src/main as program
import /src/plans { Plan }
import /src/sample_day

pub const rehearsal = "in out --rehearse 600"

pub const stand_ins_header = "phone,speaks,seconds_to_answer,calls\n"

// `rows` and `phones` are clients.csv and stand-ins.csv, without their headings.
pub fn with_inputs(rows: Str, phones: Str, plan: Plan = plans.two_vans, scene: fn()) {
  (storm_text, roster_text) = (plan.json(), sample_day.header + rows)
  script_text = stand_ins_header + phones
  files: [(Str, [u8])] = [
    ("in/storm.json", storm_text.bytes),
    ("in/clients.csv", roster_text.bytes),
    ("in/stand-ins.csv", script_text.bytes),
  ]
  scenarios.run(program.main, autostart: false, files: files, scene)
}

pub const list_names: List<Text> = ["confirmed", "deliveries-1", "deliveries-2", "follow-ups"]

// A list that's missing has no rows.
fn cells_on(name: Str) -> List<List<Text>> {
  text = read_file("out/{name}.csv") else return []
  csv.rows(text, ',')[1..]
}

pub fn ids_on(name: Str) -> List<Text> { cells_on(name).map(row => row[0]) }

// Each row's id, and the first two of the list's own columns.
pub fn rows_on(name: Str) -> List<Text> { cells_on(name).map(row => "{row[0]} {row[5]} {row[6]}") }

// The id, days short and reason in each row of follow-ups.csv.
pub fn reasons() -> List<Text> {
  cells_on("follow-ups").map(row => "{row[0]}|{row[5]}|{row[7]}")
}

// The ids on all of the lists, sorted. Someone who is on two lists is here twice.
pub fn listed_ids() -> List<Text> { list_names.flat_map(name => ids_on(name)).sorted() }

// Every file, and the output's folders.
pub fn whole_disk() -> (Map<Text, List<u8>>, Set<Text>) {
  main_host().edit_disk(disk => {
    (disk.files, Set.of(disk.folders.keys().filter(name => name.starts_with("out"))))
  })
}

pub fn expect_told(arguments: Str, line: Str) {
  expect run_command(arguments) == CommandResult { stdout: "{line}\n" }
}

// Gives news on the real day, where a command has five seconds.
pub fn expect_told_in_time(options: Str, line: Str) {
  began = Clock.monotonic()
  expect_told("in out {options}", line)
  expect Clock.monotonic() - began < 5s
}

// The command has to exit with 2, give this reason and change nothing.
pub fn expect_refused(arguments: Str, reason: Str) {
  before = whole_disk()
  ran = run_command(arguments)
  expect ran.exit_code == 2 and ran.stdout == "" and ran.stderr.contains(reason)
  expect whole_disk() == before
}

// Puts a folder in one list's place, and leaves that list missing afterward. No file can be saved
// over a folder, so a run exits with 1 just as it gets to this list, with all that it saves earlier
// in place. That stands for a crash at a chosen point of a save.
pub fn with_list_blocked(name: Str, scene: fn()) {
  path = "out/{name}.csv"
  if read_file(path) is not none { remove_file(path) }
  main_host().edit_disk(disk => {
    disk.folders["out"] = true
    disk.folders[path] = true
  })

  scene()
  _ = main_host().edit_disk(disk => disk.folders.swap_remove(path))
}
