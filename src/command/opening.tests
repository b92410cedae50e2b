// Rule 8: which output folders are refused, so that no van's list is contradicted, and that those
// from older builds still open.
import bytes
import codec
import sha256
import server/scenarios {
  read_file, read_file_bytes, remove_file, run_command, start_command, wait, write_file,
}
import /src/lists
import /src/plans { Plan }
import /src/progress { Origin }
import /src/sample_day
import ./machine {
  expect_refused, expect_told, ids_on, listed_ids, rehearsal, rows_on, whole_disk, with_inputs,
  with_list_blocked,
}
import ./rosters { ann, expect_lists_of_seven, seven_clients, with_housemates, with_seven_clients }

test "other files can share the folder, even the inputs" with scenarios {
  with_seven_clients(scene: () => {
    write_file("in/deliveries-last-week.csv", "")
    expect run_command("in in --rehearse 600").exit_code == 0
  })
}

test "a folder that belongs to another run is left alone" with scenarios {
  with_seven_clients(scene: () => {
    first = start_command(rehearsal)
    wait(1s)
    expect_refused(rehearsal, "another run is using out")
    expect first.wait_for_exit(1h) == 0

    expect_refused("in out", "a rehearsal and a real day can't share a folder")
    write_file("in/clients.csv", sample_day.header + "zoe,Zoe,Elm St,,,,,\n" + seven_clients)
    expect_refused(rehearsal, "made from another storm.json or clients.csv")
    write_file("out/progress.bin", each("", "damage ".repeat(9)))
    expect_refused(rehearsal, "damaged")
    remove_file("out/progress.bin")
    expect_refused(rehearsal, "no progress.bin")
    expect_lists_of_seven()
  })
}

test "a folder is refused once storm.json has changed" with scenarios {
  with_inputs(ann, "", plans.one_try, () => {
    expect run_command(rehearsal).exit_code == 0
    write_file("in/storm.json", Plan { ..plans.one_try, boxes: 9 }.json())
    expect_refused(rehearsal, "storm.json")
  })
}

test "progress with more vans than the storm has is refused, even if its checksum is right"
    with scenarios {
  origin = Origin.new(plans.two_vans.json(), sample_day.header + seven_clients, is_rehearsal: false)
  today = sample_day.with_roster(seven_clients, plans.three_vans)
  body = bytes.encode(progress.Progress.of(today, origin, 9h, vans_listed: 0))
  with_seven_clients(scene: () => {
    write_file("out/progress.bin", concat([sha256.sha256(body), body]))
    expect_refused("in out", "its progress.bin doesn't fit this day")
  })
}

test "a rehearsal's delivery lists can't pass for the real day's" with scenarios {
  with_seven_clients(scene: () => {
    expect run_command(rehearsal).exit_code == 0
    remove_file("out/progress.bin")
    remove_file("out/follow-ups.csv")
    expect start_command("in out").wait_for_exit(1m) == 2
  })
}

test "any list without its progress is refused and left alone" (sheet: lists.Sheet) with scenarios {
  with_seven_clients(scene: () => {
    write_file("out/{sheet.file_name()}", "an earlier list")
    expect_refused(rehearsal, "no progress.bin")
    expect read_file("out/{sheet.file_name()}") == "an earlier list"
  })
}

fn with_one_box(scene: fn()) {
  rows = "101,Ann,12 Elm St,,,,,\n102,Bea,4 Mill Ln,,,,,\n"
  with_inputs(rows, "", Plan { ..plans.one_try, boxes: 1 }, scene)
}

fn saved_progress() -> List<u8> {
  read_file_bytes("out/progress.bin") else panic("it was saved")
}

test "an older progress.bin doesn't give Bea's box to Ann" with scenarios {
  with_one_box(() => {
    expect_told("{rehearsal} --client 101 --food 2", "Ann: 1 day short")
    older = saved_progress()
    expect_told("{rehearsal} --client 102 --food 0", "Bea: 3 days short")
    expect run_command(rehearsal).exit_code == 0

    write_file("out/progress.bin", older)
    expect_refused(rehearsal, "deliveries-1.csv")
    expect ids_on("deliveries-1") == ["102"]
  })
}

test "a van's list that the progress doesn't know of stops a run and news" with scenarios {
  with_one_box(() => {
    expect_told("in out --rehearse 10 --client 101 --food 2", "Ann: 1 day short")
    write_file(
      "out/deliveries-1.csv",
      "id,name,address,phone,language,days_short,boxes,van,leaves\n102,Bea,4 Mill Ln,,,3,1,Van,13:00\n",
    )
    expect_refused("in out --rehearse 10", "deliveries-1.csv")
    expect_refused("in out --rehearse 10 --client 101 --food 0", "deliveries-1.csv")
  })
}

type Who = a | b | c
type Food = Int where 0 <= it <= 3
type ListCount = Int where 0 <= it <= 2

// A hand answer, and then a run that stops once this many vans have their lists.
data Round { who: Who, food: Food, lists_saved: ListCount }

fn Round.play(self) {
  told = run_command("{rehearsal} --client {@who.name} --food {@food}")
  expect told.exit_code == 0 or told.stderr.contains("already has a box")

  next = "deliveries-{@lists_saved + 1}"
  if read_file("out/{next}.csv") is not none { return }
  with_list_blocked(next, () => {
    expect run_command(rehearsal).exit_code == if @lists_saved == 2 { 0 } else { 1 }
  })
}

fn van_lists() -> List<Text> {
  [1, 2].filter_map(van => read_file("out/deliveries-{van}.csv"))
}

test "whichever progress.bin is put back, a van's list is either kept or named in a refusal" (
  before_copy: Round,
  after_copy: [Round; 2],
  is_news: Bool,
) with scenarios {
  set_time_limit(120s)
  with_housemates(["2 #"; 3], plans.two_vans.with_amounts(boxes: 2, rooms: [1, 1]), () => {
    before_copy.play()
    (older, known) = (saved_progress(), van_lists())
    for round in after_copy { round.play() }
    given = van_lists()

    write_file("out/progress.bin", older)
    before = whole_disk()
    ran = run_command(if is_news { "{rehearsal} --boxes 3" } else { rehearsal })
    expect van_lists().first_items(given.size) == given

    // The copy knows of the lists that were there, and may know who was about to go on the others.
    if ran.exit_code != 0 {
      expect ran.exit_code == 2 and whole_disk() == before
      expect [1, 2][known.size..given.size].any(van => ran.stderr.contains("deliveries-{van}.csv"))
    } else {
      expect listed_ids() == ["a", "b", "c"]
    }
  })
}

test "with no progress.bin at all, a van's list is named too" with scenarios {
  with_one_box(() => {
    expect run_command(rehearsal).exit_code == 0
    remove_file("out/progress.bin")
    expect_refused(each(rehearsal, "{rehearsal} --boxes 2"), "deliveries-1.csv")
  })
}

// A progress.bin has the hash of its storm.json, so that has to be the very same text.
fn restore_old_day(storm_text: Str, progress_base64: Str) {
  saved = codec.from_base64(progress_base64.lines().join("")) else panic("it's base64")
  write_file("in/storm.json", storm_text)
  write_file("out/progress.bin", saved)
}

// The build from before there was news wrote this, at the end of the day below.
const old_progress = `
  brt9C9FzY6cb+BXRKlxTm7Yy6J2l24oz5X/w2zy6FCCFMRQwQy+/8PJC9BxIRwWvB4MGoMXAmuhYIG7dkmIsQWI4HRmb
  9E4sbNCRVFkFI+X1lAIDWur760jYWCCJOercSeU2ns/q97k04rG8mXu3zevRCb22VUc6yTeFEQEBhT5AmUGAmK+fvugD
  AWPCkMMDAMKuVwXAcJTCrlcEwKoKAUEFY6EFF2F2a+yOO7anvoSME98w5j2UgQBBQcCqCsDhmEc1NTUwMTAwwELbARzY
  RcGvB6EFF2F2a+yOO7anvoSME98w5j2UgQFBQsBwlMDhmEc1NTUwMTAxwELbARz4YcGvB6EFF2F2a+yOO7anvoSME98w
  5j2UgQJBQ8CqCsDhmEc1NTUwMTAywELbARygX8GvBw==
  `

test "a folder from before there was news takes it" with scenarios {
  storm_text = `{"date": "2027-03-01", "calls_start": "09:00", "boxes": 1, "retry_minutes": [], `
    + `"vans": [{"name": "Van", "leaves": "13:00", "room": 5}]}`
  rows = "a,A,Elm St,555-0100,,,,\nb,B,Elm St,,,Jo,555-0101,\nc,C,Elm St,555-0102,,,,\n"
  with_inputs(rows, "", plans.one_van, () => {
    restore_old_day(storm_text, old_progress)
    expect_told("{rehearsal} --boxes 2", "2 boxes, 1 left")
    expect rows_on("confirmed") == ["b 5 backup", "c 4 household"]
  })
}

// The build from before second languages wrote this, after Mei's first call went to voicemail.
const one_language_progress = `
  j5jXu5qBCvsb1PCpGRz4YH+WInBnBlMlHbx364XnkTqFMRQwQy+/8PJC9BzQjdKLB4MGoMXAmuhYIBbVL7U/EzVb4DS2
  wqAisL/Reqd1hxHb8LBHwBq/dTdxWCCWSL0ggpbee5c3ki+fmJJ+dJ//78atwLOvnBuet9C/5gEAhj5AmUFbXoCYr5++
  6AMBYGHAdgcAQQVhoQUXYXZr7I47tqe+hIwT3zDmPZSBAENNZWnAqgrA4E1HNTU1MDEwMcB1twEcMLCVrwc=
  `

test "a day from before second languages goes on in both, with the tries that were left"
    with scenarios {
  storm_text = `{"date": "2027-03-01", "calls_start": "09:00", "boxes": 1, `
    + `"vans": [{"name": "Van", "leaves": "13:00", "room": 5}]}`
  rows = "m,Mei,Elm St,555-0101,zh,Dan,555-0101,en\n"
  with_inputs(rows, "555-0101,en,1,5 #\n", plans.one_van, () => {
    restore_old_day(storm_text, one_language_progress)
    expect run_command(rehearsal).stdout.lines()[1] == "09:40 line 1: 5550101, 1 client: finished"
    expect rows_on("confirmed") == ["m 5 household"]
  })
}
