// These tests run the real main on a simulated machine, whose clock starts at 09:00 on the day of
// the calls.
import bytes
import sha256
import server/scenarios {
  CommandResult, read_file, remove_file, run_command, start_command, wait, write_file,
}
import ./plans { Plan, Van }
import ./sample_day
import ./command/machine {
  expect_refused, ids_on, listed_ids, rehearsal, with_inputs, with_list_blocked,
}
import ./command/rosters {
  expect_lists_of_seven, rosa, seven_clients, tom, with_housemates, with_seven_clients,
}

test "a rehearsal plays the whole day" with scenarios {
  with_seven_clients(scene: () => {
    ran = run_command(rehearsal)
    expect ran.exit_code == 0 and ran.stderr == ""
    expect ran.stdout.lines().first() == "Calls run from 09:00 to 14:40 on 2027-03-01."
    expect ran.stdout.lines().last()
      == "7 clients: 2 confirmed, 2 with a delivery, 3 to follow up. 0 boxes left."
    expect ran.stdout.count("5550101") == 1
    expect_lists_of_seven()
  })
}

const demo = embed "../demo/"

test "the demo's day goes as planned" with scenarios {
  scenarios.run(main, autostart: false, files: demo, () => {
    ran = run_command(". out --rehearse 600")
    expect ran.stdout.lines().last()
      == "11 clients: 3 confirmed, 4 with a delivery, 4 to follow up. 0 boxes left."
    expect ids_on("confirmed") == ["102", "103", "104"]
    expect ids_on("deliveries-1") == ["101"] and ids_on("deliveries-2") == ["107", "109", "111"]
    expect ids_on("follow-ups") == ["110", "105", "106", "108"]
  })
}

test "with fifty clients for each line, every try is made before the last van" with scenarios {
  set_time_limit(120s)
  calls = ["5 #", "0 #", "voicemail; 2 #", "voicemail", "5"]
  var rows = "", phones = ""
  for id in 0..150 {
    rows.add("{id},Name,Elm St,555-0{id.zero_pad(3)},,,,\n")
    phones.add("555-0{id.zero_pad(3)},en,10,{calls[id % 5]}\n")
  }

  plan = Plan {
    calls_start: "12:00",
    boxes: 27,
    lines: 3,
    vans: [Van { leaves: "14:00", room: 15 }, Van { leaves: "16:00", room: 15 }],
  }

  with_inputs(rows, phones, plan, () => {
    ran = run_command(rehearsal)
    expect ran.stdout.count(" line ") == 30 * (1 + 1 + 2 + 4 + 4)
    expect ran.stdout.lines().last()
      == "150 clients: 30 confirmed, 27 with a delivery, 93 to follow up. 0 boxes left."
    expect ids_on("deliveries-1") + ids_on("deliveries-2")
      == List.filled_by(27, at => "{5 * at + 1}")
  })
}

test "bad input is refused before any call" with scenarios {
  with_inputs(seven_clients + "\nana,Ann,Elm St,,,,,", "", scene: () => {
    expect run_command("in out") == CommandResult {
      exit_code: 2,
      stderr: "stormcalls: clients.csv: line 9: this id is already in use\n",
    }

    expect run_command("nowhere out").exit_code == 2
    expect run_command("in out --rehearse 0").exit_code == 2
  })
}

test "nobody is phoned if the lists can't be saved" with scenarios {
  with_seven_clients(scene: () => {
    with_list_blocked("confirmed", () => {
      ran = run_command("in out")
      expect ran.exit_code == 1 and not ran.stdout.contains("line")
    })
  })
}

test "the calls go on if nothing can be printed" with scenarios {
  with_seven_clients(scene: () => {
    process = start_command(rehearsal)
    process.close_output()
    expect process.wait_for_exit(1h) == 1
    expect_lists_of_seven()
  })
}

test "after a kill, the same command goes on without calling anyone again" with scenarios {
  with_seven_clients(scene: () => {
    first = start_command("in out")
    wait(2h)
    first.signal(:kill)
    wait(1m)

    second = start_command("in out")
    expect second.wait_for_exit(4h) == 0
    expect not second.stdout().contains("5550101") and second.stdout().count("5550103") == 3
    expect ids_on("deliveries-1") == ["ana"] and ids_on("confirmed") == ["bob", "cy"]
  })
}

test "boxes are taken back from a van that left before its list could be saved" with scenarios {
  with_seven_clients(scene: () => {
    first = start_command("in out")
    wait(1h)
    with_list_blocked("deliveries-1", () => {
      expect first.wait_for_exit(1h) == 1
      expect run_command("in out").exit_code == 1
    })

    wait(1h)

    expect start_command("in out").wait_for_exit(4h) == 0
    expect ids_on("deliveries-1").is_empty() and ids_on("deliveries-2") == ["ana", "flo"]
  })
}

test "a van's boxes stay promised if the coordinator takes its list away" with scenarios {
  with_seven_clients(scene: () => {
    expect run_command(rehearsal).exit_code == 0
    remove_file("out/deliveries-2.csv")
    expect not run_command(rehearsal).stdout.contains("line")
    expect_lists_of_seven()
  })
}

test "a folder that belongs to another run is left alone" with scenarios {
  with_seven_clients(scene: () => {
    first = start_command(rehearsal)
    wait(1s)
    expect_refused(rehearsal, "another run is using out")
    expect first.wait_for_exit(1h) == 0

    expect_refused("in out", "a rehearsal and a real day can't share a folder")
    write_file("in/clients.csv", sample_day.header + "zoe,Zoe,Elm St,,,,,\n" + seven_clients)
    expect_refused(rehearsal, "made from another storm.json or clients.csv")
    write_file("out/progress.bin", each("", "damage ".repeat(9)))
    expect_refused(rehearsal, "damaged")
    remove_file("out/progress.bin")
    expect_refused(rehearsal, "no progress.bin")
    expect_lists_of_seven()
  })
}

test "progress with more vans than the storm has is refused, even if its checksum is right"
    with scenarios {
  origin = Origin.new(plans.two_vans.json(), sample_day.header + seven_clients, is_rehearsal: false)
  today = sample_day.with_roster(seven_clients, plans.three_vans)
  body = bytes.encode(progress.Progress.of(today, origin, 9h, vans_listed: 0))
  with_seven_clients(scene: () => {
    write_file("out/progress.bin", concat([sha256.sha256(body), body]))
    expect_refused("in out", "its progress.bin doesn't fit this day")
  })
}

// Four are short and there are three boxes. The first van runs out of room, and the second out of
// boxes, so a restart that forgot either would promise too many.
fn with_scarce_boxes(scene: fn()) {
  plan = plans.two_vans.with_amounts(boxes: 3, rooms: [1, 3])
  with_housemates(["0 #", "5 #", "voicemail; 1 #", "0 #", "2 #"], plan, scene)
}

fn expect_safe_lists() {
  (early, late) = (ids_on("deliveries-1"), ids_on("deliveries-2"))
  expect early.size <= 1 and early.size + late.size <= 3
  expect Set.of(early + late).size == early.size + late.size and not (early + late).has("b")
  expect ids_on("confirmed").all(id => id == "b")
}

// Each van is announced once, and as new just if it had no list before this run.
fn expect_van_lines(output: Str, had_list: [Bool]) {
  for at, leaves in ["11:00", "15:00"] {
    verb = if had_list[at] { "was already given" } else { "takes" }
    boxes = ids_on("deliveries-{at + 1}").size.with_noun("box", "boxes")
    expect output.count("the {leaves} van") == 1
    expect output.contains("the {leaves} van {verb} {boxes}: see deliveries-{at + 1}.csv\n")
  }
}

test "when nothing fails, the scarce boxes fill the first van and then run out" with scenarios {
  with_scarce_boxes(() => {
    expect run_command(rehearsal).exit_code == 0
    expect ids_on("deliveries-1") == ["a"] and ids_on("deliveries-2") == ["c", "d"]
    expect ids_on("confirmed") == ["b"] and ids_on("follow-ups") == ["e"]
  })
}

test "whatever fails, everyone is listed, a van's list never changes, and no box is promised twice"
    with scenarios {
  set_time_limit(120s)
  with_scarce_boxes(() => {
    _ = simulate(() => run_command(rehearsal))
    if read_file("out/follow-ups.csv") is not none { expect Set.of(listed_ids()).size == 5 }
    expect_safe_lists()
    lists_before = [1, 2].map(van => read_file("out/deliveries-{van}.csv"))

    ran = run_command(rehearsal)
    expect ran.exit_code == 0
    expect listed_ids() == ["a", "b", "c", "d", "e"]
    expect_safe_lists()
    boxes_left = 3 - ids_on("deliveries-1").size - ids_on("deliveries-2").size
    expect ran.stdout.ends_with(" {boxes_left.with_noun("box", "boxes")} left.\n")
    expect_van_lines(ran.stdout, lists_before.map(before => before is not none))
    for at, before in lists_before {
      if before is not none { expect read_file("out/deliveries-{at + 1}.csv") == before }
    }
  })
}

type Minutes = Int where 0 <= it <= 400

test "however long a killed run stays down, only a van that can't be loaded goes without boxes" (
  killed_after: Minutes,
  down_for: Minutes,
) with scenarios {
  set_time_limit(120s)
  with_scarce_boxes(() => {
    first = start_command("in out")
    wait(killed_after * 1m + 30s)
    first.signal(:kill)
    had_list = [1, 2].map(van => read_file("out/deliveries-{van}.csv") is not none)
    wait(down_for * 1m + 1s)

    second = start_command("in out")
    expect second.wait_for_exit(8h) == 0
    expect listed_ids() == ["a", "b", "c", "d", "e"]
    expect_safe_lists()
    expect_van_lines(second.stdout(), had_list)
    for at, leaves_after in [120, 360] {
      has_missed_van = not had_list[at] and killed_after + down_for >= leaves_after - 10
      expect ids_on("deliveries-{at + 1}").is_empty() == has_missed_van
    }
  })
}

// A model of the spec, for homes without backups and a single van.
type Food = Int where 0 <= it <= 4
type Try = voicemail | rings_out | dead | stops_after_one_answer | never_confirms | finishes
type Few = Int where 0 <= it <= 4
data Home { first: Food, second: Food?, is_slow: Bool, tries: [Try; 4] }

// Plays one home's four calls. Returns its script, and the days of food that we may rely on for
// each person.
fn play_home(home: Home) -> (Text, List<Int?>) {
  var food: List<Int> = [home.first], entries = List<Text>()
  if home.second is some(days) { food.push(days) }
  var known = List<Int?>.filled(food.size, none)
  for attempt in home.tries {
    var asked = List.filled_by(food.size, at => at).filter(at => known[at] is none)
    if attempt is :stops_after_one_answer { asked.truncate(1) }
    keys = asked.map(at => "{food[at]}").join(" ")
    entries.push(match attempt {
      :voicemail => "voicemail"
      :rings_out => "no answer"
      :dead => "not in service"
      :finishes => "{keys} #"
      :stops_after_one_answer | :never_confirms => "{keys} _ _"
    })

    if attempt is :dead { break }
    if attempt is :voicemail | :rings_out { continue }
    for at in asked {
      if food[at] < 3 or attempt is :finishes { known[at] = food[at] }
    }
  }

  (entries.join(";"), known)
}

test "the lists match a simple model" (first: Home, others: List<Home>, boxes: Few, room: Few)
    with scenarios {
  set_time_limit(120s)
  var rows = "", phones = "", people = List<(Text, Int?)>()
  for number, home in [first] + others.first_items(5) {
    (entries, known) = play_home(home)
    phones.add("555-010{number},en,{if home.is_slow { 85 } else { 5 }},{entries}\n")
    for at, days in known {
      rows.add("p{number}_{at},Name,Elm St,555-010{number},,,,\n")
      people.push(("p{number}_{at}", days))
    }
  }

  var served = List<Text>()
  for food in 0..3 {
    for (id, days) in people {
      if days == food and served.size < min(boxes, room) { served.push(id) }
    }
  }

  confirmed = people.filter(((_, days)) => days is some(food) and food >= 3).map(((id, _)) => id)
  rest = people.map(((id, _)) => id).filter(id => not served.has(id) and not confirmed.has(id))
  plan = plans.one_van.with_amounts(boxes, [room])
  with_inputs(rows, phones, plan, () => {
    expect run_command(rehearsal).exit_code == 0
    expect ids_on("confirmed") == confirmed
    expect ids_on("deliveries-1") == served.sorted()
    expect ids_on("follow-ups").sorted() == rest
  })
}

test "a van's boxes stay promised if its list is taken away after a later list couldn't be saved"
    with scenarios {
  with_seven_clients(scene: () => {
    first = start_command("in out")
    wait(1h)
    with_list_blocked("follow-ups", () => {
      expect first.wait_for_exit(1h) == 1 and ids_on("deliveries-1") == ["ana"]
    })

    remove_file("out/deliveries-1.csv")
    wait(1h)

    expect start_command("in out").wait_for_exit(4h) == 0
    expect ids_on("deliveries-1") == ["ana"] and ids_on("deliveries-2") == ["flo"]
  })
}

test "whatever fails, a van's list is on record before any list that's saved after it"
    with scenarios {
  set_time_limit(120s)
  with_scarce_boxes(() => {
    _ = simulate(() => run_command(rehearsal))
    saved = scenarios.read_file_bytes("out/progress.bin") else return
    record = bytes.try_decode<progress.Progress>(saved[32..]) else panic("it's saved whole")
    if read_file("out/deliveries-2.csv") is not none { expect record.vans_listed >= 1 }
    for van in [1, 2] {
      has_left_follow_ups = ids_on("deliveries-{van}").any(id => not ids_on("follow-ups").has(id))
      if has_left_follow_ups { expect record.vans_listed >= van }
    }
  })
}

test "a rehearsal's delivery lists can't pass for the real day's" with scenarios {
  with_seven_clients(scene: () => {
    expect run_command(rehearsal).exit_code == 0
    remove_file("out/progress.bin")
    remove_file("out/follow-ups.csv")
    expect start_command("in out").wait_for_exit(1m) == 2
  })
}

test "any list without its progress is refused and left alone" (sheet: lists.Sheet) with scenarios {
  with_seven_clients(scene: () => {
    write_file("out/{sheet.file_name()}", "an earlier list")
    expect_refused(rehearsal, "no progress.bin")
    expect read_file("out/{sheet.file_name()}") == "an earlier list"
  })
}

test "other files can share the folder, even the inputs" with scenarios {
  with_seven_clients(scene: () => {
    write_file("in/deliveries-last-week.csv", "")
    expect run_command("in in --rehearse 600").exit_code == 0
  })
}

test "a list that was saved in time is the same after a restart that's too late to make it"
    with scenarios {
  with_seven_clients(scene: () => {
    first = start_command("in out")
    wait(105m)
    first.signal(:kill)
    before = read_file("out/deliveries-1.csv")
    wait(14m)

    expect start_command("in out").wait_for_exit(8h) == 0
    expect ids_on("deliveries-1") == ["ana"] and read_file("out/deliveries-1.csv") == before
  })
}

test "a restart doesn't announce an old van as new" with scenarios {
  with_inputs(rosa + tom, "555-0101,en,1,0 #\n", Plan { ..plans.one_try, boxes: 5 }, () => {
    expect run_command("in out --rehearse 10").exit_code == 0
    expect run_command("in out --rehearse 10") == CommandResult {
      stdout: "Calls run from 09:00 to 12:40 on 2027-01-08.\n"
        + "09:00 the 13:00 van was already given 1 box: see deliveries-1.csv\n"
        + "2 clients: 0 confirmed, 1 with a delivery, 1 to follow up. 4 boxes left.\n",
    }
  })
}
