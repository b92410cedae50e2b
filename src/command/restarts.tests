// Rules 2, 4 and 8: a run that was killed, or couldn't save, goes on with everyone listed and each
// box promised once.
import bytes
import server/scenarios { CommandResult, read_file, remove_file, run_command, start_command, wait }
import /src/plans { Plan }
import /src/progress
import ./machine { ids_on, listed_ids, rehearsal, with_inputs, with_list_blocked }
import ./rosters { expect_lists_of_seven, rosa, tom, with_housemates, with_seven_clients }

test "after a kill, the same command goes on without calling anyone again" with scenarios {
  with_seven_clients(scene: () => {
    first = start_command("in out")
    wait(2h)
    first.signal(:kill)
    wait(1m)

    second = start_command("in out")
    expect second.wait_for_exit(4h) == 0
    expect not second.stdout().contains("5550101") and second.stdout().count("5550103") == 3
    expect ids_on("deliveries-1") == ["ana"] and ids_on("confirmed") == ["bob", "cy"]
  })
}

test "a restart doesn't announce an old van as new" with scenarios {
  with_inputs(rosa + tom, "555-0101,en,1,0 #\n", Plan { ..plans.one_try, boxes: 5 }, () => {
    expect run_command("in out --rehearse 10").exit_code == 0
    expect run_command("in out --rehearse 10") == CommandResult {
      stdout: "Calls run from 09:00 to 12:40 on 2027-01-08.\n"
        + "09:00 the 13:00 van was already given 1 box: see deliveries-1.csv\n"
        + "2 clients: 0 confirmed, 1 with a delivery, 1 to follow up. 4 boxes left.\n",
    }
  })
}

test "a van is announced as soon as its list is saved, even if the next can't be" with scenarios {
  with_housemates(["0 #"], scene: () => {
    with_list_blocked("deliveries-2", () => {
      for verb in ["takes", "was already given"] {
        ran = run_command(rehearsal)
        expect ran.exit_code == 1 and ran.stdout.count(" van ") == 1
        expect ran.stdout.contains("the 11:00 van {verb} 1 box")
      }
    })
  })
}

test "a list that was saved in time is the same after a restart that's too late to make it"
    with scenarios {
  with_seven_clients(scene: () => {
    first = start_command("in out")
    wait(105m)
    first.signal(:kill)
    before = read_file("out/deliveries-1.csv")
    wait(14m)

    expect start_command("in out").wait_for_exit(8h) == 0
    expect ids_on("deliveries-1") == ["ana"] and read_file("out/deliveries-1.csv") == before
  })
}

test "boxes are taken back from a van that left before its list could be saved" with scenarios {
  with_seven_clients(scene: () => {
    first = start_command("in out")
    wait(1h)
    with_list_blocked("deliveries-1", () => {
      expect first.wait_for_exit(1h) == 1
      expect run_command("in out").exit_code == 1
    })

    wait(1h)

    expect start_command("in out").wait_for_exit(4h) == 0
    expect ids_on("deliveries-1").is_empty() and ids_on("deliveries-2") == ["ana", "flo"]
  })
}

test "a van's boxes stay promised if the coordinator takes its list away" with scenarios {
  with_seven_clients(scene: () => {
    expect run_command(rehearsal).exit_code == 0
    remove_file("out/deliveries-2.csv")
    expect not run_command(rehearsal).stdout.contains("line")
    expect_lists_of_seven()
  })
}

test "a van's boxes stay promised if its list is taken away after a later list couldn't be saved"
    with scenarios {
  with_seven_clients(scene: () => {
    first = start_command("in out")
    wait(1h)
    with_list_blocked("follow-ups", () => {
      expect first.wait_for_exit(1h) == 1 and ids_on("deliveries-1") == ["ana"]
    })

    remove_file("out/deliveries-1.csv")
    wait(1h)

    expect start_command("in out").wait_for_exit(4h) == 0
    expect ids_on("deliveries-1") == ["ana"] and ids_on("deliveries-2") == ["flo"]
  })
}

// Four are short and there are three boxes. The first van runs out of room, and the second out of
// boxes, so a restart that forgot either would promise too many.
fn with_scarce_boxes(scene: fn()) {
  plan = plans.two_vans.with_amounts(boxes: 3, rooms: [1, 3])
  with_housemates(["0 #", "5 #", "voicemail; 1 #", "0 #", "2 #"], plan, scene)
}

fn expect_safe_lists() {
  (early, late) = (ids_on("deliveries-1"), ids_on("deliveries-2"))
  expect early.size <= 1 and early.size + late.size <= 3
  expect Set.of(early + late).size == early.size + late.size and not (early + late).has("b")
  expect ids_on("confirmed").all(id => id == "b")
}

// Each van is announced once, and as new just if it had no list before this run.
fn expect_van_lines(output: Str, had_list: [Bool]) {
  for at, leaves in ["11:00", "15:00"] {
    verb = if had_list[at] { "was already given" } else { "takes" }
    boxes = ids_on("deliveries-{at + 1}").size.with_noun("box", "boxes")
    expect output.count("the {leaves} van") == 1
    expect output.contains("the {leaves} van {verb} {boxes}: see deliveries-{at + 1}.csv\n")
  }
}

test "when nothing fails, the scarce boxes fill the first van and then run out" with scenarios {
  with_scarce_boxes(() => {
    expect run_command(rehearsal).exit_code == 0
    expect ids_on("deliveries-1") == ["a"] and ids_on("deliveries-2") == ["c", "d"]
    expect ids_on("confirmed") == ["b"] and ids_on("follow-ups") == ["e"]
  })
}

test "whatever fails, everyone is listed, a van's list never changes, and no box is promised twice"
    with scenarios {
  set_time_limit(120s)
  with_scarce_boxes(() => {
    _ = simulate(() => run_command(rehearsal))
    if read_file("out/follow-ups.csv") is not none { expect Set.of(listed_ids()).size == 5 }
    expect_safe_lists()
    lists_before = [1, 2].map(van => read_file("out/deliveries-{van}.csv"))

    ran = run_command(rehearsal)
    expect ran.exit_code == 0
    expect listed_ids() == ["a", "b", "c", "d", "e"]
    expect_safe_lists()
    boxes_left = 3 - ids_on("deliveries-1").size - ids_on("deliveries-2").size
    expect ran.stdout.ends_with(" {boxes_left.with_noun("box", "boxes")} left.\n")
    expect_van_lines(ran.stdout, lists_before.map(before => before is not none))
    for at, before in lists_before {
      if before is not none { expect read_file("out/deliveries-{at + 1}.csv") == before }
    }
  })
}

test "whatever fails, a van's list is on record before any list that's saved after it"
    with scenarios {
  set_time_limit(120s)
  with_scarce_boxes(() => {
    _ = simulate(() => run_command(rehearsal))
    saved = scenarios.read_file_bytes("out/progress.bin") else return
    record = bytes.try_decode<progress.Progress>(saved[32..]) else panic("it's saved whole")
    if read_file("out/deliveries-2.csv") is not none { expect record.vans_listed >= 1 }
    for van in [1, 2] {
      has_left_follow_ups = ids_on("deliveries-{van}").any(id => not ids_on("follow-ups").has(id))
      if has_left_follow_ups { expect record.vans_listed >= van }
    }
  })
}

type Minutes = Int where 0 <= it <= 400

test "however long a killed run stays down, only a van that can't be loaded goes without boxes" (
  killed_after: Minutes,
  down_for: Minutes,
) with scenarios {
  set_time_limit(120s)
  with_scarce_boxes(() => {
    first = start_command("in out")
    wait(killed_after * 1m + 30s)
    first.signal(:kill)
    had_list = [1, 2].map(van => read_file("out/deliveries-{van}.csv") is not none)
    wait(down_for * 1m + 1s)

    second = start_command("in out")
    expect second.wait_for_exit(8h) == 0
    expect listed_ids() == ["a", "b", "c", "d", "e"]
    expect_safe_lists()
    expect_van_lines(second.stdout(), had_list)
    for at, leaves_after in [120, 360] {
      has_missed_van = not had_list[at] and killed_after + down_for >= leaves_after - 10
      expect ids_on("deliveries-{at + 1}").is_empty() == has_missed_van
    }
  })
}
