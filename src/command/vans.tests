// Rules 4 and 6: when the vans are loaded, and what becomes of one that's too late.
import time
import server/scenarios { CommandResult, main_host, read_file, run_command, start_command, wait }
import /src/plans { Plan, Van }
import ./machine { expect_told, ids_on, reasons, rehearsal, rows_on, with_inputs }
import ./rosters { ann, expect_lists_of_seven, with_seven_clients }

test "on the day, the lists are ready while the vans are still there" with scenarios {
  with_seven_clients(scene: () => {
    process = start_command("in out")
    wait(20m)
    expect ids_on("confirmed") == ["bob", "cy"]
    expect ids_on("follow-ups") == ["ana", "flo", "di", "ed", "gus"]
    expect read_file("out/deliveries-1.csv") is none

    wait(81m)
    expect process.stdout().contains("10:40 the 11:00 van takes 1 box: see deliveries-1.csv")
    expect ids_on("deliveries-1") == ["ana"]
    expect process.wait_for_exit(4h) == 0
    expect_lists_of_seven()
  })
}

test "a run waits for the vans that are held" with scenarios {
  with_inputs(ann, "555-0101,en,5,0 #\n", plans.held_vans, () => {
    expect run_command(rehearsal) == CommandResult {
      stdout: "Calls run from 09:00 to 14:40 on 2027-03-01.\n"
        + "09:00 line 1: 5550101, 1 client: finished\n"
        + "10:40 the 11:00 van takes 1 box: see deliveries-1.csv\n"
        + "14:40 the 15:00 van takes 0 boxes: see deliveries-2.csv\n"
        + "1 client: 0 confirmed, 1 with a delivery, 0 to follow up. 1 box left.\n",
    }
  })
}

test "a call that's still going when the last van is loaded is cut off, and confirms nobody"
    with scenarios {
  plan = Plan { ..plans.two_vans, answer_seconds: 9000 }
  with_inputs(
    "a,Al,Elm St,555-0101,,,,\nb,Bo,Elm St,555-0101,,,,\n",
    "555-0101,en,8000,9 0 #",
    plan,
    () => {
      ran = run_command(rehearsal)
      expect ran.stdout.contains("14:40 line 1: 5550101, 2 clients: we had to end the call")
      expect ids_on("deliveries-2") == ["b"] and ids_on("follow-ups") == ["a"]
    },
  )
}

test "after the vans have left, nobody is phoned and everyone needs a visit" with scenarios {
  with_seven_clients(plan: Plan { ..plans.two_vans, date: "2027-02-28" }, scene: () => {
    ran = run_command("in out")
    expect ran.stdout.starts_with("Calls already closed at 14:40 on 2027-02-28.")
    expect not ran.stdout.contains("line") and ids_on("follow-ups").size == 7
  })
}

// Ann says that she has no food, and the run is stopped while Bo is still being tried. It's started
// again at this time of day.
fn with_restart_at(time_of_day: Duration, check: fn()) {
  with_inputs(ann + "bo,Bo,Oak St,555-0102,,,,\n", "555-0101,en,5,0 #\n", scene: () => {
    first = start_command("in out")
    wait(10m)
    first.signal(:term)
    expect first.wait_for_exit(10s) == 143

    midnight = time.parse("2027-03-01T00:00:00Z") else panic("it's a time")
    wait(midnight + time_of_day - Clock.now())
    expect start_command("in out").wait_for_exit(8h) == 0
    check()
  })
}

test "a van with just half of its loading time left takes a box" with scenarios {
  with_restart_at(10h + 50m, () => {
    expect ids_on("deliveries-1") == ["ann"] and ids_on("deliveries-2").is_empty()
  })
}

test "a van with less than that leaves the box for a later van" with scenarios {
  with_restart_at(each(10h + 50m + 1s, 10h + 59m + 56s), () => {
    expect ids_on("deliveries-1").is_empty() and ids_on("deliveries-2") == ["ann"]
  })
}

test "if the last van can't be loaded in time either, it's a visit" with scenarios {
  with_restart_at(14h + 51m, () => {
    expect ids_on("deliveries-1").is_empty() and ids_on("deliveries-2").is_empty()
    expect rows_on("follow-ups").first() == "ann 3 visit"
    expect reasons().first() == "ann|3|short of food, and no van could take a box"
  })
}

// Its van leaves at 13:00, so it's too late to load after 12:50.
const one_try_today = Plan { ..plans.one_try, date: "2027-03-01", boxes: 2 }

fn expect_ann_has_no_van() {
  expect rows_on("follow-ups") == ["ann 3 visit"] and read_file("out/deliveries-1.csv") is none
  expect reasons() == ["ann|3|short of food, and no van could take a box"]
}

test "news doesn't have Ann wait for a van that left without a list" with scenarios {
  with_inputs(ann, "", one_try_today, () => {
    wait(4h + 2m)
    expect_told("in out --client ann --food 0", "Ann: 3 days short")
    expect_ann_has_no_van()
  })
}

test "nor does a rehearsal, whose emptied list is then put right" with scenarios {
  plan = Plan {
    ..plans.one_try,
    vans: [Van { leaves: "09:05", room: 5 }, Van { leaves: "13:00", room: 0 }],
  }

  with_inputs(ann, "", plan, () => {
    for _ in 0..2 {
      expect_told("in out --rehearse 10 --client ann --food 0", "Ann: 3 days short")
      expect_ann_has_no_van()
      scenarios.write_file(
        "out/follow-ups.csv",
        "id,name,address,phone,language,days_short,needs,reason,backup_name,backup_phone\n",
      )
    }
  })
}

test "a van that becomes too late during a slow save isn't waited for" with scenarios {
  with_inputs(ann, "", one_try_today, () => {
    expect_told("in out --boxes 2", "2 boxes, 2 left")
    wait(3h + 49m + 55s)
    main_host().set_disk_fault(:slow(10s))
    expect_told("in out --client ann --food 0", "Ann: 3 days short")
    expect_ann_has_no_van()
  })
}
