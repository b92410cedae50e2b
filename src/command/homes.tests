// Rules 5 and 9: who shares a home, and when housemates go on the same van.
import server/scenarios { CommandResult, read_file, run_command, start_command, wait }
import /src/plans { Plan, Van }
import ./machine { expect_refused, expect_told, expect_told_in_time, ids_on, rows_on, with_inputs }
import ./rosters { with_housemates }

test "an address makes a home, however it's spaced, and a shared phone doesn't" with scenarios {
  rows = `
    101,Ann,12 Elm St,202-555-0101,English,,,
    102,Bea,4 Mill Ln,202-555-0101,English,,,
    103,Tom,12  elm ST,202-555-0102,English,,,
    `
  plan = Plan { ..plans.one_try, boxes: 2 }
  with_inputs(rows, "202-555-0101,en,1,1 1 #\n202-555-0102,en,1,1 #\n", plan, () => {
    expect run_command("in out --rehearse 10") == CommandResult {
      stdout: "Calls run from 09:00 to 12:40 on 2027-01-08.\n"
        + "09:00 line 1: 2025550101, 2 clients: finished\n"
        + "09:00 line 1: 2025550102, 1 client: finished\n"
        + "09:00 the 13:00 van takes 2 boxes: see deliveries-1.csv\n"
        + "3 clients: 0 confirmed, 2 with a delivery, 1 to follow up. 0 boxes left.\n",
    }

    expect ids_on("deliveries-1") == ["101", "103"]
    expect_refused("in out --rehearse 10 --client 103 --food unknown", "already")
    expect_told("in out --rehearse 10 --client 102 --food unknown", "Bea: 2 days short")
  })
}

test "an early van doesn't hold a housemate's box for someone who is being called" with scenarios {
  plan = Plan {
    ..plans.one_try,
    boxes: 2,
    ring_seconds: 80,
    hold_vans: true,
    vans: [Van { leaves: "09:21", room: 5 }, Van { leaves: "09:22", room: 5 }],
  }

  rows = `
    101,Ann,12 Elm St,202-555-0101,English,,,
    102,Tom,12 Elm St,202-555-0101,English,,,
    103,Bea,4 Mill Ln,202-555-0102,English,,,
    `
  with_inputs(rows, "202-555-0101,en,1,0 2 #\n202-555-0102,en,1,no answer\n", plan, () => {
    expect run_command("in out --rehearse 30") == CommandResult {
      stdout: "Calls run from 09:00 to 09:02 on 2027-01-08.\n"
        + "09:00 line 1: 2025550101, 2 clients: finished\n"
        + "09:01 the 09:21 van takes 2 boxes: see deliveries-1.csv\n"
        + "09:01 line 1: 2025550102, 1 client: no answer\n"
        + "09:02 the 09:22 van takes 0 boxes: see deliveries-2.csv\n"
        + "3 clients: 0 confirmed, 2 with a delivery, 1 to follow up. 0 boxes left.\n",
    }

    expect rows_on("deliveries-1") == ["101 3 1", "102 1 1"]
  })
}

test "a housemate who has food gets no box, and a street that's spelled out is another home"
    with scenarios {
  rows = `
    101,Ann,12 Elm St,202-555-0101,English,,,
    102,Rosa,12 Elm St,202-555-0101,English,,,
    103,Bea,4 Mill Ln,202-555-0101,English,,,
    104,Tom,12 Elm Street,202-555-0101,English,,,
    `
  with_inputs(rows, "202-555-0101,en,1,0 5 2 2 #\n", Plan { ..plans.one_try, boxes: 2 }, () => {
    expect run_command("in out --rehearse 10") == CommandResult {
      stdout: "Calls run from 09:00 to 12:40 on 2027-01-08.\n"
        + "09:00 line 1: 2025550101, 4 clients: finished\n"
        + "09:00 the 13:00 van takes 2 boxes: see deliveries-1.csv\n"
        + "4 clients: 1 confirmed, 2 with a delivery, 1 to follow up. 0 boxes left.\n",
    }

    expect ids_on("deliveries-1") == ["101", "103"]
    expect_refused("in out --rehearse 10 --client 103 --food unknown", "already")
  })
}

test "a home that doesn't fit sends its neediest, who are listed in the roster's order"
    with scenarios {
  plan = plans.one_try.with_amounts(boxes: 5, rooms: [2])
  rows = `
    101,Bea,4 Mill Ln,202-555-0101,English,,,
    102,Rosa,12 Elm St,202-555-0101,English,,,
    103,Tom,12 Elm St,202-555-0101,English,,,
    104,Ann,12 Elm St,202-555-0101,English,,,
    `
  with_inputs(rows, "202-555-0101,en,1,1 2 1 0 #\n", plan, () => {
    expect run_command("in out --rehearse 10") == CommandResult {
      stdout: "Calls run from 09:00 to 12:40 on 2027-01-08.\n"
        + "09:00 line 1: 2025550101, 4 clients: finished\n"
        + "09:00 the 13:00 van takes 2 boxes: see deliveries-1.csv\n"
        + "4 clients: 0 confirmed, 2 with a delivery, 2 to follow up. 3 boxes left.\n",
    }

    expect ids_on("deliveries-1") == ["103", "104"]
    expect_refused("in out --rehearse 10 --client 103 --food unknown", "already")
  })
}

test "a housemate's hand answer only gets them on a van whose list isn't saved yet" with scenarios {
  plan = plans.two_vans.with_amounts(boxes: 4, rooms: [9, 9])
  calls: [Str] = ["0 #", "voicemail", "5 #", "voicemail; 1 #", "voicemail", "voicemail"]
  with_housemates(calls, plan, () => {
    first = start_command("in out")
    wait(30m)
    expect_told_in_time("--client b --food 2", "B: 1 day short")
    wait(75m)
    expect ids_on("deliveries-1") == ["a", "b"]
    saved = read_file("out/deliveries-1.csv")

    is_killed = each(true, false)
    if is_killed { first.signal(:kill) }
    expect_told_in_time("--client c --food 0", "C: 3 days short")
    last = if is_killed { start_command("in out") } else { first }
    expect last.wait_for_exit(6h) == 0
    expect read_file("out/deliveries-1.csv") == saved
    expect ids_on("deliveries-2") == ["c", "d"] and ids_on("follow-ups") == ["e", "f"]
  })
}
