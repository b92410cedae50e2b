// Rules 2 and 8: news that's given before or after a run, and what the next run makes of it.
import server/scenarios {
  CommandResult, main_host, read_file, remove_file, run_command, start_command, wait,
}
import /src/plans { Plan, Van }
import ./machine { expect_refused, expect_told, ids_on, rehearsal, rows_on, with_inputs }
import ./rosters { with_housemates }

test "the vans go by the boxes and the room that were told before the run" with scenarios {
  with_housemates(["0 #", "0 #", "1 #", "2 #"], scene: () => {
    expect_told("{rehearsal} --boxes 1", "1 box, 1 left")
    expect_told("{rehearsal} --boxes 3", "3 boxes, 3 left")
    expect_told("{rehearsal} --van 1 --room 1", "the 11:00 van has room for 1 box")
    expect ids_on("follow-ups").size == 4 and read_file("out/deliveries-1.csv") is none

    expect run_command(rehearsal).exit_code == 0
    expect ids_on("deliveries-1") == ["a"] and ids_on("deliveries-2") == ["b", "c"]
  })
}

test "after the last van, the total can't go below what's promised, and no box is added"
    with scenarios {
  with_housemates(["0 #", "0 #", "0 #"], scene: () => {
    expect run_command(rehearsal).exit_code == 0
    remove_file("out/deliveries-1.csv")
    expect_refused("{rehearsal} --boxes 1", "already")
    expect_refused("{rehearsal} --van {each(1, 2)} --room 5", "already")
    expect_told("{rehearsal} --boxes 2", "2 boxes, 0 left")
    expect_told("{rehearsal} --boxes 12", "12 boxes, 10 left")
    expect rows_on("follow-ups") == ["c 3 visit"] and ids_on("deliveries-1") == ["a", "b"]
  })
}

test "news that makes no sense is refused, and leaves no folder behind" with scenarios {
  with_housemates(["0 #"], scene: () => {
    for (options, reason) in [
      ("--client z --food 1", "no client z"),
      ("--client a --food 10", "--food"),
      ("--client a --food -1", "--food"),
      ("--client a --food some", "--food"),
      ("--client a", "one piece of news"),
      ("--food 1", "one piece of news"),
      ("--client a --food 1 --boxes 1", "one piece of news"),
      ("--van 0 --room 1", "no van 0"),
      ("--van 3 --room 1", "no van 3"),
      ("--van 1 --room -1", "--room"),
      ("--boxes many", "--boxes"),
      ("--van 1", "one piece of news"),
      ("--room 1", "one piece of news"),
      ("--boxes 1 --van 1 --room 1", "one piece of news"),
      ("--client a --food 0 --client a --food 5", "twice"),
      ("--boxes 1 --boxes 2", "twice"),
    ] {
      expect_refused("{rehearsal} {options}", reason)
    }
  })
}

test "a held van that has broken down leaves its box for the next" with scenarios {
  plan = Plan {
    ..plans.one_try,
    boxes: 3,
    hold_vans: true,
    vans: [Van { leaves: "09:22", room: 2 }, Van { leaves: "09:21", room: 2 }],
  }

  rows = "101,Ann,12 Elm St,202-555-0101,English,,,\n"
  with_inputs(rows, "202-555-0101,en,1,0 #\n", plan, () => {
    expect_told("in out --rehearse 30 --van 1 --room 0", "the 09:21 van has room for 0 boxes")
    expect run_command("in out --rehearse 30") == CommandResult {
      stdout: "Calls run from 09:00 to 09:02 on 2027-01-08.\n"
        + "09:00 line 1: 2025550101, 1 client: finished\n"
        + "09:01 the 09:21 van takes 0 boxes: see deliveries-1.csv\n"
        + "09:02 the 09:22 van takes 1 box: see deliveries-2.csv\n"
        + "1 client: 0 confirmed, 1 with a delivery, 0 to follow up. 2 boxes left.\n",
    }
  })
}

test "two households are told about by hand, before the run and after the last van" with scenarios {
  plan = Plan { ..plans.one_try, boxes: 1 }
  rows = `
    101,Ann,12 Elm St,202-555-0101,English,,,
    102,Rosa,12 Elm St,202-555-0101,Spanish,,,
    103,Bea,4 Mill Ln,202-555-0102,English,,,
    104,Tom,4 Mill Ln,202-555-0102,English,,,
    `
  phones = `
    202-555-0101,en,1,0 #
    202-555-0102,en,1,2 5 #
    `
  usual = "in out --rehearse 10"
  with_inputs(rows, phones, plan, () => {
    expect_told("{usual} --client 102 --food 1", "Rosa: 2 days short")
    expect_told("{usual} --boxes 2", "2 boxes, 2 left")
    expect run_command(usual) == CommandResult {
      stdout: "Calls run from 09:00 to 12:40 on 2027-01-08.\n"
        + "09:00 line 1: 2025550101, 1 client: finished\n"
        + "09:00 line 1: 2025550102, 2 clients: finished\n"
        + "09:00 the 13:00 van takes 2 boxes: see deliveries-1.csv\n"
        + "4 clients: 1 confirmed, 2 with a delivery, 1 to follow up. 0 boxes left.\n",
    }

    expect_told("{usual} --client 103 --food 7", "Bea: 1 day short")
    expect_told("{usual} --client 104 --food 0", "Tom: 3 days short")
    expect ids_on("deliveries-1") == ["101", "102"] and ids_on("confirmed").is_empty()
    expect rows_on("follow-ups") == ["104 3 visit", "103 1 visit"]
    expect_refused("{usual} --boxes 1", "already")
    expect_refused("{usual} --client 102 --food {each("0", "9", "unknown")}", "already")
  })
}

test "someone whose number can't be dialed is confirmed by hand" with scenarios {
  rows = `
    101,Ann,12 Elm St,(202) 555-0101,,,,
    102,Tom,12 Elm St,+1 202.555.0101,,,,
    103,Bea,4 Mill Ln,202-555-0102,,,,
    104,Cy,9 Oak Rd,202-555-0103 x4,,,,
    `
  phones = "202-555-0101,en,1,voicemail\n202-555-0102,en,1,busy\n202-555-0103,en,1,9 #\n"
  with_inputs(rows, phones, plans.one_try, () => {
    expect run_command("in out --rehearse 10") == CommandResult {
      stdout: "Calls run from 09:00 to 12:40 on 2027-01-08.\n"
        + "09:00 line 1: 2025550101, 2 clients: voicemail\n"
        + "09:00 line 1: 2025550102, 1 client: busy\n"
        + "09:00 the 13:00 van takes 0 boxes: see deliveries-1.csv\n"
        + "4 clients: 0 confirmed, 0 with a delivery, 4 to follow up. 4 boxes left.\n",
    }

    expect_told("in out --rehearse 10 --client 104 --food 3", "Cy: confirmed")
    expect rows_on("confirmed") == ["104 3 coordinator"]
    expect_refused("in out", "rehearsal")
  })
}

test "a typing mistake can be mended or withdrawn, and the list says who confirmed" with scenarios {
  with_housemates(["5 #", "voicemail"], scene: () => {
    expect run_command(rehearsal).exit_code == 0
    for (options, line, confirmed) in [
      ("--client a --food 0", "A: 3 days short", ""),
      ("--client a --food 4", "A: confirmed", "a 4 coordinator"),
      ("--client a --food 5", "A: confirmed", "a 5 household"),
      ("--client a --food unknown", "A: confirmed", "a 5 household"),
      ("--client b --food unknown", "B: unknown", "a 5 household"),
      ("--client b --food 3", "B: confirmed", "a 5 household, b 3 coordinator"),
      ("--client b --food unknown", "B: unknown", "a 5 household"),
    ] {
      expect_told("{rehearsal} {options}", line)
      expect rows_on("confirmed").join(", ") == confirmed
      expect (ids_on("confirmed") + ids_on("follow-ups")).sorted() == ["a", "b"]
    }
  })
}

test "whatever fails as clients change lists both ways, everyone stays on one" with scenarios {
  set_time_limit(120s)
  with_housemates(["5 #", "5 #", "5 #"], scene: () => {
    expect_told("{rehearsal} --client a --food 5", "A: confirmed")
    (first, second) = simulate(() => {
      first = run_command("{rehearsal} --client b --food 5")
      expect Set.of(ids_on("confirmed") + ids_on("follow-ups")).size == 3
      (first, run_command("{rehearsal} --client a --food 0"))
    })

    expect Set.of(ids_on("confirmed") + ids_on("follow-ups")).size == 3
    main_host().power_loss()
    expect_told("{rehearsal} --boxes 2", "2 boxes, 2 left")
    expect (ids_on("confirmed") + ids_on("follow-ups")).sorted() == ["a", "b", "c"]
    if first.exit_code == 0 { expect ids_on("confirmed").has("b") }
    if second.exit_code == 0 { expect rows_on("follow-ups").has("a 3 no box yet") }
  })
}

test "news doesn't move a stopped rehearsal's clock" with scenarios {
  with_housemates(["5 #"], scene: () => {
    for _ in 0..5 {
      expect_told("in out --rehearse 3600 --boxes 1", "1 box, 1 left")
    }

    expect run_command("in out --rehearse 1").stdout.contains("09:00 line")
  })
}

test "someone who is unknown again after the last van is called, with the lists kept up to date"
    with scenarios {
  with_housemates(["voicemail; 0 #", "voicemail"], scene: () => {
    for id in ["a", "b"] {
      expect run_command("in out --client {id} --food 5").exit_code == 0
    }

    expect not run_command("in out").stdout.contains("line")
    expect_told("in out --client a --food unknown", "A: unknown")
    expect_told("in out --client b --food unknown", "B: unknown")

    process = start_command("in out")
    wait(3h)
    expect rows_on("follow-ups") == ["a 3 visit", "b unknown not reached yet"]
    expect process.wait_for_exit(3h) == 0 and process.stdout().count("5550101") == 4
    expect rows_on("follow-ups") == ["a 3 visit", "b unknown visit"]
  })
}

test "if the calls close first, that person is then listed for a visit" with scenarios {
  with_housemates(["voicemail"], scene: () => {
    expect_told("in out --client a --food 5", "A: confirmed")
    expect run_command("in out").exit_code == 0
    wait(5h + 35m)
    expect_told("in out --client a --food unknown", "A: unknown")
    expect start_command("in out").wait_for_exit(6m) == 0
    expect rows_on("follow-ups") == ["a unknown visit"]
  })
}

test "two commands at once both have their news saved" with scenarios {
  with_housemates(["5 #", "5 #"], scene: () => {
    scenarios.check_concurrent("{rehearsal} --client a --food 1", "{rehearsal} --client b --food 5")
  })
}
