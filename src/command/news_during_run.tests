// Rule 8: news reaches a run that's going, and isn't lost if either command dies.
import server/scenarios { main_host, read_file, run_command, start_command, wait }
import /src/plans
import ./machine { expect_refused, expect_told_in_time, ids_on, rehearsal, rows_on }
import ./rosters { with_housemates }

test "a run takes news of each kind, prints it, and loads the vans by it" with scenarios {
  with_housemates(["0 #", "5 #", "voicemail"], plans.held_vans, () => {
    process = start_command("in out")
    wait(30m)
    expect_told_in_time("--client b --food 1", "B: 2 days short")
    expect_told_in_time("--client c --food 2", "C: 1 day short")
    expect_told_in_time("--boxes 3", "3 boxes, 3 left")
    expect_told_in_time("--van 1 --room 1", "the 11:00 van has room for 1 box")
    expect rows_on("follow-ups") == ["a 3 no box yet", "b 2 no box yet", "c 1 no box yet"]
    expect ids_on("confirmed").is_empty()

    wait(2h)
    for options in ["--client a --food 9", "--van 1 --room 2", "--boxes 0"] {
      expect_refused("in out {options}", "already")
    }

    expect_refused("in out", "another run is using out")
    expect_refused("{rehearsal} --boxes 9", "a rehearsal and a real day can't share a folder")
    expect process.wait_for_exit(4h) == 0
    expect process.stdout().lines()[4..] == [
      "09:30 told: B: 2 days short",
      "09:30 told: C: 1 day short",
      "09:30 told: 3 boxes, 3 left",
      "09:30 told: the 11:00 van has room for 1 box",
      "10:40 the 11:00 van takes 1 box: see deliveries-1.csv",
      "14:40 the 15:00 van takes 2 boxes: see deliveries-2.csv",
      "3 clients: 0 confirmed, 3 with a delivery, 0 to follow up. 0 boxes left.",
    ]
  })
}

test "lines that had nobody left to call go back to someone who is unknown again" with scenarios {
  with_housemates(["voicemail; 0 #"], plans.held_vans, () => {
    process = start_command("in out")
    wait(1m)
    expect_told_in_time("--client a --food 5", "A: confirmed")
    wait(3h)
    expect process.stdout().count("5550100") == 1
    expect_told_in_time("--client a --food unknown", "A: unknown")
    expect process.wait_for_exit(3h) == 0 and ids_on("deliveries-2") == ["a"]
  })
}

test "several people give news at once, whether a run is starting, going, ending or not there"
    with scenarios {
  with_housemates(["voicemail"; 4], plans.held_vans, () => {
    moment = each("no run", "starting", "going", "ending", "killed")
    run = if moment is "no run" | "starting" { none } else { some(start_command("in out")) }
    wait(1500ms)
    told = [
      ("--client a --food 0", "A: 3 days short"),
      ("--client b --food 2", "B: 1 day short"),
      ("--client c --food 9", "C: confirmed"),
      ("--boxes 1", "1 box, 1 left"),
    ]
    givers = told.map(((options, _)) => start_command("in out {options}"))
    late_run = if moment == "starting" { some(start_command("in out")) } else { none }
    wait(200ms)
    if run is some(process) and moment != "going" {
      process.signal(if moment == "killed" { :kill } else { :term })
    }

    for at, giver in givers {
      expect giver.wait_for_exit(4s) == 0 and giver.stdout() == "{told[at].1}\n"
    }

    expect rows_on("follow-ups") == ["a 3 no box yet", "b 1 visit", "d unknown not reached yet"]
    expect ids_on("confirmed") == ["c"]
    if late_run is some(process) { expect process.wait_for_exit(6h) == 0 }
  })
}

test "a letter whose sender has died never undoes later news" with scenarios {
  with_housemates(["voicemail"], plans.held_vans, () => {
    process = start_command("in out")
    wait(1m + 200ms)
    sender = start_command("in out --client a --food 9")
    wait(100ms)
    sender.signal(:kill)
    is_run_killed = each(true, false)
    if is_run_killed { process.signal(:kill) }
    expect_told_in_time("--client a --food 0", "A: 3 days short")

    last = if is_run_killed { start_command("in out") } else { process }
    expect last.wait_for_exit(6h) == 0 and ids_on("deliveries-1") == ["a"]
    expect last.stdout().contains("told: A: confirmed") == not is_run_killed
  })
}

test "whatever fails while news is given to a run, what was accepted decides the vans' lists"
    with scenarios {
  set_time_limit(120s)
  with_housemates(["5 #", "0 #", "2 #"], plans.held_vans, () => {
    usual = "in out --rehearse 60"
    (has_answer, has_boxes, has_room) = simulate(() => {
      process = start_command(usual)
      wait(2s)
      givers = ["--client a --food 1", "--boxes 3", "--van 1 --room 0"].map(
        options => start_command("{usual} {options}")
      )
      is_accepted = givers.map(giver => giver.wait_for_exit(1m) == 0)
      process.signal(:kill)
      (is_accepted[0], is_accepted[1], is_accepted[2])
    })

    main_host().power_loss()
    if read_file("out/follow-ups.csv") is not none {
      expect Set.of(ids_on("confirmed") + ids_on("follow-ups")).size == 3
    }

    if has_answer {
      expect ids_on("follow-ups").has("a") and not ids_on("confirmed").has("a")
    }

    ran = run_command(rehearsal)
    expect ran.exit_code == 0
    served = ids_on("deliveries-1") + ids_on("deliveries-2")
    if has_answer { expect served.has("a") }
    if has_room { expect ids_on("deliveries-1").is_empty() }
    if has_boxes {
      expect ran.stdout.contains(" {(3 - served.size).with_noun("box", "boxes")} left")
    }
  })
}
