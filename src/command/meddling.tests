// Rules 2 and 8: the lists are edited, or the whole folder is replaced, behind a command's back.
import io
import sim
import server/scenarios {
  main_host, read_file, read_file_bytes, remove_file, run_command, start_command, wait, write_file,
}
import /src/plans { Plan }
import ./machine { expect_refused, expect_told, ids_on, list_names, listed_ids, rehearsal, rows_on }
import ./rosters { with_housemates }

test "a list that's written back or removed during a run doesn't lose Ann" with scenarios {
  path = each("out/follow-ups.csv", "out/confirmed.csv")
  with_housemates(["5 #"], Plan { ..plans.held_vans, boxes: 0 }, () => {
    run = start_command(rehearsal)
    wait(3s)
    older = read_file(path) else panic("it was saved")
    expect_told("{rehearsal} --client a --food 0", "A: 3 days short")
    if each(true, false) { write_file(path, older) } else { remove_file(path) }
    expect_told("{rehearsal} --client a --food 0", "A: 3 days short")
    expect run.wait_for_exit(1m) == 0 and read_file(path) is not none
    expect rows_on("follow-ups") == ["a 3 visit"] and listed_ids() == ["a"]
  })
}

type ListIndex = Int where 0 <= it <= 3
type Damage = removed | written_back | copy_of(ListIndex) | added_to(Text) | replaced(List<u8>)

// What comes next, once the first van has its list and the lists have been meddled with.
type Sequel = news_to_run | end_of_run | news_between_runs | new_run

fn all_lists() -> List<List<u8>?> { list_names.map(name => read_file_bytes("out/{name}.csv")) }

// Returns the lists as they are when the sequel has exited with 0.
fn lists_after(damages: [(ListIndex, Damage)], sequel: Sequel) -> List<List<u8>?> {
  run = start_command(rehearsal)
  wait(3s)
  older = all_lists()
  expect_told("{rehearsal} --client b --food 1", "B: 2 days short")
  wait(10s)
  expect ids_on("deliveries-1") == ["a"]
  if sequel is :news_between_runs | :new_run { run.signal(:kill) }

  for (at, damage) in damages {
    path = "out/{list_names[at]}.csv"
    match damage {
      :removed => if read_file_bytes(path) is not none { remove_file(path) }
      :written_back => write_file(path, older[at] else [])
      :copy_of(other) => write_file(path, all_lists()[other] else [])
      :added_to(text) => write_file(path, concat([all_lists()[at] else [], text]))
      :replaced(contents) => write_file(path, contents)
    }
  }

  if sequel is :news_between_runs | :new_run and all_lists()[2] is not none {
    expect_refused(rehearsal, "deliveries-2.csv")
    remove_file("out/deliveries-2.csv")
  }

  match sequel {
    :news_to_run | :news_between_runs => expect_told("{rehearsal} --boxes 2", "2 boxes, 1 left")
    :end_of_run => expect run.wait_for_exit(1m) == 0
    :new_run => expect run_command(rehearsal).exit_code == 0
  }

  expect listed_ids() == ["a", "b", "c", "d"] and run.stdout().count("the 11:00 van") == 1
  found = all_lists()
  _ = run.wait_for_exit(1m)
  found
}

test "whatever is done to the lists, exit 0 leaves them as if nothing had been" (
  damages: List<(ListIndex, Damage)>,
  sequel: Sequel,
) with scenarios {
  set_time_limit(120s)
  plan = plans.held_vans.with_amounts(boxes: 2, rooms: [1, 1])
  with_housemates(["0 #", "5 #", "5 #", "2 #"], plan, () => {
    untouched = lists_after([], sequel)
    main_host().run_function(() => io.remove_tree("out"))
    expect lists_after(damages, sequel) == untouched
  })
}

// mv out old; cp -r old out
fn replace_folder() {
  main_host().run_function(() => {
    io.rename("out", "old")
    io.make_folders("out")
    for entry in io.walk("old", _ => true) {
      if entry.stat.kind is :folder { io.make_folders("out/{entry.name}") }
      if read_file_bytes("old/{entry.name}") is some(contents) {
        write_file("out/{entry.name}", contents)
      }
    }
  })
}

test "a run whose folder is replaced by a copy stops, and leaves news there for the next run"
    with scenarios {
  with_housemates(["no answer"], plans.held_vans, () => {
    run = start_command(rehearsal)
    wait(2500ms)
    replace_folder()
    expect_told("{rehearsal} --client a --food 0", "A: 3 days short")
    expect run.wait_for_exit(1m) == 1 and run.stderr().contains("out was moved or replaced")
    expect run_command(rehearsal).exit_code == 0 and ids_on("deliveries-1") == ["a"]
  })
}

type Operation = Int where 1 <= it <= 500

test "whenever a command's folder is replaced, it doesn't undo news that's accepted in the new one" (
  operation: Operation,
  is_news: Bool,
) with scenarios {
  set_time_limit(120s)
  with_housemates(["5 #"], plans.held_vans, () => {
    usual = "in out --rehearse 3600"
    expect_told("{usual} --boxes 1", "1 box, 1 left")
    (first, second) = sim.pause_at_file_operation(
      if is_news { operation.ceil_div(5) } else { operation },
      1m,
      () => run_command(if is_news { "{usual} --boxes 7" } else { usual }),
      _ => {
        replace_folder()
        expect_told("{usual} --client a --food 0", "A: 3 days short")
      },
    )

    expect first.exit_code == 0
      or (first.exit_code == 1 and first.stderr.contains("out was moved or replaced"))
    last = run_command(usual)
    expect last.exit_code == 0 and listed_ids() == ["a"]
    expect ids_on("confirmed").is_empty() == (second is not none)
    if is_news and first.exit_code == 0 {
      expect last.stdout.contains(" {7 - ids_on("deliveries-1").size} boxes left")
    }

    if operation == 500 { expect second is none }  // So no operation is out of reach.
  })
}
