// These tests change the output folder behind the real main's back, on a simulated machine.
import io
import sim
import server/scenarios {
  main_host, read_file, read_file_bytes, remove_file, run_command, start_command, wait, write_file,
}
import ./plans { Plan }
import ./command/machine {
  expect_refused, expect_told, ids_on, list_names, listed_ids, rehearsal, rows_on, whole_disk,
  with_inputs, with_list_blocked,
}
import ./command/rosters { with_housemates }

fn with_one_box(scene: fn()) {
  rows = "101,Ann,12 Elm St,,,,,\n102,Bea,4 Mill Ln,,,,,\n"
  with_inputs(rows, "", Plan { ..plans.one_try, boxes: 1 }, scene)
}

fn saved_progress() -> List<u8> {
  read_file_bytes("out/progress.bin") else panic("it was saved")
}

test "an older progress.bin doesn't give Bea's box to Ann" with scenarios {
  with_one_box(() => {
    expect_told("{rehearsal} --client 101 --food 2", "Ann: 1 day short")
    older = saved_progress()
    expect_told("{rehearsal} --client 102 --food 0", "Bea: 3 days short")
    expect run_command(rehearsal).exit_code == 0

    write_file("out/progress.bin", older)
    expect_refused(rehearsal, "deliveries-1.csv")
    expect ids_on("deliveries-1") == ["102"]
  })
}

test "a van's list that the progress doesn't know of stops a run and news" with scenarios {
  with_one_box(() => {
    expect_told("in out --rehearse 10 --client 101 --food 2", "Ann: 1 day short")
    write_file(
      "out/deliveries-1.csv",
      "id,name,address,phone,language,days_short,boxes,van,leaves\n102,Bea,4 Mill Ln,,,3,1,Van,13:00\n",
    )
    expect_refused("in out --rehearse 10", "deliveries-1.csv")
    expect_refused("in out --rehearse 10 --client 101 --food 0", "deliveries-1.csv")
  })
}

type Who = a | b | c
type Food = Int where 0 <= it <= 3
type ListCount = Int where 0 <= it <= 2

// A hand answer, and then a run that stops once this many vans have their lists.
data Round { who: Who, food: Food, lists_saved: ListCount }

fn Round.play(self) {
  told = run_command("{rehearsal} --client {@who.name} --food {@food}")
  expect told.exit_code == 0 or told.stderr.contains("already has a box")

  next = "deliveries-{@lists_saved + 1}"
  if read_file("out/{next}.csv") is not none { return }
  with_list_blocked(next, () => {
    expect run_command(rehearsal).exit_code == if @lists_saved == 2 { 0 } else { 1 }
  })
}

fn van_lists() -> List<Text> {
  [1, 2].filter_map(van => read_file("out/deliveries-{van}.csv"))
}

test "whichever progress.bin is put back, a van's list is either kept or named in a refusal" (
  before_copy: Round,
  after_copy: [Round; 2],
  is_news: Bool,
) with scenarios {
  set_time_limit(120s)
  with_housemates(["2 #"; 3], plans.two_vans.with_amounts(boxes: 2, rooms: [1, 1]), () => {
    before_copy.play()
    (older, known) = (saved_progress(), van_lists())
    for round in after_copy { round.play() }
    given = van_lists()

    write_file("out/progress.bin", older)
    before = whole_disk()
    ran = run_command(if is_news { "{rehearsal} --boxes 3" } else { rehearsal })
    expect van_lists().first_items(given.size) == given

    // The copy knows of the lists that were there, and may know who was about to go on the others.
    if ran.exit_code != 0 {
      expect ran.exit_code == 2 and whole_disk() == before
      expect [1, 2][known.size..given.size].any(van => ran.stderr.contains("deliveries-{van}.csv"))
    } else {
      expect listed_ids() == ["a", "b", "c"]
    }
  })
}

test "with no progress.bin at all, a van's list is named too" with scenarios {
  with_one_box(() => {
    expect run_command(rehearsal).exit_code == 0
    remove_file("out/progress.bin")
    expect_refused(each(rehearsal, "{rehearsal} --boxes 2"), "deliveries-1.csv")
  })
}

test "a list that's written back or removed during a run doesn't lose Ann" with scenarios {
  path = each("out/follow-ups.csv", "out/confirmed.csv")
  with_housemates(["5 #"], Plan { ..plans.held_vans, boxes: 0 }, () => {
    run = start_command(rehearsal)
    wait(3s)
    older = read_file(path) else panic("it was saved")
    expect_told("{rehearsal} --client a --food 0", "A: 3 days short")
    if each(true, false) { write_file(path, older) } else { remove_file(path) }
    expect_told("{rehearsal} --client a --food 0", "A: 3 days short")
    expect run.wait_for_exit(1m) == 0 and read_file(path) is not none
    expect rows_on("follow-ups") == ["a 3 visit"] and listed_ids() == ["a"]
  })
}

type ListIndex = Int where 0 <= it <= 3
type Damage = removed | written_back | copy_of(ListIndex) | added_to(Text) | replaced(List<u8>)

// What comes next, once the first van has its list and the lists have been meddled with.
type Sequel = news_to_run | end_of_run | news_between_runs | new_run

fn all_lists() -> List<List<u8>?> { list_names.map(name => read_file_bytes("out/{name}.csv")) }

// Returns the lists as they are when the sequel has exited with 0.
fn lists_after(damages: [(ListIndex, Damage)], sequel: Sequel) -> List<List<u8>?> {
  run = start_command(rehearsal)
  wait(3s)
  older = all_lists()
  expect_told("{rehearsal} --client b --food 1", "B: 2 days short")
  wait(10s)
  expect ids_on("deliveries-1") == ["a"]
  if sequel is :news_between_runs | :new_run { run.signal(:kill) }

  for (at, damage) in damages {
    path = "out/{list_names[at]}.csv"
    match damage {
      :removed => if read_file_bytes(path) is not none { remove_file(path) }
      :written_back => write_file(path, older[at] else [])
      :copy_of(other) => write_file(path, all_lists()[other] else [])
      :added_to(text) => write_file(path, concat([all_lists()[at] else [], text]))
      :replaced(contents) => write_file(path, contents)
    }
  }

  if sequel is :news_between_runs | :new_run and all_lists()[2] is not none {
    expect_refused(rehearsal, "deliveries-2.csv")
    remove_file("out/deliveries-2.csv")
  }

  match sequel {
    :news_to_run | :news_between_runs => expect_told("{rehearsal} --boxes 2", "2 boxes, 1 left")
    :end_of_run => expect run.wait_for_exit(1m) == 0
    :new_run => expect run_command(rehearsal).exit_code == 0
  }

  expect listed_ids() == ["a", "b", "c", "d"] and run.stdout().count("the 11:00 van") == 1
  found = all_lists()
  _ = run.wait_for_exit(1m)
  found
}

test "whatever is done to the lists, exit 0 leaves them as if nothing had been" (
  damages: List<(ListIndex, Damage)>,
  sequel: Sequel,
) with scenarios {
  set_time_limit(120s)
  plan = plans.held_vans.with_amounts(boxes: 2, rooms: [1, 1])
  with_housemates(["0 #", "5 #", "5 #", "2 #"], plan, () => {
    untouched = lists_after([], sequel)
    main_host().run_function(() => io.remove_tree("out"))
    expect lists_after(damages, sequel) == untouched
  })
}

// mv out old; cp -r old out
fn replace_folder() {
  main_host().run_function(() => {
    io.rename("out", "old")
    io.make_folders("out")
    for entry in io.walk("old", _ => true) {
      if entry.stat.kind is :folder { io.make_folders("out/{entry.name}") }
      if read_file_bytes("old/{entry.name}") is some(contents) {
        write_file("out/{entry.name}", contents)
      }
    }
  })
}

test "a run whose folder is replaced by a copy stops, and leaves news there for the next run"
    with scenarios {
  with_housemates(["no answer"], plans.held_vans, () => {
    run = start_command(rehearsal)
    wait(2500ms)
    replace_folder()
    expect_told("{rehearsal} --client a --food 0", "A: 3 days short")
    expect run.wait_for_exit(1m) == 1 and run.stderr().contains("out was moved or replaced")
    expect run_command(rehearsal).exit_code == 0 and ids_on("deliveries-1") == ["a"]
  })
}

type Operation = Int where 1 <= it <= 500

test "whenever a command's folder is replaced, it doesn't undo news that's accepted in the new one" (
  operation: Operation,
  is_news: Bool,
) with scenarios {
  set_time_limit(120s)
  with_housemates(["5 #"], plans.held_vans, () => {
    usual = "in out --rehearse 3600"
    expect_told("{usual} --boxes 1", "1 box, 1 left")
    (first, second) = sim.pause_at_file_operation(
      if is_news { operation.ceil_div(5) } else { operation },
      1m,
      () => run_command(if is_news { "{usual} --boxes 7" } else { usual }),
      _ => {
        replace_folder()
        expect_told("{usual} --client a --food 0", "A: 3 days short")
      },
    )

    expect first.exit_code == 0
      or (first.exit_code == 1 and first.stderr.contains("out was moved or replaced"))
    last = run_command(usual)
    expect last.exit_code == 0 and listed_ids() == ["a"]
    expect ids_on("confirmed").is_empty() == (second is not none)
    if is_news and first.exit_code == 0 {
      expect last.stdout.contains(" {7 - ids_on("deliveries-1").size} boxes left")
    }

    if operation == 500 { expect second is none }  // So no operation is out of reach.
  })
}
