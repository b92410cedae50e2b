// Rules 1, 3 and 7: what a call's answers count for, and that a shortage is never forgotten.
import server/scenarios { CommandResult, read_file, run_command, start_command, wait, write_file }
import /src/plans { Plan }
import ./machine {
  expect_refused, expect_told_in_time, ids_on, reasons, rehearsal, rows_on, stand_ins_header,
  with_inputs, with_list_blocked,
}
import ./rosters { ann, rosa, tom, with_housemates, with_seven_clients }

test "a backup answers for a client whose phone is dead, and for one whose language we lack"
    with scenarios {
  rows = `
    101,Ann,12 Elm St,202-555-0101,English,Jo,202-555-0199,French
    102,Bea,4 Mill Ln,202-555-0102,Tagalog,Jo,202-555-0199,French
    `
  phones = "202-555-0101,en,1,not in service\n202-555-0102,en,1,9 #\n202-555-0199,fr,1,4 1 #\n"
  with_inputs(rows, phones, plans.one_try, () => {
    expect run_command("in out --rehearse 10") == CommandResult {
      stdout: "Calls run from 09:00 to 12:40 on 2027-01-08.\n"
        + "09:00 line 1: 2025550101, 1 client: not in service\n"
        + "09:00 line 1: 2025550199, 2 clients: finished\n"
        + "09:00 the 13:00 van takes 1 box: see deliveries-1.csv\n"
        + "2 clients: 1 confirmed, 1 with a delivery, 0 to follow up. 3 boxes left.\n",
    }

    expect rows_on("confirmed") == ["101 4 backup"] and ids_on("deliveries-1") == ["102"]
  })
}

test "a backup who doesn't know confirms nobody, and a dead number is said to be dead"
    with scenarios {
  phones = "555-0101,en,5,not in service\n555-0102,en,5,* #\n"
  with_inputs("a,Al,Elm St,555-0101,,Jo,555-0102,\n", phones, scene: () => {
    expect run_command(rehearsal).exit_code == 0
    expect read_file("out/follow-ups.csv") is some(text)
      and text.contains("client: not in service; backup: didn't know, after 4 calls")
  })
}

test "a backup's silence about one client isn't taken for not knowing" with scenarios {
  rows = ["a", "b", "c"].map(id => "{id},Name,Elm St,,,Jo,555-0102,\n").join("")
  with_inputs(rows, "555-0102,en,5,_ _ * 0 #; * _ _ #; _ _ * #\n", scene: () => {
    expect run_command(rehearsal).exit_code == 0
    expect ids_on("deliveries-1") == ["c"]
      and reasons() == [
        "a|unknown|client: no number; backup: half-finished call, after 4 calls",
        "b|unknown|client: no number; backup: didn't know, after 4 calls",
      ]
  })
}

test "a housemate's greeting doesn't make a question understood" with scenarios {
  rows = "r,Rosa,Elm St,555-0101,es,,,\nt,Tom,Elm St,555-0101,en,,,\n"
  with_inputs(rows, "555-0101,en,5,5 5 #\n", scene: () => {
    expect run_command(rehearsal).exit_code == 0
    expect ids_on("follow-ups").has("r")
  })
}

test "a question that goes unanswered doesn't hide the next person, and is asked on each retry"
    with scenarios {
  with_inputs(each(rosa + tom, tom + rosa), "555-0101,en,5,0 #\n", scene: () => {
    ran = run_command(rehearsal)
    expect ids_on("deliveries-1") == ["tom"]
    expect ran.stdout.count("5550101, 2 clients: finished") == 1
    expect ran.stdout.count("5550101, 1 client: half-finished call") == 3
    expect reasons()
      == ["rosa|unknown|client: half-finished call, after 4 calls; backup: no number"]
  })
}

const luis_and_pilar = `
  luis,Luis,12 Elm St,555-0101,Spanish,,,
  pilar,Pilar,12 Elm St,555-0101,Spanish,,,
  `

// The lists after a household's only call. Everyone else is in `unanswered`.
data OneCall {
  rows: Text,
  stand_in: Text,
  ending: Text = "finished",
  confirmed: List<Text> = [],
  served: List<Text> = [],
  unanswered: List<Text> = [],
}

const one_call_cases: List<OneCall> = [
  OneCall { rows: rosa + tom, stand_in: "en,1,0 #", served: ["tom"], unanswered: ["rosa"] },
  OneCall { rows: tom + rosa, stand_in: "en,1,5 #", confirmed: ["tom"], unanswered: ["rosa"] },
  OneCall { rows: ann + tom, stand_in: "en,1,0 5 * _ _ 5 #", confirmed: ["tom"], served: ["ann"] },
  OneCall {
    rows: ann + tom,
    stand_in: "en,1,5 5 * _ _ 5 #",
    confirmed: ["tom"],
    unanswered: ["ann"],
  },
  OneCall {
    rows: "{rosa}{luis_and_pilar}\n{tom}",
    stand_in: "es en,1,_ _ _ _ 5 #",
    confirmed: ["tom"],
    unanswered: ["rosa", "luis", "pilar"],
  },
  OneCall {
    rows: rosa + tom,
    stand_in: "en,1,5",
    ending: "half-finished call",
    unanswered: ["rosa", "tom"],
  },
  OneCall {
    rows: ann + tom,
    stand_in: "en,1,_ _ _ _ #",
    ending: "half-finished call",
    unanswered: ["ann", "tom"],
  },
]

test "at a shared phone, each person is listed by what was said about them" with scenarios {
  expected = each(one_call_cases)
  (confirmed, served, left) =
    (expected.confirmed.size, expected.served.size, expected.unanswered.size)
  clients_count = confirmed + served + left
  with_inputs(
    expected.rows,
    "555-0101,{expected.stand_in}\n",
    Plan { ..plans.one_try, boxes: 5 },
    () => {
      expect run_command("in out --rehearse 10") == CommandResult {
        stdout: "Calls run from 09:00 to 12:40 on 2027-01-08.\n"
          + "09:00 line 1: 5550101, {clients_count} clients: {expected.ending}\n"
          + "09:00 the 13:00 van takes {served.with_noun("box", "boxes")}: see deliveries-1.csv\n"
          + "{clients_count} clients: {confirmed} confirmed, {served} with a delivery, "
          + "{left} to follow up. {5 - served} boxes left.\n",
      }

      expect ids_on("confirmed") == expected.confirmed and ids_on("deliveries-1") == expected.served
      expect reasons() == expected.unanswered.map(
        id => "{id}|unknown|client: half-finished call; backup: no number"
      )
    },
  )
}

const mei = "mei,Mei,12 Elm St,202-555-0101,Chinese,Dan,202-555-0101,English\n"

const li_and_wu =
  "li,Li,12 Elm St,202-555-0101,Chinese,,,\nwu,Wu,12 Elm St,202-555-0101,Chinese,,,\n"

test "Mei, or her backup at the same number, can answer in their own language" with scenarios {
  (rows, stand_in, asked, boxes, summary) = each(
    (mei, "en,1,0 #", "1 client", "1 box", "0 confirmed, 1 with a delivery, 0 to follow up. 3"),
    (mei, "zh,1,5 #", "1 client", "0 boxes", "1 confirmed, 0 with a delivery, 0 to follow up. 4"),
    (
      li_and_wu + mei,
      "en,1,0 #",
      "3 clients",
      "1 box",
      "0 confirmed, 1 with a delivery, 2 to follow up. 3",
    ),
  )
  with_inputs(rows, "202-555-0101,{stand_in}\n", plans.one_try, () => {
    expect run_command("in out --rehearse 10") == CommandResult {
      stdout: "Calls run from 09:00 to 12:40 on 2027-01-08.\n"
        + "09:00 line 1: 2025550101, {asked}: finished\n"
        + "09:00 the 13:00 van takes {boxes}: see deliveries-1.csv\n"
        + "{asked}: {summary} boxes left.\n",
    }

    expect ids_on(if boxes == "1 box" { "deliveries-1" } else { "confirmed" }) == ["mei"]
  })
}

test "an answer for Mei ends the skipping in both of her languages" with scenarios {
  bo = "bo,Bo,12 Elm St,202-555-0101,Chinese,,,\n"
  with_inputs(li_and_wu + mei + bo, "202-555-0101,zh en,1,_ _ _ _ 5 0 #\n", plans.one_try, () => {
    expect run_command("in out --rehearse 10") == CommandResult {
      stdout: "Calls run from 09:00 to 12:40 on 2027-01-08.\n"
        + "09:00 line 1: 2025550101, 4 clients: finished\n"
        + "09:00 the 13:00 van takes 1 box: see deliveries-1.csv\n"
        + "4 clients: 1 confirmed, 1 with a delivery, 2 to follow up. 3 boxes left.\n",
    }

    expect ids_on("confirmed") == ["mei"] and ids_on("deliveries-1") == ["bo"]
  })
}

test "a number corrects Ann's shortage, but not knowing leaves Tom's" with scenarios {
  rows = "101,Ann,12 Elm St,202-555-0101,,,,\n102,Tom,12 Elm St,202-555-0101,,,,\n"
  with_inputs(rows, "202-555-0101,en,1,0 0 * 5 * #\n", plans.one_try, () => {
    expect run_command("in out --rehearse 10") == CommandResult {
      stdout: "Calls run from 09:00 to 12:40 on 2027-01-08.\n"
        + "09:00 line 1: 2025550101, 2 clients: finished\n"
        + "09:00 the 13:00 van takes 1 box: see deliveries-1.csv\n"
        + "2 clients: 1 confirmed, 1 with a delivery, 0 to follow up. 3 boxes left.\n",
    }

    expect ids_on("confirmed") == ["101"] and ids_on("deliveries-1") == ["102"]
    expect_refused("in out --rehearse 10 --van 1 --room 9", "already")
  })
}

test "a backup can't confirm a client who said they had no food, and then started again"
    with scenarios {
  keys = each("0 * *", "0 * 5", "0 * * #")
  phones = "555-0101,en,5,{keys}\n555-0102,en,5,7 #\n"
  with_inputs("a,Al,Elm St,555-0101,,Jo,555-0102,\n", phones, scene: () => {
    ran = run_command(rehearsal)
    expect ids_on("confirmed").is_empty() and ids_on("deliveries-1") == ["a"]
    expect ran.stdout.count("5550101") == 1 and not ran.stdout.contains("5550102")
  })
}

test "a signal in the middle of a call keeps a shortage, and confirms nobody" with scenarios {
  with_seven_clients(scene: () => {
    process = start_command("in out")
    wait(5m)  // Ana and Bob have both answered, but haven't yet pressed the pound key.
    process.signal(each(:int, :term, :hup))
    expect process.wait_for_exit(10s) is some(129 | 130 | 143)
    expect process.stdout().contains("Run the same command to go on.")
    expect ids_on("follow-ups").first() == "ana" and ids_on("follow-ups").has("bob")
    expect read_file("out/deliveries-1.csv") is none
  })
}

// Runs the day again, now that 555-0101 doesn't answer, and the other phones say all is well.
fn go_on_without_first_phone() {
  write_file("in/stand-ins.csv", stand_ins_header + "555-0102,en,5,7 7 #\n555-0103,en,5,7 #\n")
  expect start_command("in out").wait_for_exit(8h) == 0
}

test "a shortage isn't forgotten if the run dies before its call ends" with scenarios {
  rows = "a,Al,Elm St,555-0101,,Jo,555-0102,\nb,Bo,Oak St,555-0103,,,,\n"
  with_inputs(rows, "555-0101,en,40,0 _ #\n555-0103,en,40,7 #\n", scene: () => {
    first = start_command("in out")
    wait(70s)  // Al has pressed 0, and both calls are still going.
    if each(true, false) {
      first.signal(:kill)
      wait(1s)
    } else {
      with_list_blocked("confirmed", () => { expect first.wait_for_exit(1m) == 1 })
    }

    go_on_without_first_phone()
    expect ids_on("confirmed") == ["b"] and ids_on("deliveries-1") == ["a"]
  })
}

type Food = Int where 0 <= it <= 4
type KeyCount = Int where 0 <= it <= 6
type BetweenKeys = Int where 2 <= it <= 38

test "whenever a call is killed, whoever has said that they're short still gets a box" (
  said: [Food; 2],
  corrected: [Food; 2],
  pressed: KeyCount,
  seconds_later: BetweenKeys,
) with scenarios {
  set_time_limit(120s)
  rows = "a,Al,Elm St,555-0101,,Jo,555-0102,\nb,Bo,Elm St,555-0101,,Jo,555-0102,\n"
  keys = "{said[0]} {said[1]} * {corrected[0]} {corrected[1]} #"
  with_inputs(rows, "555-0101,en,40,{keys}\n", scene: () => {
    first = start_command("in out")
    wait(10s + pressed * 40s + seconds_later * 1s)  // It takes 10 s to connect.
    first.signal(:kill)
    wait(1s)

    go_on_without_first_phone()
    for at, id in ["a", "b"] {
      is_short = (pressed > 3 + at and corrected[at] < 3) or (at < pressed < 6 and said[at] < 3)
      expect ids_on("deliveries-1").has(id) == is_short
      expect ids_on("confirmed").has(id) == not is_short
    }
  })
}

test "a shortage in a call that's under way outweighs a hand answer, even if the run is killed"
    with scenarios {
  with_housemates(["0 _ #"], plans.held_vans, () => {
    process = start_command("in out")
    if each(true, false) {
      wait(1s)
      expect_told_in_time("--client a --food 7", "A: confirmed")
      wait(20s)  // The 0 is pressed after 15 s, and the call goes on for a minute.
    } else {
      wait(20s)
      expect_told_in_time("--client a --food 7", "A: 3 days short")
    }

    expect rows_on("follow-ups") == ["a 3 no box yet"] and ids_on("confirmed").is_empty()
    expect not process.stdout().contains("line")
    process.signal(:kill)
    expect_told_in_time("--client a --food unknown", "A: 3 days short")
  })
}
