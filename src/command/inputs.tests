// What the input files have to give, and what their settings do.
import server/scenarios { CommandResult, run_command, write_file }
import /src/plans { Plan, Van, one_try }
import /src/sample_day
import ./machine { expect_refused, ids_on, rows_on, with_inputs }

const slow_rehearsal = "in out --rehearse 10"
const ann = "101,Ann,12 Elm St,202-555-0101,,,,\n"

fn expect_printed(lines: [Str]) {
  expect run_command(slow_rehearsal) == CommandResult { stdout: "{lines.join("\n")}\n" }
}

fn without_column(row: Str, at: Size) -> Text {
  var cells = row.trim().split_text(",")
  _ = cells.remove(at)
  "{cells.join(",")}\n"
}

test "a roster that lacks any column is refused, even one that may be blank" with scenarios {
  columns = sample_day.header.trim().split_text(",")
  at = each(0..columns.size)
  with_inputs(ann, "", one_try, () => {
    write_file("in/clients.csv", without_column(sample_day.header, at) + without_column(ann, at))
    expect_refused(slow_rehearsal, columns[at])
  })
}

test "a client only needs an id, which may be any text, a name and an address" with scenarios {
  with_inputs("A-7,Ann,12 Elm St,,,,,\n", "", one_try, () => {
    expect_printed([
      "Calls run from 09:00 to 12:40 on 2027-01-08.",
      "09:00 the 13:00 van takes 0 boxes: see deliveries-1.csv",
      "1 client: 0 confirmed, 0 with a delivery, 1 to follow up. 4 boxes left.",
    ])
    expect rows_on("follow-ups") == ["A-7 unknown visit"]
  })
}

test "a storm that doesn't say how many boxes there are is refused" with scenarios {
  with_inputs(ann, "", one_try, () => {
    write_file("in/storm.json", one_try.json().replace(`"boxes":4,`, ""))
    expect_refused(slow_rehearsal, "boxes")
  })
}

test "a phone that isn't listed rings for ring_seconds, and doesn't answer" with scenarios {
  with_inputs(ann, "", Plan { ..one_try, ring_seconds: 5 }, () => {
    expect_printed([
      "Calls run from 09:00 to 12:40 on 2027-01-08.",
      "09:00 line 1: 2025550101, 1 client: no answer",
      "09:00 the 13:00 van takes 0 boxes: see deliveries-1.csv",
      "1 client: 0 confirmed, 0 with a delivery, 1 to follow up. 4 boxes left.",
    ])
  })
}

test "closure_days says who is short, and loading_minutes when calls close" with scenarios {
  plan = Plan { ..one_try, closure_days: 9, loading_minutes: 45 }
  with_inputs("101,Rosa,12 Elm St,202-555-0101,es,,,\n", "202-555-0101,es,1,5 #\n", plan, () => {
    expect_printed([
      "Calls run from 09:00 to 12:15 on 2027-01-08.",
      "09:00 line 1: 2025550101, 1 client: finished",
      "09:00 the 13:00 van takes 1 box: see deliveries-1.csv",
      "1 client: 0 confirmed, 1 with a delivery, 0 to follow up. 3 boxes left.",
    ])
    expect rows_on("deliveries-1") == ["101 4 1"]
  })
}

test "the vans' lists are numbered in leaving order" with scenarios {
  plan = Plan {
    ..one_try,
    vans: [
      Van { name: "Late", leaves: "13:00", room: 5 },
      Van { name: "Early", leaves: "11:00", room: 5 },
    ],
  }

  with_inputs(ann, "202-555-0101,en,1,0 #\n", plan, () => {
    expect_printed([
      "Calls run from 09:00 to 12:40 on 2027-01-08.",
      "09:00 line 1: 2025550101, 1 client: finished",
      "09:00 the 11:00 van takes 1 box: see deliveries-1.csv",
      "09:00 the 13:00 van takes 0 boxes: see deliveries-2.csv",
      "1 client: 0 confirmed, 1 with a delivery, 0 to follow up. 3 boxes left.",
    ])
    expect ids_on("deliveries-1") == ["101"]
  })
}
