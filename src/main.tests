// Whole days through the real main, and what stops a run. The tests in command/ take the rules one
// subject at a time.
import server/scenarios { CommandResult, run_command, start_command, write_file }
import ./plans { Plan, Van }
import ./command/machine { expect_refused, ids_on, rehearsal, with_inputs, with_list_blocked }
import ./command/rosters { expect_lists_of_seven, seven_clients, with_seven_clients }

test "a rehearsal plays the whole day" with scenarios {
  with_seven_clients(scene: () => {
    ran = run_command(rehearsal)
    expect ran.exit_code == 0 and ran.stderr == ""
    expect ran.stdout.lines().first() == "Calls run from 09:00 to 14:40 on 2027-03-01."
    expect ran.stdout.lines().last()
      == "7 clients: 2 confirmed, 2 with a delivery, 3 to follow up. 0 boxes left."
    expect ran.stdout.count("5550101") == 1
    expect_lists_of_seven()
  })
}

test "of two speeds for a rehearsal, the last counts" with scenarios {
  with_seven_clients(scene: () => {
    expect start_command("in out --rehearse 1 --rehearse 600").wait_for_exit(1m) == 0
  })
}

const demo = embed "../demo/"

test "the demo's day goes as planned" with scenarios {
  scenarios.run(main, autostart: false, files: demo, () => {
    ran = run_command(". out --rehearse 600")
    expect ran.stdout.lines().last()
      == "11 clients: 3 confirmed, 4 with a delivery, 4 to follow up. 0 boxes left."
    expect ids_on("confirmed") == ["102", "103", "104"]
    expect ids_on("deliveries-1") == ["101"] and ids_on("deliveries-2") == ["107", "109", "111"]
    expect ids_on("follow-ups") == ["110", "105", "106", "108"]
  })
}

test "with fifty clients for each line, every try is made before the last van" with scenarios {
  set_time_limit(120s)
  calls = ["5 #", "0 #", "voicemail; 2 #", "voicemail", "5"]
  var rows = "", phones = ""
  for id in 0..150 {
    rows.add("{id},Name,Elm St,555-0{id.zero_pad(3)},,,,\n")
    phones.add("555-0{id.zero_pad(3)},en,10,{calls[id % 5]}\n")
  }

  plan = Plan {
    calls_start: "12:00",
    boxes: 27,
    lines: 3,
    vans: [Van { leaves: "14:00", room: 15 }, Van { leaves: "16:00", room: 15 }],
  }

  with_inputs(rows, phones, plan, () => {
    ran = run_command(rehearsal)
    expect ran.stdout.count(" line ") == 30 * (1 + 1 + 2 + 4 + 4)
    expect ran.stdout.lines().last()
      == "150 clients: 30 confirmed, 27 with a delivery, 93 to follow up. 0 boxes left."
    expect ids_on("deliveries-1") + ids_on("deliveries-2")
      == List.filled_by(27, at => "{5 * at + 1}")
  })
}

test "bad input is refused before any call" with scenarios {
  with_inputs(seven_clients + "\nana,Ann,Elm St,,,,,", "", scene: () => {
    expect run_command("in out") == CommandResult {
      exit_code: 2,
      stderr: "stormcalls: clients.csv: line 9: this id is already in use\n",
    }

    expect run_command("nowhere out").exit_code == 2
    expect run_command("in out --rehearse 0").exit_code == 2
  })
}

test "an input that can't be read is named" with scenarios {
  name = each("storm.json", "clients.csv", "stand-ins.csv")
  with_seven_clients(scene: () => {
    write_file("in/{name}", "this is\nnonsense\n")
    expect_refused(rehearsal, "stormcalls: {name}: ")
  })
}

test "nobody is phoned if the lists can't be saved" with scenarios {
  with_seven_clients(scene: () => {
    with_list_blocked("confirmed", () => {
      ran = run_command("in out")
      expect ran.exit_code == 1 and not ran.stdout.contains("line")
    })
  })
}

test "the calls go on if nothing can be printed" with scenarios {
  with_seven_clients(scene: () => {
    process = start_command(rehearsal)
    process.close_output()
    expect process.wait_for_exit(1h) == 1
    expect_lists_of_seven()
  })
}

// A model of the spec, for homes without backups and a single van.
type Food = Int where 0 <= it <= 4
type Try = voicemail | rings_out | dead | stops_after_one_answer | never_confirms | finishes
type Few = Int where 0 <= it <= 4
data Home { first: Food, second: Food?, is_slow: Bool, tries: [Try; 4] }

// Plays one home's four calls. Returns its script, and the days of food that we may rely on for
// each person.
fn play_home(home: Home) -> (Text, List<Int?>) {
  var food: List<Int> = [home.first], entries = List<Text>()
  if home.second is some(days) { food.push(days) }
  var known = List<Int?>.filled(food.size, none)
  for attempt in home.tries {
    var asked = List.filled_by(food.size, at => at).filter(at => known[at] is none)
    if attempt is :stops_after_one_answer { asked.truncate(1) }
    keys = asked.map(at => "{food[at]}").join(" ")
    entries.push(match attempt {
      :voicemail => "voicemail"
      :rings_out => "no answer"
      :dead => "not in service"
      :finishes => "{keys} #"
      :stops_after_one_answer | :never_confirms => "{keys} _ _"
    })

    if attempt is :dead { break }
    if attempt is :voicemail | :rings_out { continue }
    for at in asked {
      if food[at] < 3 or attempt is :finishes { known[at] = food[at] }
    }
  }

  (entries.join(";"), known)
}

test "the lists match a simple model" (first: Home, others: List<Home>, boxes: Few, room: Few)
    with scenarios {
  set_time_limit(120s)
  var rows = "", phones = "", people = List<(Text, Int?)>()
  for number, home in [first] + others.first_items(5) {
    (entries, known) = play_home(home)
    phones.add("555-010{number},en,{if home.is_slow { 85 } else { 5 }},{entries}\n")
    for at, days in known {
      rows.add("p{number}_{at},Name,Elm St,555-010{number},,,,\n")
      people.push(("p{number}_{at}", days))
    }
  }

  var served = List<Text>()
  for food in 0..3 {
    for (id, days) in people {
      if days == food and served.size < min(boxes, room) { served.push(id) }
    }
  }

  confirmed = people.filter(((_, days)) => days is some(food) and food >= 3).map(((id, _)) => id)
  rest = people.map(((id, _)) => id).filter(id => not served.has(id) and not confirmed.has(id))
  plan = plans.one_van.with_amounts(boxes, [room])
  with_inputs(rows, phones, plan, () => {
    expect run_command(rehearsal).exit_code == 0
    expect ids_on("confirmed") == confirmed
    expect ids_on("deliveries-1") == served.sorted()
    expect ids_on("follow-ups").sorted() == rest
  })
}
