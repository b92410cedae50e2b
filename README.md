# Storm Day Meal Calls

When a storm is about to close a meal service for seniors, the coordinator has a few hours to find out who will run out of food. This program phones every client and asks how many days of food they have. It gives the emergency boxes to those who are most days short, writes a delivery list for each van, and lists everyone who still needs a personal visit.

Its phone lines are stand-ins that follow a script, so it dials nobody.

## Try it
These commands build the program and rehearse the day in demo/, which takes about 12 seconds.

    stet build
    tmp/main demo tmp/lists --rehearse 1800

The run prints a line for each call and each van. Its last line is:

    11 clients: 3 confirmed, 4 with a delivery, 4 to follow up. 0 boxes left.

The lists are now in tmp/lists, and open in a spreadsheet. The second van's driver gets deliveries-2.csv:

    id,name,address,phone,language,days_short,boxes,van,leaves
    107,Odile Roy,2 Chapel Ct,202-555-0106,French,2,1,Last van,15:00
    109,Hazel Finch,8 Canal St,202-555-0108,,3,1,Last van,15:00
    111,June Abbott,3 Orchard Way,202-555-0110,,2,1,Last van,15:00

Those who need a visit are in follow-ups.csv, which begins:

    id,name,address,phone,language,days_short,needs,reason,backup_name,backup_phone
    110,George Pike,16 Depot Rd,202-555-0109,,1,visit,"short of food, and no box is left",,
    "105","Edith Marsh","9 Quarry St","202-555-0104","","unknown","visit","client: voicemail, after 4 calls; backup: no number","",""

Client 108 wasn't phoned, because he needs an interpreter. Suppose that you reach him yourself, and he has food for one day. This tells the program so, and prints `Lito Reyes: 2 days short`.

    tmp/main demo tmp/lists --rehearse 1800 --client 108 --food 1

## Running a storm day
1. Copy demo/ to a new folder, such as `today`, and edit its three files as the next section describes.
2. If you like, rehearse with `tmp/main today practice --rehearse 600`. That ignores the real time, and plays the day 600 times as fast.
3. Start the real day with `tmp/main today lists`, and leave it running. It keeps to the real date and local time.
4. When it prints a line such as `10:40 the 11:00 van takes 1 box: see deliveries-1.csv`, give that list to the van's driver.
5. Watch follow-ups.csv for those who need a visit. If you reach someone yourself, get more boxes or lose a van, give the program that news.

If a run is stopped, the same command goes on from where it was. It says of a van that has its list that it "was already given" its boxes.

After the first run or news, an output folder only works with exactly the same storm.json and clients.csv, and a rehearsal can't go on as a real day. To start over, use a new output folder.

A run exits with 0 when the last van has its list and the calls are over. It exits with 1 if something couldn't be saved or printed, or if its output folder was moved or replaced, and with 2 if it refused to start.

## What it reads
The input folder has three files, as demo/ does.

### clients.csv
This has a row for each client. It needs all of these columns, but only the first three have to be filled in.

| Column | Meaning |
|-|-|
| `id` | Any text that no other client has |
| `name` | The name that the call asks about |
| `address` | Where a box or a visitor goes |
| `phone` | The client's own number, which others may share |
| `language` | English, Spanish, French or Chinese (or en, es, fr, zh). A blank means English, and any other needs an interpreter |
| `backup_name` | Someone else who can answer for the client |
| `backup_phone`, `backup_language` | That person's number and language, written in the same way |

### storm.json
This describes the day. A setting with no default has to be given.

| Setting | Meaning | Default |
|-|-|-|
| `date`, `calls_start` | When the calls begin, as in `"2027-01-08"` and `"09:00"` | |
| `boxes` | How many boxes there are. One feeds one person for the whole closure, however short they are | |
| `vans` | Each van's `name`, when it `leaves`, and its `room` in boxes | |
| `closure_days` | 1 to 9 | 3 |
| `lines` | How many calls run at once | 3 |
| `loading_minutes` | How long before a van leaves its list is fixed. Calls close when the last van's is | 20 |
| `hold_vans` | If true, no van gets its list before its loading time, and the run waits for that | false |
| `retry_minutes` | How long before calls close each retry is due | [180, 90, 30] |
| `ring_seconds` | How long to let a phone ring | 60 |
| `answer_seconds` | How long to wait for a key. A question is then asked again, with twice as long | 45 |

**We recommend `"hold_vans": true`.** Without it, the vans get their lists as soon as the calls are over, and miss any news that comes later.

A van whose list is made with less than half of `loading_minutes` to go, as after a late restart, takes no boxes. Its clients wait for a later van, or are listed for a visit. By default, a list that's made at 10:50:00 is in time for an 11:00 van, and one at 10:50:01 isn't.

### stand-ins.csv
This says what happens at the other end of each phone. A phone that isn't listed doesn't answer.

| Column | Meaning |
|-|-|
| `phone` | The number |
| `speaks` | The languages that are understood there, with spaces between them, as in `es en` |
| `seconds_to_answer` | How long it takes them to press each key |
| `calls` | What happens on each call, with `;` between calls. The last one repeats |

Each call is `no answer`, `busy`, `voicemail`, `not in service`, `hang up`, or the keys that are pressed before hanging up, with `_` for silence. So `voicemail; 0 _ 4 #` is a couple who answer the second call, one with no food and one, after a pause, with four days'.

A stand-in that's too slow for a wait, or doesn't understand a question, keeps its next key or `_` for the next prompt. It understands a question if it speaks any language that it's put in, and the closing question is put in all of the call's.

## What a call asks
A call asks for each person's days of food, in the order of clients.csv. The answer is a digit, or `*` for "I don't know". After two silences or wrong keys, that person is unanswered, and the call goes on to the next. After a streak of two such people in one language, it skips the rest in that language. If anyone was answered for, it then reads the answers back and asks a closing question, where `#` confirms them and `*` starts another pass. Whoever went unanswered is tried again later.

Having enough food only counts once it's confirmed with `#`. A shortage counts even in a half-finished call, and that client isn't asked again. Only another number that's confirmed in the same call corrects it.

If a backup is at the client's own number and has another of our languages, that call speaks about the client in both, and only skips them if it's skipping both. The answer counts as the household's.

## What it writes
The lists are kept up to date all day. Each save puts back any list that was changed or removed, and a van's as it was saved. Whenever news or a run exits with 0, every list is there and right.

| File | Who's on it |
|-|-|
| deliveries-1.csv, deliveries-2.csv … | Those who get a box, for each van in leaving order. A van's list doesn't change once it appears |
| confirmed.csv | Those who have enough food, and whether the household, a backup or the coordinator said so |
| follow-ups.csv | Everyone else, with the reason, and the most days short first. `needs` is `visit`, or during the day `no box yet` or `not reached yet` |

`no box yet` means that a van will take their box if everyone stands as they do now. That goes by who is short and who is still being called, so it can change as calls end and news comes in. It counts no van that had less than half of its loading time left when the follow-up list was made. Anyone else who is short is listed for a visit straight away.

progress.bin is the program's own file, where it saves its day. News reaches a run through the folder .news-inbox.

## Giving it news
Add one of these to the day's usual command, before, during or after a run. It saves the news, prints one line and exits, and makes no call and loads no van. Nothing else can be changed during the day.

| Options | Meaning | It prints |
|-|-|-|
| `--client ID --food DAYS` | A *hand answer*, which is what you found out yourself, from 0 to 9 days. A later one replaces it, and `--food unknown` withdraws it | `Rosa: confirmed`, `Rosa: 2 days short` or `Rosa: unknown` |
| `--boxes N` | The day's total, counting those already promised | `12 boxes, 9 left` |
| `--van N --room R` | The room of the van whose list is deliveries-N.csv. It may be 0, which doesn't change when the calls close | `the 13:00 van has room for 4 boxes` |

Where a hand answer and a call differ, the fewer days stand, whichever came first. For someone with a hand answer, a shortage counts as soon as it's pressed, even for a van, though that call may yet correct it. No new call asks about them. If they become unknown again while no run is going, give the usual command to have them called.

Several people may give news at once. The exit code says what became of it.

- **Exit 0** means that the news is saved, and that every list is there and up to date. A run that's going prints it too, as in `10:42 told: Rosa: confirmed`.
- **Exit 1** means that it may not be saved, and is safe to give again. That includes a run that didn't reply within five seconds. It usually takes under one, but a rehearsal of 20,000 clients on 2,000 lines can be too busy.
- **Exit 2** means that it was refused, and nothing changed. That's for a mistake in the options, a client who already has a box, a van that already has its list, a total below the boxes already promised, or an output folder that can't be used.

## Who goes on which van
A van picks those who are most days short, and then goes by the order of clients.csv. After each one it takes their housemates who are short and have no box, in that same order, so that one stop will do. Someone who was never reached gets a visit and no box.

- **Clients share a home only if their addresses are the same,** ignoring capitals, spaces at either end and repeated spaces. Nothing more is guessed: `12 Elm St` and `12 Elm Street` are two homes, and a shared phone doesn't make one.
- **A housemate never gets a box while someone more days short is left behind,** even if that home then gets two stops. If Ann has no food, Tom lives with her and is one day short, and Bea, elsewhere, is two days short, then two boxes go to Ann and Bea.
- A home that doesn't fit in the van or the boxes left is split, and never passed over. Whoever is left waits like anyone else.
- An early van holds one box back for each client who is still being called, as far as later vans have room, but never from someone with no food at all. It only holds a housemate's if it holds one from someone more days short. A housemate's box counts among those that it can spare, and once they're used up it begins no other home.

## Limits
- **Edits to the lists are overwritten,** so keep your own notes in a copy with another name.
- **An older progress.bin forgets what came after it,** both calls and news. If one of the day's vans has a list that it doesn't know of, a run, or news between runs, exits with 2, names that list and changes nothing.
- **News with a mistyped output folder starts a new day there.** It exits with 0, and never reaches the real one.
- **Each answer is one digit, and a digit at the closing question corrects nothing.** So `1 4` isn't 14 days, and `5 0 #` confirms five.
- **Housemates, or a building with one address, can use up boxes that were to be held back** for clients who are still being called.

## What's proved, and what's only tested
Each heading below has the number of a rule in NOTES.md. What's *proved* is checked by `stet prove` for every input. What's *only tested* is tried on examples, on drawn inputs and with simulated failures, mainly in the files of src/ that are named in brackets.

The proofs are about single steps, such as making a call or loading a van. They stop at the phone line and at the disk, and they don't rule out a crash. Here a client is *unheard* until they're confirmed or known to be short, and the *record* is what the program keeps in memory and makes its lists from.

### Rule 1: an unfinished call confirms nobody
**Proved**
- A call only counts as finished if a person picked up and their last key was `#`. It then reports just the answers that were read back.
- A call confirms a client only if it finished and their own answer covers the closure.
- Only people in the call get an answer, and nobody gets two. Each is a digit that was pressed at the question about that person.
- In a finished call, everyone has had a turn, and their last one decides. "I don't know", going unanswered and being skipped never count as enough food, and leave a shortage standing.
- A turn only goes unanswered after two chances, unless it's skipped. Nobody is skipped unless, in each of their languages, someone has gone unanswered in that call.
- Whenever someone is asked about, or their answer is read back, it's in each of their languages.

**Only tested** (call.tests, command/answers.tests)
- It takes a streak of two people to skip the rest, and the call goes on past them.
- A slow person gets twice as long the second time.
- The greeting and the closing question are in all of the call's languages.

### Rule 2: everyone is on a list
**Proved**
- Each client in the record is picked once, for exactly one list, and that's the follow-up list unless they're confirmed or have a box.

**Only tested** (lists.tests, command/meddling.tests, command/restarts.tests, command/news_between_runs.tests)
- The lists are written as CSV, with the right needs and reasons.
- Everyone stays on a list if a crash comes as they move between lists.
- Lists that were edited or removed are right again at exit 0.

### Rule 3: a shared phone gets one call
**Proved**
- A new schedule has every number that can be phoned about a client, in the language that was read for it, or in both if it's their backup's too.
- When a number is dialed, the call is for every unheard client whose own phone it is, once each, if they have a try left and aren't within ten minutes of the last. It's only for unheard clients who can be reached at that number, and never for someone with a hand answer. A call that ends early may not get to them all.
- The schedule never starts a call to a number, or about a client, that it has on another line.
- When a call finishes, each unheard person's own answer reaches the record unchanged.

**Only tested** (roster.tests, schedule.tests, whole_day.tests, command/answers.tests)
- Two ways of writing one number count as one phone.
- A shared phone rings just once in each round for those who live there.

### Rule 4: no box is promised that can't be delivered
**Proved**
- The record never has more boxes promised than its total, or than a van has room for. Those start as the day's settings have them, and no call or van changes them.
- A van gets no boxes if less than half of its loading time is left when its list is made, by the clock's whole seconds.
- The forecast of who will get a box puts nobody on a van that has no list yet and less than half of its loading time left.

**Only tested** (lists.tests, command/vans.tests, command/restarts.tests)
- A van is judged at the right time. The clock isn't read again if saving its list is slow.
- `no box yet` goes by the forecast, at the right time, and the vans bear it out if nothing changes.
- A restart remembers the boxes that were promised, and takes back those of a van with no list.

### Rule 5: the most days short go first
**Proved**
- A van never leaves behind someone known to be more days short than someone it serves. A shortage counts as known once its call has ended, or as soon as it's noted for someone with a hand answer.
- A van only leaves behind a short housemate of someone it serves if it's full, the boxes have run out, or it also leaves someone who is more days short than that housemate.
- A van stops at no more homes than the number of boxes that it's told it can spare. That limits its stops, and not its boxes.
- A van that's in time and has room holds back at most one box for each unheard client. It holds back none from someone with no food, and the last van holds back none at all.

**Only tested** (ledger.tests, whole_day.tests, command/homes.tests)
- An early van holds back enough boxes, and counts a housemate's among those that it can spare.
- Among those who are equally short, housemates go first, and then the order of clients.csv decides.

### Rule 6: calls end in time
**Proved**
- Calls close at the last van's loading time, and none is chosen after that.
- A free line is never told to wait while a call that it could make is past its planned time, or to wait beyond that time. It's told that there's no work only when calls have closed, or nobody unheard has a try left.
- A try is only used up by a call about that client at that number. A number that's out of service is given up for everyone.
- Whenever the program checks the vans, it loads every van whose loading time has come, and none sooner unless nobody is left to call and `hold_vans` is off. Only a van that leaves last may wait, for calls that are being cut off.

**Only tested** (schedule.tests, worker.tests, main.tests, command/vans.tests)
- The program gives the schedule the right time, tells it how each call ended, cuts off the last calls, and checks the vans in time.
- Due calls go in the right order, retries come early enough and no earlier, and the lines work at once and get through them all.

### Rule 7: a shortage is never canceled
**Proved**
- Whoever presses a shortage is reported as short, unless the same call finishes with another number for them.
- When a call ends, every shortage that it reports for an unheard client is recorded.
- While a run lasts, what a call found about someone never changes, except that someone short gets a box.
- Until they have a box, someone with a hand answer is as short as the worse of that and their call's answer, counting a shortage that's been noted in a call under way. Giving, replacing or withdrawing one changes nobody else, and nothing that a call found.

**Only tested** (news.tests, command/answers.tests)
- A shortage is noted while its call is still going, so that it counts against a hand answer and survives a signal or a crash. A crash may still forget a key that was pressed in its last second, or one that couldn't be saved.

### Rule 8: news and a van's list are never undone
**Proved**
- News that's accepted goes into the record that vans are loaded from, and no call or van changes it. News that's refused changes nothing there.
- The record only refuses news about a known client or van if the client has a box or the van has its list, and a total only if it's below the boxes promised.
- Whoever gives news is only told that it's accepted after the step that saves the day has ended without an error.
- While a run lasts, no news, call or later van changes a delivery in the record.

**Only tested** (command/news_between_runs.tests, command/news_during_run.tests, command/restarts.tests, command/opening.tests, command/meddling.tests)
- That step really saves the news, which survives a crash or the output folder being replaced.
- News reaches a run, even from several people at once as it starts, goes on or ends.
- A van's list is saved, nobody is added to it later, and after a restart the record agrees with it, even if an older progress.bin was put back.

**Checked whenever a folder is opened**
- Saved progress is refused unless its checksum and inputs match, it has the same number of vans, closure and contacts as the day, and it promises no more than its own total and rooms. It also has to know of every list that one of the day's vans has.

### Rule 9: a housemate's shortage earns nobody a box
**Proved**
- When a van is loaded, its boxes only go to those who are short and have none, whomever they live with.

**Only tested** (roster.tests, command/homes.tests)
- The same addresses make one home, and others don't.

### Everything else
The rest is only tested. That includes reading the inputs and the options, the printed lines, and whether a call or the coordinator is said to have confirmed someone.

Whole days are compared with two models, in main.tests and whole_day.tests, and news.tests compares drawn news, calls and restarts with a third. The scripts in test/ run the built program on the demo and on 5,000 clients, with and without news. They have no set times to meet, so the timetable is only tested on a simulated clock.

The prompts' wording isn't proved, and hasn't been checked by native speakers.
