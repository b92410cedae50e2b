# Storm Day Meal Calls

Before a storm closes a meal service, `stormcalls` phones every client to ask how many days of food they have. It gives emergency boxes to those who are most days short, keeps a home's boxes on one van where it can, and lists everyone who still needs a visit. Its phone lines are stand-ins that follow a script, so it dials nobody.

    stet build
    tmp/main demo tmp/lists --rehearse 1800

That plays the demo's day in about 12 seconds. Without `--rehearse`, it keeps to the real date and local time. If it's stopped, the same command goes on from where it was, and says of a van that has its list that it "was already given" its boxes. To start over, or to go from a rehearsal to the real day, use a new output folder.

A run exits with 0 when the last van has its list and the calls are over, with 1 if something couldn't be saved or printed or its output folder was moved or replaced, and with 2 if it refused to start.

## Giving it news
Add one of these to the day's usual command, before, during or after a run. It saves the news, prints one line and exits, and makes no call and loads no van.

| Options | Meaning | It prints |
|-|-|-|
| `--client ID --food DAYS` | What a hand call found, from 0 to 9 days. A later one replaces it, and `--food unknown` withdraws it | `Rosa: confirmed`, `Rosa: 2 days short` or `Rosa: unknown` |
| `--boxes N` | The day's total, counting those already promised | `12 boxes, 9 left` |
| `--van N --room R` | The room of the van whose list is deliveries-N.csv, which may be 0. Calls close when they did before | `the 13:00 van has room for 4 boxes` |

    tmp/main demo tmp/lists --rehearse 1800 --client 108 --food 1

Where a hand answer and a call differ, the fewer days stand, even if that call is still going. No new call asks about someone with a hand answer. If they become unknown again while no run is going, give the usual command to have them called.

- **Exit 0** means that the news is saved, and that every list is there and up to date. A run that's going prints it too, as in `10:42 told: Rosa: confirmed`.
- **Exit 1** means that it may not be saved, and is safe to give again. That includes a run that didn't reply within five seconds. It usually takes under one, but a rehearsal of 20,000 clients on 2,000 lines can be too busy.
- **Exit 2** means that it was refused, and nothing changed. That's for a mistake in the options, a client who already has a box, a van that already has its list, a total below the boxes already promised, or an output folder that can't be used.

Several people may give news at once. Nothing else changes during the day, so leave storm.json and clients.csv as they are after the first run or news.

## Who goes on which van
A van picks those who are most days short, and then goes by the roster's order. After each one it takes their housemates who are short and have no box, in that same order, so that one stop will do. Someone who was never reached gets a visit and no box.

- **Clients share a home only if their addresses are the same,** ignoring capitals, spaces at either end and repeated spaces. Nothing more is guessed: `12 Elm St` and `12 Elm Street` are two homes, and a shared phone doesn't make one.
- **A housemate never gets a box while someone more days short is left behind,** even if that home then gets two stops. If Ann has no food, Tom lives with her and is one day short, and Bea, elsewhere, is two days short, then two boxes go to Ann and Bea.
- A home that doesn't fit in the van or the boxes left is split, and never passed over. Whoever is left waits like anyone else.
- An early van holds one box back for each client who is still being called, as far as later vans have room, but never from someone with no food at all. It only holds a housemate's if it holds one from someone more days short. A housemate's box counts among those that it can spare, and once they're used up it begins no other home.

## What it reads
The input folder has three files, as demo/ does.

**clients.csv** has a row for each client, who needs an id, a name and an address. The other cells may be blank. Calls are in English, Spanish, French or Chinese (or en, es, fr, zh), and a blank language means English.

**storm.json** has these settings.

| Setting | Meaning | Default |
|-|-|-|
| `date`, `calls_start` | When the calls begin | |
| `boxes` | How many boxes there are. One feeds one person for the closure | |
| `vans` | Each van's `name`, when it `leaves`, and its `room` in boxes | |
| `closure_days` | 1 to 9 | 3 |
| `lines` | How many calls run at once | 3 |
| `loading_minutes` | How long before a van leaves its list is fixed. Calls close when the last van's is | 20 |
| `hold_vans` | If true, no van gets its list before its loading time, and the run waits for that | false |
| `retry_minutes` | How long before calls close each retry is due | [180, 90, 30] |
| `ring_seconds` | How long to let a phone ring | 60 |
| `answer_seconds` | How long to wait for a key. A question is then asked again, with twice as long | 45 |

**We recommend `"hold_vans": true`.** Without it, the vans get their lists as soon as the calls are over, and miss any news that comes later.

A van whose list is made with less than half of `loading_minutes` to go, as after a late restart, takes no boxes. Its clients wait for a later van, or are listed for a visit. By default, a list that's made at 10:50:00 is in time for an 11:00 van, and one at 10:50:01 isn't. A list that was already saved never changes.

**stand-ins.csv** says, for each phone, which languages are understood there, how long each answer takes, and what happens on each call. Calls are separated by `;`, and the last repeats. Each is `no answer`, `busy`, `voicemail`, `not in service`, `hang up`, or the keys that are pressed before hanging up. A phone that isn't listed doesn't answer.

A call asks for each person's days of food, in the roster's order: a digit, or `*` for "I don't know". After two silences or wrong keys it goes on to the next person, and after two such people running in one language it skips the rest in that language. If anyone was answered for, it then reads the answers back, and `#` confirms them, or `*` starts again. Whoever went unanswered is tried again later.

If a backup is at the client's own number and has another of our languages, that call speaks about the client in both, and only skips them if it's skipping both. The answer counts as the household's.

In a script, `_` is silence. So `voicemail; 0 _ 4 #` is a couple who answer the second call, one with no food and one, after a pause, with four days'. A stand-in that's too slow for a wait, or doesn't understand a question, keeps its next key or `_` for the next prompt. It understands a question if it speaks any language that it's put in, and the closing question is put in all of the call's.

## What it writes
The lists are kept up to date all day. Whenever news or a run exits with 0, every list is there and right, and a van's is as it was saved.

| File | Who's on it |
|-|-|
| deliveries-1.csv, deliveries-2.csv … | Those who get a box, for each van in leaving order. A van's list doesn't change once it appears |
| confirmed.csv | Those who have enough food, and whether the household, a backup or the coordinator said so |
| follow-ups.csv | Everyone else, with the reason, and the most days short first. `needs` is `visit`, or during the day `no box yet` or `not reached yet` |

`no box yet` means that a van will take their box if everyone stands as they do now, so it can change as calls end and news comes in. It counts no van that had less than half of its loading time left when the list was made.

progress.bin is the program's own record, and news reaches a run through the folder .news-inbox.

## Limits
- **Edits to the lists are overwritten,** so keep your own notes in a copy with another name.
- **An older progress.bin forgets what came after it,** both calls and news. If one of the day's vans has a list that it doesn't know of, a run, or news between runs, exits with 2, names that list and changes nothing.
- **News with a mistyped output folder starts a new day there.** It exits with 0, and never reaches the real one.
- **Each answer is one digit, and a digit at the closing question corrects nothing.** So `1 4` isn't 14 days, and `5 0 #` confirms five.
- **Housemates, or a building with one address, can use up boxes that were to be held back** for clients who are still being called.

## What's proved
The numbers are those of the rules in NOTES.md. The proofs don't rule out a crash. A client is *unheard* until they're confirmed or known to be short, and the *record* is what the program keeps in memory and makes its lists from.

**Answers (1, 3, 7)**
- A call only counts as finished if a person picked up and their last key was `#`. It then reports just the answers that were read back.
- Only people in the call get an answer, and nobody gets two. Each is a digit that was pressed at the question about that person.
- In a finished call, everyone has had a turn, and their last one decides. "I don't know", going unanswered and being skipped never count as enough food, and leave a shortage standing.
- Someone only goes unanswered after two chances, unless they're skipped. Nobody is skipped unless, in each of their languages, someone has gone unanswered in that call.
- Whenever someone is asked about, or their answer is read back, it's in each of their languages.
- Whoever presses a shortage is reported as short, unless the same call finishes with another number for them.
- When a call ends, its answers reach the record unchanged. It confirms a client only if it finished and their own answer covers the closure. Every shortage that it found for an unheard client is recorded.
- While a run lasts, what a call found about someone never changes, except that someone short gets a box.

These stop at the phone line and at the disk. The prompts' wording isn't proved, and nor are the languages of the greeting and the closing question. That it takes two people running to skip the rest, and that the call goes on past them, is only tested. So is that a shortage is noted while its call is still going, both to be saved and to count against a hand answer. A crash may forget a key that was pressed in its last second, or one that couldn't be saved.

**Whom to call (3, 6)**
- Every number that can be phoned about a client is on the schedule, in the language that was read for it, or in both if it's their backup's too.
- When a number is dialed, the call is for every unheard client whose own phone it is, once each, if they have a try left and aren't within ten minutes of the last. It's only for unheard clients who can be reached at that number, and never for someone with a hand answer. A call that ends early may not get to them all.
- No number is on two lines at once, and nobody is asked about on two.
- A free line is never told to wait while a call that it could make is due, or to wait past a try's planned time. It's told that there's no work only when calls have closed, or nobody unheard has a try left.
- A try is only used up by a call about that client at that number. A number that's out of service is given up for everyone.
- Calls close at the last van's loading time, and none is chosen after that.

These are about each step of the schedule. That it's given the right time and told how each call ended is only tested. So are which of several due calls goes first, how early a retry may be, and that the lines get through them all.

**Boxes and vans (4, 5, 6, 8, 9)**
- The program's record never has more boxes promised than its total, or than a van has room for. Those start as storm.json has them, and only news changes them during a run.
- When a van is loaded, its boxes only go to those who are short and have none, whomever they live with.
- While a run lasts, no news, call or later van changes a delivery that's been promised.
- A van never leaves behind someone known to be more days short than someone it serves. A shortage counts as known once its call has ended, or as soon as it's noted for someone with a hand answer.
- A van only leaves behind a short housemate of someone it serves if it's full, the boxes have run out, or it also leaves someone who is more days short than that housemate.
- A van stops at no more homes than the number of boxes that it's told it can spare. That limits its stops and not its boxes, so housemates can use up every box that was to be held back.
- A van that's in time and has room holds back at most one box for each unheard client. It holds back none from someone with no food, and the last van holds back none at all.
- Whenever the program checks the vans, it loads every van whose loading time has come, and none sooner unless the calls are over and `hold_vans` is off. Only a van that leaves last may wait, for calls that are being cut off.
- A van gets no boxes if less than half of its loading time is left when its list is made, by the clock's whole seconds.

That the program checks in time, cuts calls off and saves the van's list is only tested, and the clock isn't read again if that save is slow. So are holding back enough boxes, counting a housemate's box among those that can be spared, and who goes first among those who are equally short. So is part of rule 8: that nobody is added to a van's list later, and that after a restart the record agrees with the lists that drivers already have.

**News (7, 8)**
- Until they have a box, someone with a hand answer is as short as the worse of that and their call's answer, counting a shortage that's been noted in a call under way. Giving, replacing or withdrawing one changes nobody else, and nothing that a call found.
- News that's accepted goes into the record that vans are loaded from, and no call or van changes it. News that's refused changes nothing there.
- News about a known client or van is only refused if the client has a box or the van has its list, and a total only if it's below the boxes promised.
- News is only said to be accepted after a save has been made.

That the save has the news in it and survives a crash is only tested. So are the options, the printed lines, whether a call or the coordinator is said to have confirmed someone, and how news reaches a run.

**Lists (2, 4)**
- Each client is picked once, for exactly one list, and that's the follow-up list unless they're confirmed or have a box.
- The forecast of who will get a box puts nobody on a van that has no list yet and less than half of its loading time left.

That `no box yet` goes by that forecast, at the right time, is only tested.

## What's checked at run time
- Saved progress is refused unless its checksum and inputs match, and it has the same number of vans, closure and contacts as the day, and promises no more than its own total and rooms. It also has to know of every list that one of the day's vans has.

## What's only tested
- Reading the inputs, telling which numbers and addresses are the same, the needs and reasons on the follow-up list, and turning the lists into CSV.
- Slow answers, the timing of retries, and that a shared phone rings just once in each round for those who live there.
- The lines working at once, and going on after a signal, a crash or a failing disk. That includes remembering the boxes that were already promised, and taking back those of a van with no list.
- That everyone stays on a list when a crash comes as they move between lists, and news from several people at once as a run starts, goes on or ends.
- In rules 2 and 8: putting right lists that were edited or removed, keeping a van's list when an older progress.bin is put back, and keeping news when the output folder is replaced.
- Drawn news, calls and restarts against a model.
- Whole days against two models, one with backups, languages, shared numbers, shared homes and two vans.
- The demo and a roster of 5,000, with and without news, with the built program. Those scripts have no set times to meet, so the timetable is only tested on a simulated clock.

The prompts haven't been checked by native speakers.
