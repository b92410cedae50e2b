# Storm Day Meal Calls

Before a storm closes a meal service, `stormcalls` phones every client to ask how many days of food they have. It gives emergency boxes to those who are most days short, and lists everyone who still needs a visit. Its phone lines are stand-ins that follow a script, so it dials nobody.

    stet build
    tmp/main demo tmp/lists --rehearse 1800

That plays the demo's day in about 12 seconds. Without `--rehearse`, it keeps to the real date and local time. If it's stopped, the same command goes on from where it was. To start over, use a new output folder.

It exits with 0 when the last van has its list, with 1 if something couldn't be saved or printed, and with 2 if it refused to start.

## What it reads
The input folder has three files, as demo/ does.

**clients.csv** has a row for each client, who needs an id, a name and an address. The other cells may be blank. Calls are in English, Spanish, French or Chinese (or en, es, fr, zh), and a blank language means English.

**storm.json** has these settings.

| Setting | Meaning | Default |
|-|-|-|
| `date`, `calls_start` | When the calls begin | |
| `boxes` | How many boxes there are. One feeds one person for the closure | |
| `vans` | Each van's `name`, when it `leaves`, and its `room` in boxes | |
| `closure_days` | 1 to 9 | 3 |
| `lines` | How many calls run at once | 3 |
| `loading_minutes` | How long before a van leaves its list is fixed. Calls close when the last van's is | 20 |
| `retry_minutes` | How long before calls close each retry is due | [180, 90, 30] |
| `ring_seconds` | How long to let a phone ring | 60 |
| `answer_seconds` | How long to wait for a key. A question is then asked again, with twice as long | 45 |

**stand-ins.csv** says, for each phone, which languages are understood there, how long each answer takes, and what happens on each call. Calls are separated by `;`, and the last repeats. Each is `no answer`, `busy`, `voicemail`, `not in service`, `hang up`, or the keys that are pressed before hanging up. A phone that isn't listed doesn't answer.

A call asks for each person's days of food, in the roster's order: a digit, or `*` for "I don't know". It then reads the answers back, and `#` confirms them, or `*` starts again. In a script, `_` is silence. So `voicemail; 0 _ 4 #` is a couple who answer the second call, one with no food and one, after a pause, with four days'.

## What it writes
The lists are kept up to date all day.

| File | Who's on it |
|-|-|
| deliveries-1.csv, deliveries-2.csv … | Those who get a box, for each van in leaving order. A van's list doesn't change once it appears |
| confirmed.csv | Those who have enough food, and whether the household or a backup said so |
| follow-ups.csv | Everyone else, with the reason, and the most days short first. `needs` is `visit`, or during the day `no box yet` or `not reached yet` |

progress.bin is the program's own record.

## What's proved
- A call only counts as finished if a person picked up and their last key was `#`.
- Recording a call only confirms a client if the call finished and their answer covers the closure. It never overlooks a shortage, or changes someone we had already heard from.
- No more boxes are promised than there are, or than a van has room for. A box only goes to someone who is short and has none.
- A van never leaves behind someone known to be more days short than someone it serves. It leaves nobody behind until it's full, or the boxes that can be spared are gone. None are held back from the last van.
- A van that has left when its turn comes gets no boxes, and no call is chosen once calls have closed.
- Each client is picked once, for exactly one list, and that's the follow-up list unless they're confirmed or have a box.

## What's only tested
- Reading the inputs, working out the times, matching keys to people, and turning the lists into CSV.
- One call for each shared phone, backups, languages, slow answers, the timing of retries, cutting calls off, and how many boxes an early van can spare.
- The lines working at once, and going on after a signal, a crash or a failing disk.
- Whole days, against a simple model, and a roster of 5,000 with the built program.

The prompts haven't been checked by native speakers.
