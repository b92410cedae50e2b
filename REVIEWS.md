# Reviews

## 2027-01-08, at c8faeb3
Unless it says otherwise, each case has a three-day closure, calls from 09:00, four boxes, and vans at 11:00 and 13:00 with room for ten. `RUN` is `tmp/main in out`.

### What was tried
All on the built program. These showed no bug:
- The 24 given cases, and 120 random days with kills, signals and three pieces of news at once. Everyone ended on one list, no saved van's list changed, no limit was passed and no accepted hand answer was lost.
- Addresses that look alike, odd or cut-off CSV, misnamed columns, and extreme numbers and dates.
- A damaged progress.bin or confirmed.csv, a linked output folder, and the input folder as the output.
- 5,000 clients who share one address, one backup or one phone. Each rehearsal took about 20 s, at 600 times.

### Bugs, worst first
**1. News between runs says that someone is waiting for a van that has left.**
- Input: a real day, with no run going, whose only van left two minutes ago without a list, as it would after a crash. The roster is `1,Ann,1 Elm St,202-555-0101,,,,`. Give `RUN --client 1 --food 0`.
- Right: follow-ups.csv says `visit`. NOTES.md lists someone for a visit as soon as the vans to come wouldn't take their box, and README.md says that `no box yet` means that a van will.
- Seen: exit 0, and `3,no box yet,"short of food, and waiting for a van"`. So Ann has no food and isn't marked for a visit, until someone starts a run. Likewise, with one van gone, a later one with room for one, and two clients with no food, both are `no box yet`.

**2. Accepted news is lost if the output folder is replaced by a copy during a run.**
- Input: three clients who never answer, and `hold_vans`. Start `RUN --rehearse 1200`. A second later, do `mv out old; cp -r old out`, and give `RUN --rehearse 1200 --client 1 --food 0`.
- Right: client 1 gets a box, by rule 9, or else the news or the run fails and says so.
- Seen: the news prints `Ann: 3 days short` and exits with 0. The run also exits with 0, and its lists in out/ have two empty vans, and Ann's days as `unknown`.

**3. With an older progress.bin, a van's saved list is rewritten and its box is promised twice.**
- Input: one box, and Ann (1) and Bea (2), who live apart and have no phones. Add `--rehearse 3600` to each command. Give `--client 1 --food 2`, and keep a copy of progress.bin. Give `--client 2 --food 0`, and run, so that deliveries-1.csv has Bea. Put the copy back, as someone might who was told that theirs is damaged, and run again.
- Right: the list stays as it is, by rule 12. The run could refuse the folder, as it does when there are lists and no progress.bin.
- Seen: exit 0 and `the 11:00 van takes 1 box`, with no warning. deliveries-1.csv now has Ann in place of Bea.

### For the owner to decide
Each of these was seen, follows NOTES.md, and could hurt a client.

1. **Should couples use up every box that an early van was to hold back?** There are eight boxes, and `retry_minutes` is `[30]`. Four couples each answer `1 2 #`, and four people who live alone do `no answer; 0 #`. The 11:00 van can spare four boxes, but takes all eight, so the four with no food get none. If the couples are worse off, at `1 1 #`, it takes just four, and all of those with no food get a box. A housemate who is less short is only counted once the needier homes have been begun. The ticket would stop after two homes, which breaks rule 5, so no answer meets every rule. The open question in NOTES.md doesn't mention this side of the clash.
2. **Should a building with one address count as one home without limit?** Four people at `1 Elm St` are each a day short, and three elsewhere are still being called. The early van can spare one box, and takes all four. The three then turn out to have no food.
3. **Should a van go by a shortage whose call hasn't ended?** There's one box, and the last van has no room. Ann presses 0 ten seconds before the first van's list is made, and `#` after it. The box goes to Bea, who is one day short.
4. **Should retries move up when the last van is canceled?** After `--van 2 --room 0`, Ann's third try is still at 11:10. She has no food, and the only working van left empty at 11:00.
5. **Should a retry begin with those who were skipped?** Three people share a phone and a language. If nobody answers for the first two, the third isn't asked about in any of the four calls, and is listed for a visit.
6. **Should `hold_vans` be on by default?** If the only client needs an interpreter, both vans get empty lists at 09:00. A hand answer of 0 just afterward gets no box, though all four are left.
7. **The open question in NOTES.md is as it says.** With three boxes and two clients still being called, Ann goes on the 11:00 van, and her housemate Tom goes with Bea on the 13:00.

## 2027-01-08, at e34f470
A second look at the same code, where the review above didn't go. The cases have the same defaults. Its three bugs weren't tried again.

### What was tried
All on the built program. These showed no bug:
- 700 random days with shared phones, clients who are each other's backups, and tight retries. Every try was begun. On 13 days, all with people who pick up and say nothing, the close cut off a backup's last call, as NOTES.md allows.
- The real clock, with eleven settings of TZ, news on the evening before, and a day whose clocks changed overnight. On that day, a shortage in a call that was cut off still got its box.
- `nohup` with a hangup, a run that's suspended past a van's time, and output that's closed or full.
- Ids such as `007` and `-5`, cells that look like formulas, and odd or huge numbers as news.
- 5,000 clients on 60 vans that leave together, and one-minute loading times at 3,600 times.

### Bugs, worst first
**1. If a list is replaced or removed during a run, the day can end with a client on no list.**
- Input: no boxes, and `hold_vans`. The roster is `1,Ann,1 Elm St,202-555-0101,,,,`, and her stand-in is `202-555-0101,en,5,5 #`. Start `RUN --rehearse 1200`. Two seconds later, copy follow-ups.csv, and give `RUN --rehearse 1200 --client 1 --food 0`. Write the copy back, as saving it from an open spreadsheet would, and give that news again.
- Right: follow-ups.csv has Ann for a visit, or else the news and the run fail. README.md says that exit 0 means that both lists show the news, and that they're kept up to date all day. Rule 2 has everyone on a list.
- Seen: the news prints `Ann: 3 days short` and exits with 0, but follow-ups.csv has no rows. The run ends with `1 to follow up` and exit 0, and Ann, who has no food, is on no list. Another run puts her back.
- Likewise, if it's confirmed.csv that's written back, she ends the day on both lists. If confirmed.csv is removed once the calls are over, the run ends with 0 and without it.

**2. A backup at the client's own number is never asked in their language.**
- Input: the roster is `1,Mei,1 Elm St,202-555-0101,Chinese,Dan,202-555-0101,English`. Only Dan picks up, and Mei has no food: `202-555-0101,en,5,0 #`. Give `RUN --rehearse 1800`.
- Right: Dan is asked in English, and Mei gets a box. SPEC.md allows for preferred languages and backup contacts, and NOTES.md has the backup tried in each round. Neither it nor README.md makes an exception for the same number.
- Seen: four half-finished calls, and all four boxes are left. Mei is `unknown`, for a visit, with `backup: same number`. If her language is Tagalog, which we don't have, Dan is asked and she gets a box. Skipping such a backup looks deliberate, and does no harm if they have the client's language.

### For the owner to decide
Each of these was seen, and could hurt a client, but breaks no rule for certain.

1. **Should news say when it starts a new output folder?** During a run in `out`, `tmp/main in otu --rehearse 1800 --client 1 --food 0` prints `Ann: 3 days short` and exits with 0, just as if the run had been told. Ann, who never answers, ends as `unknown`, with no box. News before the first run has to be able to make its folder.
2. **Should a digit at the closing question be thrown away?** With `5 0 #`, someone presses 0 on hearing their 5 read back, and is confirmed with five days. If Ann means 14 days and her housemate Tom has none, `1 4 0 #` gives Ann a box, and confirms Tom with four days. In both, the wrong answers were read back before the `#`.
3. **Should a van that can never be loaded be refused?** With vans at `11:00` and `01:00`, meant as 1 p.m., the latter gets an empty list at 09:00, and calls close at 10:40. If the other has room for one, the second client with no food gets no box. A `09:05` van is also accepted, and left empty.
4. **Should a cell that holds what look like other rows be refused?** In a roster that's typed by hand, two ditto marks as addresses make one quoted cell. With the rows `2,Tom,",202-555-0102,,,,`, `3,Bea,2 Elm St,202-555-0103,,,,` and `4,Cy,",202-555-0104,,,,`, Bea and Cy aren't clients at all, and Tom is confirmed by Cy's answer. There's no warning, since that's valid CSV.
5. **Should the last retry allow for how many people a call asks about?** Sixty residents share a desk's phone, there are ten lines, and the desk picks up on the fourth try and takes 35 s an answer. The close cuts it off, so all 60 need a visit, and the last, who has no food, is never asked about.
6. **Should more names for a language be known?** `Español`, `Mandarin`, `English/Spanish` and `en-US` each give "needs an interpreter", so those clients aren't phoned.
7. **Could 1,000 clients have one phone, such as the office's, and each their own backup?** With 30 lines, boxes and room for all, and backups who do `no answer; 0 #`, a rehearsal at 1,800 times falls behind, and gives out no box. It takes 7 s of processor time for half of its calls. With a phone each, it takes 0.1 s, and all 1,000 get a box. With 500 at one phone and 20 lines, it keeps up.
