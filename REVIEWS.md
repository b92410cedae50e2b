# Reviews

## 2027-01-08, at c8faeb3
Unless it says otherwise, each case has a three-day closure, calls from 09:00, four boxes, and vans at 11:00 and 13:00 with room for ten. `RUN` is `tmp/main in out`.

### What was tried
All on the built program. These showed no bug:
- The 24 given cases, and 120 random days with kills, signals and three pieces of news at once. Everyone ended on one list, no saved van's list changed, no limit was passed and no accepted hand answer was lost.
- Addresses that look alike, odd or cut-off CSV, misnamed columns, and extreme numbers and dates.
- A damaged progress.bin or confirmed.csv, a linked output folder, and the input folder as the output.
- 5,000 clients who share one address, one backup or one phone. Each rehearsal took about 20 s, at 600 times.

### Bugs, worst first
**1. News between runs says that someone is waiting for a van that has left.**
- Input: a real day, with no run going, whose only van left two minutes ago without a list, as it would after a crash. The roster is `1,Ann,1 Elm St,202-555-0101,,,,`. Give `RUN --client 1 --food 0`.
- Right: follow-ups.csv says `visit`. NOTES.md lists someone for a visit as soon as the vans to come wouldn't take their box, and README.md says that `no box yet` means that a van will.
- Seen: exit 0, and `3,no box yet,"short of food, and waiting for a van"`. So Ann has no food and isn't marked for a visit, until someone starts a run. Likewise, with one van gone, a later one with room for one, and two clients with no food, both are `no box yet`.

**2. Accepted news is lost if the output folder is replaced by a copy during a run.**
- Input: three clients who never answer, and `hold_vans`. Start `RUN --rehearse 1200`. A second later, do `mv out old; cp -r old out`, and give `RUN --rehearse 1200 --client 1 --food 0`.
- Right: client 1 gets a box, by rule 9, or else the news or the run fails and says so.
- Seen: the news prints `Ann: 3 days short` and exits with 0. The run also exits with 0, and its lists in out/ have two empty vans, and Ann's days as `unknown`.

**3. With an older progress.bin, a van's saved list is rewritten and its box is promised twice.**
- Input: one box, and Ann (1) and Bea (2), who live apart and have no phones. Add `--rehearse 3600` to each command. Give `--client 1 --food 2`, and keep a copy of progress.bin. Give `--client 2 --food 0`, and run, so that deliveries-1.csv has Bea. Put the copy back, as someone might who was told that theirs is damaged, and run again.
- Right: the list stays as it is, by rule 12. The run could refuse the folder, as it does when there are lists and no progress.bin.
- Seen: exit 0 and `the 11:00 van takes 1 box`, with no warning. deliveries-1.csv now has Ann in place of Bea.

### For the owner to decide
Each of these was seen, follows NOTES.md, and could hurt a client.

1. **Should couples use up every box that an early van was to hold back?** There are eight boxes, and `retry_minutes` is `[30]`. Four couples each answer `1 2 #`, and four people who live alone do `no answer; 0 #`. The 11:00 van can spare four boxes, but takes all eight, so the four with no food get none. If the couples are worse off, at `1 1 #`, it takes just four, and all of those with no food get a box. A housemate who is less short is only counted once the needier homes have been begun. The ticket would stop after two homes, which breaks rule 5, so no answer meets every rule. The open question in NOTES.md doesn't mention this side of the clash.
2. **Should a building with one address count as one home without limit?** Four people at `1 Elm St` are each a day short, and three elsewhere are still being called. The early van can spare one box, and takes all four. The three then turn out to have no food.
3. **Should a van go by a shortage whose call hasn't ended?** There's one box, and the last van has no room. Ann presses 0 ten seconds before the first van's list is made, and `#` after it. The box goes to Bea, who is one day short.
4. **Should retries move up when the last van is canceled?** After `--van 2 --room 0`, Ann's third try is still at 11:10. She has no food, and the only working van left empty at 11:00.
5. **Should a retry begin with those who were skipped?** Three people share a phone and a language. If nobody answers for the first two, the third isn't asked about in any of the four calls, and is listed for a visit.
6. **Should `hold_vans` be on by default?** If the only client needs an interpreter, both vans get empty lists at 09:00. A hand answer of 0 just afterward gets no box, though all four are left.
7. **The open question in NOTES.md is as it says.** With three boxes and two clients still being called, Ann goes on the 11:00 van, and her housemate Tom goes with Bea on the 13:00.
