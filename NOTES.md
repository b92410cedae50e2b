# Notes

## Open questions
None.

## Rules that must always hold
1. Nobody is marked as fine because of voicemail, silence or a half-finished call. Silence about one person never cancels their shortage, and never gives them someone else's answer.
2. Whatever the news, every client is always confirmed, has a delivery or is on the follow-up list. When news or a run exits with 0, each is on exactly one list, whatever was done to the lists before.
3. People who share a phone get one call, and each has their own answer and their own box.
4. We never promise more boxes than we now have or than a van can now carry. Once a van has less than half of its loading time left, we never promise a box on it, or write that someone is waiting for it.
5. A van never takes a box to one person while leaving behind someone known to be more days short.
6. Calls end in time for the last van to be loaded.
7. Someone who has said in a call that they're short of food is never marked as fine afterward, unless they correct it in that same call, and no hand answer cancels or lessens that shortage. The one exception is that a crash may forget a key that was pressed in its last second, or one that couldn't be saved.
8. Accepted news and a van's saved list are never undone. No crash loses that news, no run in its folder undoes it, and every van's list made afterward goes by it. A saved list never changes, even if a housemate turns out to be short later, and no run gives a box on it to someone else.
9. Living with someone who is short never gets a confirmed or unknown client a box.

## Other rules
These are the ones that neither SPEC.md nor README.md gives.

### Answers
- A backup's finished call confirms a client.
- A shortage that's followed by "I don't know", as in `0 * *`, is read back again.
- If someone presses several shortages in a call that doesn't finish, the latest stands.
- A call is half finished if they hang up, if no question in a pass got a digit or `*`, after two silences or wrong keys at the closing question, or if the answers are rejected three times.
- For someone who is unanswered in the last pass and pressed no shortage, the call counts as half finished, in their tries and in follow-ups.csv.
- Skipping lasts for one pass, and whoever is skipped counts as unanswered. People in other languages don't break a language's streak of unanswered people.
- A turn in two languages counts in both streaks. If it's answered, that ends both, even one whose language was being skipped.
- A client with two languages is greeted, asked about, read back and given the closing question in both, their own first. There's no extra call or chance.

### Whom to call, and when
- Nobody is phoned in a language that isn't theirs. If we don't have it, or their number can't be dialed, only their backup is tried.
- Numbers are the same if their digits are, apart from a leading 1 on eleven digits. One with letters, an extension or under seven digits isn't dialed. Nor is one with over ten digits besides that 1, unless it's written as a number abroad, with a + or a leading 0.
- In each round the client's phone is tried first, and then their backup's. Everyone gets a first try before anyone gets a second.
- Tries at one number about one client are at least ten minutes apart. Retries move earlier to leave time for those gaps, and for each call to ring and wait for two keys. They don't allow for everyone being slow, for how many people a call asks about, or for the last van having no room.
- A call to a backup also asks about unheard clients who live at that phone and have tries left, unless they were tried in the last ten minutes. It doesn't use up one of their tries.
- A call that failed or was stopped on our side doesn't use up a try.

### Homes and vans
- In an address, a tab, a line break or a no-break space counts as a space, and it doesn't matter whether an accented letter is stored as one character or two.
- A van that leaves too early ever to be loaded isn't refused, and gets an empty list.

### News
- If a hand answer and a call confirm someone with the same days, the call is said to have confirmed them.
- If a hand answer is withdrawn and no call has heard from that client, they're called with the tries that they had left. That goes on until calls close, even if every van has its list.
- An option of news that's given twice is refused.

### The output folder
- A crash while the lists are being saved may leave someone on two of them, until the next run or news.
- If a list appears during a run for one of the day's vans that isn't loaded, it's taken for an edit, and the next save removes it.
- A van's list that was saved just before a crash is known to progress.bin if it's exactly what progress.bin was about to save.
- A run stops if it can't save its lists. It goes on if it only can't print.
- If its output folder is moved, removed or replaced, even by a copy, a run stops in about a second, and saves nothing in the new one. News that's being saved then exits with 1.

### Rehearsals and stand-ins
- If `--rehearse` is given twice, the last one counts.
- News doesn't move a stopped rehearsal's clock, and judges the vans by the time of that rehearsal's last save, or `calls_start` before its first run.
- A rehearsal's clock keeps running while the program works, so a huge roster at a high speed makes fewer calls than the real day would, and may miss a van.
- The stand-ins' scripts start over with each run.
