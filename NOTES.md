# Notes

## Open questions
None.

## Rules that must always hold
1. Nobody is marked as fine because of voicemail, silence or a half-finished call.
2. Whatever the news, every client is always confirmed, has a delivery or is on the follow-up list.
3. People who share a phone get one call, and each has their own answer and their own box.
4. We never promise more boxes than we now have or than a van can now carry, or a box on a van that has less than half of its loading time left.
5. A van never takes a box to one person while leaving behind someone known to be more days short.
6. Calls end in time for the last van to be loaded.
7. Someone who has said that they're short of food is never marked as fine afterward, unless they correct it in that same call. The one exception is that a crash may forget a key that was pressed in its last second, or one that couldn't be saved.
8. Silence about one person never confirms them, never cancels their shortage, and never gives them someone else's answer.
9. News that was accepted is never lost, even in a crash, and every van's list made afterward goes by it.
10. No hand answer ever cancels or lessens a shortage that was pressed in a call.
11. Living with someone who is short never gets a confirmed or unknown client a box.
12. A van's saved list never changes, even if a housemate turns out to be short later.
13. No run undoes news that was accepted in its folder, or gives a box on a van's saved list to someone else.
14. When news or a run exits with 0, every client is on exactly one list, whatever was done to the lists before.
15. Nobody is said to be waiting for a van that was already too late when that was written.

## Other rules
- One box feeds one person for the whole closure, so days of shortfall decide who gets a box, and not how many.
- A backup's finished call confirms a client.
- "I don't know" doesn't correct a shortage. After `0 * *`, the 0 is read back again and stands.
- Someone who was never reached gets a visit and no box.
- A shortage counts even in a half-finished call, and that client isn't asked again. Only another number that's confirmed with `#` corrects it. If the call doesn't finish, the latest shortage stands.
- Nobody is phoned in a language that isn't theirs. If we don't have it, or their number can't be dialed, only their backup is tried.
- If a backup is at the client's own number and we have both their languages, the same call greets, asks about that client, reads back and closes in both, the client's first. There's no extra call or chance, and the answer counts as the household's.
- Numbers are the same if their digits are, apart from a leading 1 on eleven digits. One with letters, an extension or under seven digits isn't dialed. Nor is one with over ten digits besides that 1, unless it's written as a number abroad, with a + or a leading 0.
- In each round the client's phone is tried first, and then their backup's. Everyone gets a first try before anyone gets a second.
- Tries at one number about one client are at least ten minutes apart. Retries move earlier to leave time for those gaps, and for each call to ring and wait for two keys. They don't allow for everyone being slow, for how many people a call asks about, or for the last van having no room.
- A call to a backup also asks about unheard clients who live at that phone and have tries left, unless they were tried in the last ten minutes. It doesn't use up one of their tries.
- A number that's out of service isn't tried again, for any client. A call that failed or was stopped on our side doesn't use up a try.
- After two silences or wrong keys at a person's question, they're unanswered, and the call goes on to the next. That goes for a backup's call too.
- Once two people running in one language are unanswered, the others in that language are skipped for that pass, and are unanswered too. People in other languages who come between the two don't break the run.
- A turn in two languages counts in both, and that client is only skipped if both are being skipped. If it's answered, that breaks the run in both, even in one that was being skipped.
- A call is half finished if they hang up, if no question in a pass got a digit or `*`, after two silences or wrong keys at the closing question, or if the answers are rejected three times.
- Someone unanswered in the last pass isn't confirmed by that call, and keeps a shortage that they pressed earlier. Otherwise it counts for them as a half-finished call, in their tries and in follow-ups.csv.
- An early van leaves one box behind for each client who is still being called, as far as later vans have room. It never holds one back from someone with no food at all.
- Clients share a home if their addresses are the same, apart from capitals, spaces at either end and repeated spaces. A tab, a line break or a no-break space counts as a space, and it doesn't matter whether an accented letter is stored as one character or two.
- A van picks the most days short first, and then by the roster's order. After each one it takes their housemates who are short and have no box, in that same order. For rule 5, a housemate only goes once everyone who is more days short has a box, even if that home then gets two stops.
- A home that doesn't fit is split, and never passed over. Whoever is left has no head start on a later van.
- An early van doesn't hold back the box of a housemate of someone it serves, unless it holds one back from someone more days short. That box counts among those that it can spare, and once they're used up it begins no other home.
- Someone short is listed for a visit as soon as the vans to come wouldn't take their box, going by who is short and who is still being called now. A van with under half of its loading time left doesn't count, even if it has no list yet.
- A van's loading time is judged when its list is made, by the clock's whole seconds. So 10:50:00.9 is still ten minutes before 11:00.
- A van that leaves too early ever to be loaded isn't refused, and gets an empty list.
- If the calls are over early, all the remaining vans get their lists at once, unless `hold_vans` is set.
- Only hand answers, the total of boxes and a van's room change during the day.
- A client has at most one hand answer. Where it differs from a call's, the fewer days stand, whichever came first. In a tie, the call is said to have confirmed them.
- For someone with a hand answer, a shortage counts as soon as it's pressed, even for a van, though that call may yet correct it.
- No new call asks about someone with a hand answer. If it's withdrawn and no call has heard from them, they're called with the tries that they had left. That goes on until calls close, even if every van has its list.
- News is refused for a client who has a box, for a van that has its list, and for a total below the boxes promised.
- Someone keeps their box, and the days on their van's list, whatever a call that was under way then finds.
- A crash while the lists are being saved may leave someone on two of them, until the next run or news.
- Each save puts back any list that was changed or removed, and a van's as it was saved. That includes news between runs.
- If a list appears during a run for one of the day's vans that isn't loaded, it's taken for an edit, and the next save removes it.
- A run stops if it can't save its lists. It goes on if it only can't print.
- If its output folder is moved, removed or replaced, even by a copy, a run stops with exit 1 in about a second, and saves nothing in the new one. News that's being saved then exits with 1 too.
- After the first run or news, a folder only works with exactly the same storm.json and clients.csv, and a rehearsal can't go on as a real day. The stand-ins' scripts start over with each run.
- If one of the day's vans has a list that progress.bin doesn't know of, a run, or news between runs, is refused, names that list and changes nothing. A list that was saved just before a crash is known if it's exactly what progress.bin was about to save.
- An option of news that's given twice is refused.
- News doesn't move a stopped rehearsal's clock, and judges the vans by the time of that rehearsal's last save, or `calls_start` before its first run.
- A rehearsal's clock keeps running while the program works, so a huge roster at a high speed makes fewer calls than the real day would, and may miss a van.
