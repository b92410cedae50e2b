# Notes

## Open questions
- **May the roster or the vans change during the day?** Here they can't. A changed file needs a new output folder, where everyone is called again and boxes that already left aren't known.

## Rules that must always hold
1. Nobody is marked as fine because of voicemail, silence or a half-finished call.
2. Every client is confirmed, has a delivery or is on the follow-up list.
3. People who share a phone get one call, and each has their own answer and their own box.
4. We never promise more boxes than we have or than a van can carry, or a box on a van that has less than half of its loading time left.
5. A van never takes a box to one person while leaving behind someone known to be more days short.
6. Calls end in time for the last van to be loaded.
7. Someone who has said that they're short of food is never marked as fine afterward, unless they correct it in that same call. The one exception is that a crash may forget a key that was pressed in its last second, or one that couldn't be saved.
8. Silence about one person never confirms them, never cancels their shortage, and never gives them someone else's answer.

## Other rules
- One box feeds one person for the whole closure, so days of shortfall decide who gets a box, and not how many.
- A backup's finished call confirms a client.
- "I don't know" doesn't correct a shortage. After `0 * *`, the 0 is read back again and stands.
- Someone who was never reached gets a visit and no box.
- A shortage counts even in a half-finished call, and that client isn't asked again. Only another number that's confirmed with `#` corrects it. If the call doesn't finish, the latest shortage stands.
- Nobody is phoned in a language that isn't theirs. If we don't have it, or their number can't be dialed, only their backup is tried.
- Numbers are the same if their digits are, apart from a leading 1 on eleven digits. One with letters, an extension or under seven digits isn't dialed. Nor is one with over ten digits besides that 1, unless it's written as a number abroad, with a + or a leading 0.
- In each round the client's phone is tried first, and then their backup's. Everyone gets a first try before anyone gets a second.
- Tries at one number about one client are at least ten minutes apart. Retries move earlier to leave time for those gaps, and for each call to ring and wait for two keys. They don't allow for everyone being slow.
- A call to a backup also asks about unheard clients who live at that phone and have tries left, unless they were tried in the last ten minutes. It doesn't use up one of their tries.
- A number that's out of service isn't tried again, for any client. A call that failed or was stopped on our side doesn't use up a try.
- After two silences or wrong keys at a person's question, they're unanswered, and the call goes on to the next. That goes for a backup's call too.
- Once two people running in one language are unanswered, the others in that language are skipped for that pass, and are unanswered too. People in other languages who come between the two don't break the run.
- A call is half finished if they hang up, if no question in a pass got a digit or `*`, after two silences or wrong keys at the closing question, or if the answers are rejected three times.
- Someone unanswered in the last pass isn't confirmed by that call, and keeps a shortage that they pressed earlier. Otherwise it counts for them as a half-finished call, in their tries and in follow-ups.csv.
- An early van leaves one box behind for each client who is still being called, as far as later vans have room. It never holds one back from someone with no food at all.
- Between clients who are equally short, the roster's order decides, even within a household.
- Someone short is listed for a visit as soon as those ahead of them would use up the boxes or the vans' room.
- A van's loading time is judged when its list is made, by the clock's whole seconds. So 10:50:00.9 is still ten minutes before 11:00.
- If the calls are over early, all the remaining vans get their lists at once.
- A run stops if it can't save its lists. It goes on if it only can't print.
- A run can only go on with exactly the same storm.json and clients.csv, and a rehearsal can't go on as a real day. The stand-ins' scripts start over.
- A rehearsal's clock keeps running while the program works, so a huge roster at a high speed makes fewer calls than the real day would, and may miss a van.
