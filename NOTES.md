# Notes

## Open questions
- **How much is in a box?** The spec doesn't say. Here one box feeds one person for the whole closure, so days of shortfall decide who gets a box, and not how many.
- **Is a backup contact's word enough?** Here it is, if they finish the call. The list of confirmed clients says who answered.
- **Should someone who was never reached get a box?** Here they get a visit and no box. The summary says how many boxes are left for the visitors to take.

## Rules that must always hold
1. Nobody is marked as fine because of voicemail, silence or a half-finished call.
2. Every client is confirmed, has a delivery or is on the follow-up list.
3. People who share a phone get one call, and each has their own answer and their own box.
4. We never promise more boxes than we have or than a van can carry, or a box on a van that has left.
5. A van never takes a box to one person while leaving behind someone known to be more days short.
6. Calls end in time for the last van to be loaded.
7. Someone who has said that they're short of food is never marked as fine afterward.
