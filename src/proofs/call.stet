// What stays true of a call's replies while its questions are being asked.
part of call

// Nothing is in the replies that wasn't pressed for their person.
spec fn invents_nothing(replies: Replies, closure_days: Int) -> Bool {
  (if replies.latest is some(:digit(days)) { was_pressed(replies.person, days) })
    and (if replies.shortage is some(days) {
      days < closure_days and was_pressed(replies.person, days)
    })
}

// The replies have their person's latest turn, and any shortage.
spec fn misses_nothing(replies: Replies, closure_days: Int) -> Bool {
  (if last ask_about(person: replies.person) returned key { replies.latest == key })
    and (if has_pressed_shortage(replies.person, closure_days) { replies.shortage is not none })
}

spec fn is_faithful(replies: [Replies], people: [Person], closure_days: Int) -> Bool {
  replies.size == people.size
    and (every at in 0..people.size {
      replies[at].person == people[at] and invents_nothing(replies[at], closure_days)
    })
    and (if has_nobody_twice(people) {
      every at in 0..people.size { misses_nothing(replies[at], closure_days) }
    })
}
