// The day as a run's tasks share it, and whether it has changed since it was last saved.
import tasks
import ./call { Answer, Call, Report }
import ./day { Day }
import ./news { News, Reply }
import ./schedule { Step }
import ./storm { DayTime }

// Wakes the tasks that are waiting for a call's result or for news.
pub const changed = tasks.Notify.new()

pub type Desk { today: Day, is_saved: Bool = false }

pub shared port Board = Desk {
  next_step,
  note_shortage,
  end_call,
  tell,
  load_due_vans,
  finish_if_over,
  take_unsaved,
  has_unsaved,
  day,
}

pub fn Desk.new(take today: Day) -> Desk { Desk { today } }

fn Desk.next_step(edit self, now: DayTime) -> Step {
  claim if result is :make(next) { call.has_nobody_twice(next.people) }

  @today.next_step(now)
}

fn Desk.note_shortage(edit self, answer: Answer) {
  @today.note_shortage(answer)
  @is_saved = false
  changed.wake_all()
}

fn Desk.end_call(edit self, ended: Call, report: Report, now: DayTime) {
  claim Day.end_call(ended: ended, report: report) called and not @is_saved

  @today.end_call(ended, report, now)
  @is_saved = false
  changed.wake_all()
}

fn Desk.tell(edit self, told: News) -> Reply {
  claim if result is :accepted(_) { not @is_saved }

  reply = news.tell(edit @today, told)
  if reply is :accepted(_) {
    @is_saved = false
    changed.wake_all()
  }

  reply
}

// Returns how many vans have been loaded in all.
fn Desk.load_due_vans(edit self, now: DayTime) -> Size {
  claim not @today.is_van_overdue(now) and result == @today.ledger.vans_loaded

  // A van that's loaded gets its list saved.
  claim if result != old @today.ledger.vans_loaded { not @is_saved }

  while @today.load_van_if_due(now) { @is_saved = false }
  @today.ledger.vans_loaded
}

// The lists are then saved once more, since whoever was still being called now needs a visit.
fn Desk.finish_if_over(edit self, now: DayTime) -> Bool {
  if not @today.is_over(now) { return false }
  @is_saved = false
  true
}

fn Desk.has_unsaved(self) -> Bool { not @is_saved }

fn Desk.take_unsaved(edit self) -> Day? {
  if replace(edit @is_saved, true) { none } else { @today }
}

fn Desk.day(self) -> Day { @today }
