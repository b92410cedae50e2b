// Runs the day: a task for each phone line, one that takes the coordinator's news, loads the vans
// and saves the lists, and one that prints what happens.
import io
import tasks
import ./call { Answer, Call, Report }
import ./day { Day }
import ./day_clock { DayClock }
import ./day_folder { DayFolder }
import ./inbox { Inbox, Letter }
import ./lists { Sheet }
import ./news { News, Reply }
import ./schedule { Step }
import ./storm { DayTime, Storm }

// The lists are saved at most this often, unless a van is due or there's news.
const save_interval = 1s

// How often an idle run looks in its inbox.
const news_interval = 1s

// How long a line that has failed stays out of use, so that it doesn't take every waiting call.
const rest_after_fault = 1m

const changed = tasks.Notify.new()
const output_added = tasks.Notify.new()

type Desk { today: Day, is_saved: Bool = false, output: Text, is_closed: Bool = false }

shared port Board = Desk {
  next_step,
  note_shortage,
  end_call,
  tell,
  load_due_vans,
  finish_if_over,
  take_unsaved,
  has_unsaved,
  announce,
  take_output,
  close,
}

fn Desk.next_step(edit self, now: DayTime) -> Step {
  claim if result is :make(next) { call.has_nobody_twice(next.people) }

  @today.next_step(now)
}

fn Desk.note_shortage(edit self, answer: Answer) {
  @today.note_shortage(answer)
  @is_saved = false
  changed.wake_all()
}

fn Desk.end_call(edit self, ended: Call, report: Report, now: DayTime) {
  claim Day.end_call(ended: ended, report: report) called and not @is_saved

  @today.end_call(ended, report, now)
  @is_saved = false
  changed.wake_all()
}

fn Desk.tell(edit self, told: News) -> Reply {
  claim if result is :accepted(_) { not @is_saved }

  reply = news.tell(edit @today, told)
  if reply is :accepted(_) {
    @is_saved = false
    changed.wake_all()
  }

  reply
}

// Returns how many vans have been loaded in all.
fn Desk.load_due_vans(edit self, now: DayTime) -> Size {
  claim not @today.is_van_overdue(now) and result == @today.ledger.vans_loaded

  // A van that's loaded gets its list saved.
  claim if result != old @today.ledger.vans_loaded { not @is_saved }

  while @today.load_van_if_due(now) { @is_saved = false }
  @today.ledger.vans_loaded
}

// The lists are then saved once more, since whoever was still being called now needs a visit.
fn Desk.finish_if_over(edit self, now: DayTime) -> Bool {
  if not @today.is_over(now) { return false }
  @is_saved = false
  true
}

fn Desk.has_unsaved(self) -> Bool { not @is_saved }

fn Desk.take_unsaved(edit self) -> Day? {
  if replace(edit @is_saved, true) { none } else { @today }
}

fn Desk.announce(edit self, now: DayTime, message: Str) {
  @output.add("{storm.clock_text(now)} {message}\n")
  output_added.wake_all()
}

// Returns none if there's nothing yet, and no text if there won't be any more.
fn Desk.take_output(edit self) -> Text? {
  if @output.is_empty() and not @is_closed { none } else { replace(edit @output, "") }
}

fn Desk.close(edit self) -> Day {
  @is_closed = true
  output_added.wake_all()
  @today
}

fn work_line(line: Int, plan: Storm, clock: DayClock) {
  // A line only makes the calls that it's given, and hands in each one's report as it is.
  claim before call.make(_, made, _, _) {
    last Board.next_step returned :make(chosen) and chosen == made
  }

  claim before Board.end_call(ended, report, _) {
    last call.make(_, made, _, _) returned heard and made == ended and heard == report
  }

  claim after call.make(_, made, _, _) returned report { Board.end_call(made, report) called }

  while not tasks.is_canceled() {
    match Board.next_step(clock.now()) {
      :make(next) => {
        report = call.make(line, next, plan, on_shortage: answer => Board.note_shortage(answer))
        Board.end_call(next, report, clock.now())
        people = next.people.size.with_noun("client", "clients")
        Board.announce(clock.now(), "line {line}: {next.number}, {people}: {report.ending.words}")
        if report.ending is :line_fault { _ = clock.sleep(rest_after_fault) }
      }
      :wait_until(due) => _ = changed.wait(clock.next_look(due))
      :stop => _ = changed.wait()  // News may yet give us someone to call.
    }
  }
}

// Whatever calls are still under way when the calls close are cut off.
fn make_calls(lines: Int, plan: Storm, clock: DayClock) {
  tasks.cancel_when(
    () => tasks.each_index(lines, index => work_line(index + 1, plan, clock)),
    () => clock.sleep_until(plan.calls_close()),
  )
}

fn van_line(today: Day, van: Size, is_new: Bool) -> Text {
  leaves = storm.clock_text(today.storm.vans[van].departure())
  verb = if is_new { "takes" } else { "was already given" }
  boxes = today.ledger.standings.count(each => each.is_on_van(van)).with_noun("box", "boxes")
  "the {leaves} van {verb} {boxes}: see {Sheet.van(van).file_name()}"
}

// Saves the day if it has changed, and announces each van that gets its list. A run's first save
// also announces the vans that earlier runs listed.
fn save_changes(edit folder: DayFolder, clock: DayClock, is_first: Bool = false) {
  today = Board.take_unsaved() else return
  began = clock.now()
  folder.save(today, clock, on_van_listed: (van, is_new) => {
    if is_new or is_first { Board.announce(began, van_line(today, van, is_new)) }
  })

  folder.remove_stray_lists(today)
}

fn reply_to(letter: Letter, folder: DayFolder) -> Reply {
  folder.origin.check_same(letter.origin) catch e {
    return :refused("can't use {folder.held.path.display()}: {e}")
  }

  Board.tell(letter.news)
}

// This runs between the vans' saves, so news is never refused for a box that a crash could undo.
fn take_news(mail: Inbox, edit folder: DayFolder, clock: DayClock) {
  // Nobody hears back until their news is saved.
  claim before Inbox.reply(_, _, _) { save_changes returned _ }
  claim before Board.tell(_) { save_changes never called }

  replies = mail.take_letters().map(((name, letter)) => (name, reply_to(letter, folder)))
  if replies.is_empty() { return }
  save_changes(edit folder, clock)
  for (name, reply) in replies {
    if reply is :accepted(line) { Board.announce(clock.now(), "told: {line}") }
    mail.reply(name, reply)
  }
}

// Returns when the last van's list is saved and the calls are over, or when the task is canceled.
fn keep_lists(mail: Inbox, edit folder: DayFolder, plan: Storm, clock: DayClock) {
  while not tasks.is_canceled() {
    folder.held.check_in_place()  // The letters in another folder aren't ours to take.
    take_news(mail, edit folder, clock)
    loaded = Board.load_due_vans(clock.now())
    is_over = Board.finish_if_over(clock.now())
    has_changed = Board.has_unsaved()
    save_changes(edit folder, clock)
    if is_over { return }

    due = plan.vans.get(loaded).map(van => plan.loading_time(van)) else plan.calls_close()
    if has_changed {
      _ = tasks.sleep(min(save_interval, clock.next_look(due)))
    } else {
      _ = changed.wait_until(min(news_interval, clock.next_look(due)), () => Board.has_unsaved())
    }
  }
}

// The calls go on even if nobody is reading the output, or it can't be printed.
fn print_output() {
  while output_added.wait_for_item(() => Board.take_output()) is :ok(text) and not text.is_empty() {
    io.write_stdout(text) catch _ { return }
  }
}

// Prints `opening` first, and returns the day as it was last saved.
pub fn run(
  take today: Day,
  clock: DayClock,
  take mail: Inbox,
  take folder: DayFolder,
  take opening: Text,
) -> Day {
  plan = copy today.storm
  lines = min(plan.lines, today.clients.size)
  with Board = Desk { today, output: opening } {
    (ended, _) = tasks.all(
      () => {
        // Nobody is phoned unless the lists can be saved.
        save_changes(edit folder, clock, is_first: true)
        tasks.cancel_when(
          () => keep_lists(mail, edit folder, plan, clock),
          () => {
            make_calls(lines, plan, clock)
            _ = tasks.sleep(forever)  // The last van is loaded after the calls close.
          },
        )
        save_changes(edit folder, clock)
        mail.close()
        folder.held.unlock()  // News mustn't wait for someone to read our output.
        Board.close()
      },
      () => print_output(),
    )
    ended
  }
}
