// Runs the day. Beside the phone lines and the printer, one task takes the coordinator's news,
// loads the vans and saves the lists.
import tasks
import ./day { Day }
import ./day_clock { DayClock }
import ./day_folder { DayFolder }
import ./desk { Board, Desk }
import ./inbox { Inbox, Letter }
import ./lists { Sheet }
import ./news { Reply }
import ./phone_lines
import ./printer { Backlog, Printer }
import ./storm { DayTime, Storm }

// The lists are saved at most this often, unless a van is due or there's news.
const save_interval = 1s

// How often an idle run looks in its inbox.
const news_interval = 1s

fn van_line(today: Day, van: Size, is_new: Bool) -> Text {
  leaves = storm.clock_text(today.storm.vans[van].departure())
  verb = if is_new { "takes" } else { "was already given" }
  boxes = today.ledger.standings.count(each => each.is_on_van(van)).with_noun("box", "boxes")
  "the {leaves} van {verb} {boxes}: see {Sheet.van(van).file_name()}"
}

// Saves the day if it has changed, and announces each van that gets its list. A run's first save
// also announces the vans that earlier runs listed.
fn save_changes(edit folder: DayFolder, clock: DayClock, is_first: Bool = false) {
  today = Board.take_unsaved() else return
  began = clock.now()
  folder.save(today, clock, on_van_listed: (van, is_new) => {
    if is_new or is_first { Printer.announce(began, van_line(today, van, is_new)) }
  })

  folder.remove_stray_lists(today)
}

fn reply_to(letter: Letter, folder: DayFolder) -> Reply {
  folder.origin.check_same(letter.origin) catch e {
    return :refused("can't use {folder.held.path.display()}: {e}")
  }

  Board.tell(letter.news)
}

// This runs between the vans' saves, so news is never refused for a box that a crash could undo.
fn take_news(mail: Inbox, edit folder: DayFolder, clock: DayClock) {
  // Nobody hears back until their news is saved.
  claim before Inbox.reply(_, _, _) { save_changes returned _ }
  claim before Board.tell(_) { save_changes never called }

  replies = mail.take_letters().map(((name, letter)) => (name, reply_to(letter, folder)))
  if replies.is_empty() { return }
  save_changes(edit folder, clock)
  for (name, reply) in replies {
    if reply is :accepted(line) { Printer.announce(clock.now(), "told: {line}") }
    mail.reply(name, reply)
  }
}

// Returns when the last van's list is saved and the calls are over, or when the task is canceled.
fn keep_lists(mail: Inbox, edit folder: DayFolder, plan: Storm, clock: DayClock) {
  while not tasks.is_canceled() {
    folder.held.check_in_place()  // The letters in another folder aren't ours to take.
    take_news(mail, edit folder, clock)
    loaded = Board.load_due_vans(clock.now())
    is_over = Board.finish_if_over(clock.now())
    has_changed = Board.has_unsaved()
    save_changes(edit folder, clock)
    if is_over { return }

    due = plan.vans.get(loaded).map(van => plan.loading_time(van)) else plan.calls_close()
    if has_changed {
      _ = tasks.sleep(min(save_interval, clock.next_look(due)))
    } else {
      patience = min(news_interval, clock.next_look(due))
      _ = desk.changed.wait_until(patience, () => Board.has_unsaved())
    }
  }
}

// Prints `opening` first, and returns the day as it was last saved.
pub fn run(
  take today: Day,
  clock: DayClock,
  take mail: Inbox,
  take folder: DayFolder,
  take opening: Text,
) -> Day {
  plan = copy today.storm
  lines = min(plan.lines, today.clients.size)
  with Board = Desk.new(today), Printer = Backlog { text: opening } {
    (ended, _) = tasks.all(
      () => {
        // Nobody is phoned unless the lists can be saved.
        save_changes(edit folder, clock, is_first: true)
        tasks.cancel_when(
          () => keep_lists(mail, edit folder, plan, clock),
          () => {
            phone_lines.make_calls(lines, plan, clock)
            _ = tasks.sleep(forever)  // The last van is loaded after the calls close.
          },
        )
        save_changes(edit folder, clock)
        mail.close()
        folder.unlock()  // News mustn't wait for someone to read our output.
        Printer.close()
        Board.day()
      },
      () => printer.print_until_closed(),
    )
    ended
  }
}
