// Prints a run's lines from a task of its own, so that the calls go on even if nobody is reading
// the output, or it can't be printed.
import io
import tasks
import ./storm { DayTime }

const changed = tasks.Notify.new()

pub data Backlog { text: Text, is_closed: Bool = false }

pub shared port Printer = Backlog { announce, close, take_text }

fn Backlog.announce(edit self, now: DayTime, message: Str) {
  @text.add("{storm.clock_text(now)} {message}\n")
  changed.wake_all()
}

fn Backlog.close(edit self) {
  @is_closed = true
  changed.wake_all()
}

// Returns none if there's nothing yet, and no text if there won't be any more.
fn Backlog.take_text(edit self) -> Text? {
  if @text.is_empty() and not @is_closed { none } else { replace(edit @text, "") }
}

pub fn print_until_closed() {
  while changed.wait_for_item(() => Printer.take_text()) is :ok(text) and not text.is_empty() {
    io.write_stdout(text) catch _ { return }
  }
}
