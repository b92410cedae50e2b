// A task for each phone line, which makes the calls that the schedule gives it.
import tasks
import ./call
import ./day_clock { DayClock }
import ./desk { Board }
import ./printer { Printer }
import ./storm { Storm }

// How long a line that has failed stays out of use, so that it doesn't take every waiting call.
const rest_after_fault = 1m

fn work_line(line: Int, plan: Storm, clock: DayClock) {
  // A line only makes the calls that it's given, and hands in each one's report as it is.
  claim before call.make(_, made, _, _) {
    last Board.next_step returned :make(chosen) and chosen == made
  }

  claim before Board.end_call(ended, report, _) {
    last call.make(_, made, _, _) returned heard and made == ended and heard == report
  }

  claim after call.make(_, made, _, _) returned report { Board.end_call(made, report) called }

  while not tasks.is_canceled() {
    match Board.next_step(clock.now()) {
      :make(next) => {
        report = call.make(line, next, plan, on_shortage: answer => Board.note_shortage(answer))
        Board.end_call(next, report, clock.now())
        people = next.people.size.with_noun("client", "clients")
        Printer.announce(clock.now(), "line {line}: {next.number}, {people}: {report.ending.words}")
        if report.ending is :line_fault { _ = clock.sleep(rest_after_fault) }
      }
      :wait_until(due) => _ = desk.changed.wait(clock.next_look(due))
      :stop => _ = desk.changed.wait()  // News may yet give us someone to call.
    }
  }
}

// Whatever calls are still under way when the calls close are cut off.
pub fn make_calls(lines: Int, plan: Storm, clock: DayClock) {
  tasks.cancel_when(
    () => tasks.each_index(lines, index => work_line(index + 1, plan, clock)),
    () => clock.sleep_until(plan.calls_close()),
  )
}
