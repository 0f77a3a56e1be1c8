// Prints each conversation's report. It's the only task that does, so no two are mixed, and it can
// let the rooms run between pages.
import tasks
import ./report { Report }
import ./room { RoomName }
import ./rooms

// Runs until it's canceled, and has printed all the reports that are due by then.
pub fn print_reports() {
  while rooms.next_unprinted() is some((name, number)) {
    tasks.uncanceled(forever, () => tasks.isolated(() => print_report(name, number))) catch why {
      Log.line("couldn't print conversation {number} of {name}: {why}")
    }

    rooms.mark_printed()
  }
}

fn print_report(name: RoomName, number: Int) {
  var report = rooms.read(name, room => Report(name, number, room.session(number)))
  while rooms.read(name, room => report.next_page(room.session(number))) is some((lines, rest)) {
    _ = tasks.yield_now()
    if not lines.is_empty() { Console.print(lines.trim_suffix("\n")) }
    report = rest
  }
}
