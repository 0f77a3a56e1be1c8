// Has the built relay print long and short reports that are all due at once, through a shutdown.
import tasks
import ./helpers/printed_reports {
  check_reports, conversation_with_long_report, output, prompt_conversation, wait_for_printing,
}
import ./helpers/relay { with_relay_printing_to }

fn main() {
  long = List.filled_by(4, i => ("long-{i}", 10_000))
  short = List.filled_by(50, i => ("short-{i}", 1))
  with_relay_printing_to(output, port => {
    _ = tasks.all(
      () => tasks.map(long, ((room, count)) => conversation_with_long_report(port, room, count)),
      () => {
        wait_for_printing(1 << 20)
        for (room, _) in short { prompt_conversation(port, room) }
      },
    )
  })

  check_reports(long + short)
}
