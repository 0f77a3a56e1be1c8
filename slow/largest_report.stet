// Has the built relay print the largest report, of 4 GB. README.md says how to run this.
import io
import /test/helpers/printed_reports {
  check_reports, conversation_with_long_report, output, prompt_conversation, wait_for_printing,
}
import /test/helpers/relay { with_relay_printing_to }

fn main() {
  count = 250_000

  // The relay is shut down when nearly all of it has been printed, and then when nearly none has.
  for size_at_shutdown in [count * (16 << 10), 0] {
    with_relay_printing_to(output, port => {
      conversation_with_long_report(port, "long", count)
      wait_for_printing(1 << 20)
      prompt_conversation(port, "other")
      wait_for_printing(size_at_shutdown)
    })

    check_reports([("long", count), ("other", 1)])
    io.remove(output)
  }
}
