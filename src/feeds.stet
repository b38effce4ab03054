// Reading samples from a local feed.
import backoff
import net
import settings
import streams
import system
import tasks
import ./events
import ./samples { Marks }

// This is ample for the longest sample, and stops a feed with no line ends from filling the memory.
const max_line_bytes = 4096

const first_pause = 250ms
const longest_pause = 5s

// What the log and the office call a feed.
pub fn name_of(feed: settings.Peer) -> Text {
  host: Str = feed.host
  if host.has(':') { "[{host}]:{feed.port}" } else { "{host}:{feed.port}" }
}

// Follows the feed until the task is canceled, and connects again whenever it's lost. A feed that
// hangs may never close its connection, so one that sends no line for `timeout` counts as lost.
pub fn follow(feed: settings.Peer, timeout: Duration, marks: Marks) {
  // This feed's trouble is never put down to another, or to none.
  claim before events.send(event) {
    if event is :incident(incident, _, _) {
      incident is :of_feed(_, named) and named == name_of(feed)
    }
  }

  name = name_of(feed)
  label: LogLine = "feed {system.unquoted_line(name)}"  // The log would quote or cut some names.
  var pauses = backoff.Backoff.new(Int.max_value(), first_pause, longest_pause)
  var is_known_down = false
  var accounted_until = Clock.monotonic()  // The time of the last line, or of the last loss.
  loop {
    started = Clock.monotonic()
    var has_warned = false
    reason = read_until_lost(feed, timeout, received => {
      accounted_until = Clock.monotonic()
      if replace(edit is_known_down, false) { Log.line("{label} is back") }
      if received is some(line) {
        if samples.parse(line) is some(sample) { return events.send(:sample(sample)) }
        if samples.salvage(line, marks) is some(sample) { events.send(:sample(sample)) }
      }

      if not replace(edit has_warned, true) { Log.line("{label} sent an unreadable line") }
      events.send(events.incident(:of_feed(:unreadable_line, name)))
    })

    if tasks.is_canceled() { return }

    // Each failed try is an incident, so that together they tell the office how long it lasted.
    if not replace(edit is_known_down, true) { Log.line("{label} is down: {reason}") }
    now = Clock.monotonic()
    events.send(
      events.incident(:of_feed(:feed_lost, name), now - replace(edit accounted_until, now))
    )

    // A feed that was only quiet may speak at any moment, so there's no pause after a long try.
    if Clock.monotonic() - started >= min(timeout, longest_pause) {
      pauses.reset()
    } else if not pauses.wait() {
      return
    }
  }
}

// Passes on each line, or none for one that's too long. Returns why it had to stop.
fn read_until_lost(feed: settings.Peer, timeout: Duration, handle: fn([u8]?)) -> LogLine {
  connection = net.connect(feed.host, feed.port) catch e { return "{e}" }
  var lines = streams.LineReader.new(max_line_bytes)
  loop {
    has_line = tasks.limit_waits(timeout, () => connection.next_line(edit lines)) catch e {
      if e.cause is not :long_line(..) { return "{e}" }
      handle(none)
      continue
    }

    if not has_line { return "it closed the connection" }
    handle(lines.line())
  }
}
