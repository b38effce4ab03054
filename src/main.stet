// Buffers a drilling rig's telemetry on disk, and forwards it to the office. See README.md.
import cli
import io
import settings
import sockets
import tasks
import ./feeds
import ./forwarder
import ./office { Office }
import ./samples { Channel, Marks }
import ./store { Store }

const program = "rig-forwarder"

// If the disk still hasn't taken the last samples after this long, the signal ends the program.
const stop_grace = 30s

// Buffers a rig's samples on disk, and posts them to the office in numbered batches.
data Options {
  office: cli.Setting,         // the office's address. Any bearer token goes in OFFICE_TOKEN
  buffer: cli.File,            // a folder of the forwarder's own
  allowance: Text,             // how much disk that folder may take, such as 500M or 2G
  feeds: List<settings.Peer>,  // a feed to read. Repeat it for each one
  critical: List<Channel>,     // a channel to drop last. Repeat it for each one
  routine: List<Channel>,      // a channel to drop first. Repeat it for each one
  timeout: Timeout = 1m,       // how long the office may be silent before a try is given up
  feed_timeout: Timeout = 5m,  // how long a feed may be silent before it counts as lost
  live: LiveFor = 2m,          // how long a buffered sample is live, before it becomes backlog
}

Options is cli.Cli {
  office as "--office URL"
  buffer as "--buffer FOLDER"
  allowance as "--allowance SIZE"
  feeds as "--feed HOST:PORT"
  critical as "--critical CHANNEL"
  routine as "--routine CHANNEL"
  timeout as "--timeout DURATION"
  feed_timeout as "--feed-timeout DURATION"
  live as "--live DURATION"
}

type Timeout = Duration where it > 0s, "must be more than 0s"
type LiveFor = Duration where it >= 0s, "can't be negative"

fn refuse(reason: LogLine) -> u8 { io.report(2, "{program}: {reason}") }

fn main() -> u8 {
  options = cli.read<Options>(program) catch e { return cli.report(e) }
  if options.feeds.is_empty() { return refuse("give at least one --feed") }
  if options.critical.first_where(channel => options.routine.has(channel)) is some(channel) {
    return refuse("{channel} can't be both critical and routine")
  }

  allowed_bytes = settings.SizeBase.binary.parse_size(options.allowance)
    else return refuse("--allowance must be a size, such as 500M")
  url = settings.parse_url(options.office.setting())
    else return refuse("--office must be an http or https address")
  destination = Office.new(url, options.timeout) catch e { return refuse("{e}") }

  marks = Marks { critical: Set.of(options.critical), routine: Set.of(options.routine) }
  feed_names = Set.of(options.feeds.map(feed => feeds.name_of(feed)))
  (exit_code, _) = sockets.until_signal([:term, :int, :hup], stop_grace, () => {
    path = options.buffer.path()
    buffer = Store.open(path, allowed_bytes, marks, feed_names, options.live) catch e {
      return if tasks.is_canceled() { 0 } else { refuse("{e}") }
    }

    forwarder.run(buffer, options.feeds, options.feed_timeout, destination) catch e {
      return io.report(1, "{program}: {e}")
    }

    0
  })

  exit_code
}
