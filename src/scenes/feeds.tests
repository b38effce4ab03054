// Reading the feeds: odd lines, odd values and feeds that are lost.
import server/scenarios { Peers, becomes_true, close, listen_at, wait, write, write_bytes }
import ../fake_office { FakeOffice }
import ../fixtures { second }
import ../main { on_rig }
import ./rig {
  Setup, contents, emit, feed_a, incident_count, line, seconds, start_forwarder, times_received,
}

with scenarios
with Peers = FakeOffice {}

test "feeds are read at once, and their half lines don't mix" {
  on_rig(() => {
    forwarding = start_forwarder()
    emit("floor", "{second(1)} depth 15")
    emit("pumps", line("torque", 2) + line("alarm", 3))
    emit("floor", "20.4\n")
    expect becomes_true(3s, () => Peers.values() == "3 2 1520.4")
    expect forwarding.stderr().contains("channel torque isn't marked")
  })
}

test "unreadable lines and a lost feed are reported, and reading goes on" {
  on_rig(() => {
    _ = start_forwarder()
    emit("floor", "noise\n{"x".repeat(9000)}\n{line("depth", 1)}{second(2)} depth 15")
    close("floor")
    wait(30s)
    listen_at("floor", 7001)
    wait(6s)
    emit("floor", line("depth", 3))

    expect becomes_true(3s, () => Peers.values() == "1 3")
    expect incident_count("unreadable_line") == 2 and incident_count("feed_lost") > 0
  })
}

fn emit_value(channel: Str, n: Int, value: [u8]) {
  _ = write_bytes("floor", concat(["{second(n)} {channel} ", value, "\n"]), 100ms)
}

test "an odd value is forwarded for an alarm and not for a depth, and counted for both" {
  channel = each("alarm", "depth")
  on_rig(() => {
    _ = start_forwarder()
    emit_value(channel, 0, concat(["mud 95", [0xb0], "C"]))
    emit("floor", "{second(1)} {channel}\n")
    emit_value(channel, 2, "x".repeat(1023) + "é")
    wait(3s)

    values: List<Text> = if channel == "alarm" {
      ["mud 95\u{fffd}C", "", "x".repeat(1023)]
    } else {
      []
    }

    expect Peers.samples().map(sample => copy sample.value) == values
    expect times_received(channel) == seconds(0, values.size)
    expect incident_count("unreadable_line") == 3
  })
}

test "a line of 4,096 bytes is read, and one of 4,097 is only counted" {
  on_rig(() => {
    _ = start_forwarder()
    room = 4096 - "{second(0)} alarm \n".size
    for n, value in ["a".repeat(room), "b".repeat(room + 1), "c"] { emit_value("alarm", n, value) }
    wait(3s)

    expect contents(Peers.stored) == ["alarm {"a".repeat(1024)}", "alarm c"]
    expect incident_count("unreadable_line") == 2
  })
}

type Piece = letters(count: u8) | blank | nul | degree | accent | emoji | latin_1 | cut_off
type Pieces = List<Piece> where it.size <= 12

// The bytes that a feed sends for a piece of a value, and the text that they stand for.
fn Piece.spelling(self) -> (List<u8>, Text) {
  text: Text = match self {
    :letters(count) => "x".repeat(count)
    :blank => " "
    :nul => "\u{0}"
    :degree => "°"
    :accent => "é".repeat(150)
    :emoji => "\u{1f525}".repeat(75)
    :latin_1 => return (List.filled(100, u8(0xb0)), "\u{fffd}".repeat(100))
    :cut_off => return (concat([[0xe2, 0x82], "!"]), "\u{fffd}!")
  }

  (copy text.bytes, text)
}

test "whatever an alarm's value is, the office gets as much of it as fits" (pieces: Pieces) {
  sent = pieces.flat_map(piece => piece.spelling().0)
  meant = copy pieces.map(piece => piece.spelling().1).join("").trim()
  var kept = copy meant
  while kept.size > 1024 { _ = kept.pop() }
  is_odd = meant.is_empty() or kept != meant or meant.contains("\u{fffd}")

  on_rig(() => {
    _ = start_forwarder()
    emit_value("alarm", 1, sent)
    emit_value("depth", 2, sent)
    wait(3s)

    expect times_received("alarm") == seconds(1, 2)
    expect Peers.samples().all(sample => sample.value == kept)
    expect times_received("depth").is_empty() == is_odd
    expect incident_count("unreadable_line") == if is_odd { 2 } else { 0 }
  })
}

test "a feed that falls silent is reported, and connected again at once" {
  on_rig(() => {
    _ = start_forwarder(Setup { feed_timeout: 20s })
    emit("floor", line("depth", 1))
    expect write("floor", "", 21s)[0].is_closed()
    emit("floor", line("depth", 2))
    expect becomes_true(3s, () => Peers.values() == "1 2" and incident_count("feed_lost") == 2)
  })
}

test "the incident for a feed that hangs covers the time that it was silent" {
  on_rig(() => {
    _ = start_forwarder(Setup { feeds: [feed_a] })
    wait(1m)
    emit("floor", line("depth", 1))
    hung = Clock.now()
    wait(5m + 3s)
    expect Peers.incidents("feed_lost") is [lost] and hung - 1s <= lost.from <= hung
  })
}

type Outage = hangs | closes | hangs_and_then_closes
type Seconds = Int where 21 <= it <= 300

test "however a feed is lost, its incidents run unbroken from its last line" (
  outage: Outage,
  seconds: Seconds,
) {
  on_rig(() => {
    _ = start_forwarder(Setup { feeds: [feed_a], feed_timeout: 20s })
    wait(10s)
    emit("floor", line("depth", 1))
    last_line = Clock.now()
    if outage is :hangs_and_then_closes { wait(15s) }
    if outage is not :hangs { close("floor") }
    wait(Duration.from_seconds(seconds) + 2s)

    lost = Peers.incidents("feed_lost")
    expect last_line - 200ms <= lost[0].from <= last_line
    for at in 1..lost.size { expect lost[at].from <= lost[at - 1].to + 1ms }
    expect lost[lost.size - 1].to >= Clock.now() - if outage is :hangs { 22s } else { 7s }
  })
}
