import bytes
import ./fixtures { instant }
import ./ledger { Ledger, SavedLedger, Segment }
import ./reports { FeedTrouble, Incident }

test "the smallest allowance has four slots" {
  expect Allowance.new(0, 68, 0) fails TooSmall { needed_bytes: 340_480 }
  expect Allowance.new(340_479, 68, 0) fails TooSmall { .. }
  expect Allowance.new(340_480, 68, 0).slots == 4
}

test "four feeds take no more room than one, and further ones take about 1K each" {
  max_gaps = each(65..=105)
  expect room_for(4, max_gaps) == room_for(1, max_gaps)
  expect room_for(20, max_gaps) == room_for(4, max_gaps) + 16 * 1024
}

fn room_for(feed_count: Int, max_gaps: Int) -> Int {
  names = Set.of(List.filled_by(feed_count, n => "192.168.0.9:{7001 + n}"))
  _ = Allowance.new(0, max_gaps, Ledger.new().max_feed_bytes(names)) catch e {
    return e.needed_bytes
  }

  panic("nothing fits in no room")
}

test "at a real rig's sizes, the segments take nearly all of the allowance and no more" {
  total = each(500 << 20, 2 << 30, 1 << 40)
  in_segments = Allowance.new(total, 68, 0).slots * 16_384
  expect total / 100 * 99 <= in_segments <= total - 268 * 1024
}

const without_feed: List<Incident> = [
  :restarted,
  :feed_lost,
  :unreadable_line,
  :damaged_file,
  :disk_stalled,
]

fn some_feeds() -> Set<Text> {
  (count, name_bytes) = each((0, 0), (4, 16), (2000, 6), (50, 259), (1, 100_000))
  Set.of(List.filled_by(count, n => "{n}".pad_start(name_bytes)))
}

fn note_everything(edit full: Ledger, feed_names: Set<Text>, time: Moment) {
  for incident in without_feed { full.note(incident, time, time, Int.max_value()) }
  for name in feed_names {
    for trouble in FeedTrouble.all {
      full.note(:of_feed(trouble, name), time, time, Int.max_value())
    }
  }
}

fn saved_size(full: Ledger) -> Int {
  stuck =
    List.filled_by(max_stuck_files, n => Segment { priority: :critical, number: (1 << 56) - n })
  bytes.encode(SavedLedger { ..full.saved(), stuck }).size
}

test "the fullest ledger fits in the room that's kept for it" {
  latest = Moment.from_seconds(253_402_300_799)
  names = List.filled_by(each(70, 600), i => i.zero_pad(64))
  marks = samples.Marks { routine: Set.of(names[65..]) }
  all = names.map(channel => samples.Sample { time: latest, channel, value: "1" })
  feed_names = some_feeds()

  var full = Ledger.new()
  limit = max_ledger_bytes(full.max_gaps(marks), full.max_feed_bytes(feed_names))
  for _ in 0..2 {
    full.add_segment(:routine, instant(0))
    full.seal("s".repeat(36), all, instant(0))
    for _ in 0..2 { full.drop_next(:routine, all, marks) }
    note_everything(edit full, feed_names, latest)
  }

  expect full.outbox.batches[0].contents is :report(sent) and sent.withdrawn.size == 1
  expect saved_size(full) + segments.max_bytes <= limit
  expect max_ledger_bytes(full.max_gaps(marks), full.max_feed_bytes(feed_names)) == limit
}

test "the fullest ledger with two batches fits too, with the slots that they keep" {
  latest = Moment.from_seconds(253_402_300_799)
  names = List.filled_by(each(65, 70, 600), i => i.zero_pad(64))
  marks = samples.Marks { routine: Set.of(names[65..]) }
  all = names.map(channel => samples.Sample { time: latest, channel, value: "1" })
  feed_names = some_feeds()

  var full = Ledger.new()
  limit = max_ledger_bytes(full.max_gaps(marks), full.max_feed_bytes(feed_names))
  for priority in samples.Priority.all {
    full.add_segment(priority, instant(0))
    full.seal("s".repeat(36), all[..1], instant(0))
    full.add_segment(:routine, instant(0))
    full.drop_next(:routine, all, marks)
    note_everything(edit full, feed_names, latest)
  }

  expect full.slots_used() == 2 and full.outbox.batches.size == 3
  ledger_bytes = (saved_size(full) + 2 * segments.max_bytes).round_up(block_bytes)
  left_by_a_kill = segments.max_bytes
  expect 2 * ledger_bytes + left_by_a_kill <= 2 * limit + 2 * segments.max_bytes
}
