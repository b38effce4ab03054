import ./fixtures { reading, rig_marks, second }

test "a gap runs from its channel's earliest dropped sample to its latest, in any order" {
  var gaps = Gaps {}
  gaps.record([reading("depth", 5), reading("alarm", 7), reading("depth", 9)], rig_marks)
  gaps.record([], rig_marks)
  gaps.record([reading("depth", 2), reading("depth", 2)], rig_marks)
  expect gaps.by_channel == Map.of_pairs([
    ("depth", Span { from: second(2), to: second(9), count: 4 }),
    ("alarm", Span { from: second(7), to: second(7), count: 1 }),
  ])
}

test "made-up channels share a gap, and can't crowd out a marked one" {
  var gaps = Gaps {}
  limit = gaps.max_size(rig_marks)
  gaps.record(List.filled_by(1000, i => reading("noise{i}", i)), rig_marks)
  gaps.record(["alarm", "depth", "pressure", "noise0"].map(name => reading(name, 1)), rig_marks)

  expect gaps.by_channel.size == limit and gaps.max_size(rig_marks) == limit
  expect gaps.by_channel["*"] == Span { from: second(64), to: second(999), count: 936 }
  expect gaps.by_channel["alarm"].count == 1 and gaps.by_channel["noise0"].count == 2
  expect gaps.max_size(Marks { critical: Set.of(["gas"]) }) == limit + 1
}

test "incidents of one kind are counted together" {
  var report = Report {}
  expect report.is_empty()
  report.note(:disk_stalled, second(1), second(20))
  report.note(:disk_stalled, second(50), second(70))
  expect report.incidents[:disk_stalled] == Span { from: second(1), to: second(70), count: 2 }
  expect not report.is_empty()
}

test "each feed's incidents are counted apart, and so are those that name no feed" {
  var report = Report {}
  report.note(:of_feed(:feed_lost, "a:1"), second(0), second(10))
  report.note(:feed_lost, second(1), second(11))
  report.note(:of_feed(:feed_lost, "b:1"), second(2), second(12))
  report.note(:of_feed(:feed_lost, "a:1"), second(3), second(13))
  report.note(:of_feed(:feed_lost, "A:1"), second(4), second(14))
  report.note(:of_feed(:unreadable_line, "a:1"), second(99), second(99))

  expect report.incidents == Map.of_pairs([
    (:of_feed(:feed_lost, "a:1"), Span { from: second(0), to: second(13), count: 2 }),
    (:feed_lost, Span { from: second(1), to: second(11), count: 1 }),
    (:of_feed(:feed_lost, "b:1"), Span { from: second(2), to: second(12), count: 1 }),
    (:of_feed(:feed_lost, "A:1"), Span { from: second(4), to: second(14), count: 1 }),
    (:of_feed(:unreadable_line, "a:1"), Span { from: second(99), to: second(99), count: 1 }),
  ])
}
