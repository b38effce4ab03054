import ./fixtures { instant, reading, rig_marks, second }

fn ledger_with(routine: Int, critical: Int) -> Ledger {
  var ledger = Ledger.new()
  for _ in 0..routine { ledger.add_segment(:routine, instant(0)) }
  for _ in 0..critical { ledger.add_segment(:critical, instant(0)) }
  ledger
}

fn Ledger.numbers(self) -> List<Int> { @outbox.batches.map(batch => batch.number) }

test "critical samples are sent first, and then the oldest" {
  var ledger = ledger_with(routine: 2, critical: 2), order = ""
  while ledger.next_to_send(instant(0)) is some(segment) {
    ledger.seal("s", [reading("depth", 0)], instant(0))
    number = ledger.outbox.batches[0].number
    order.add("{number}:{segment.priority.name}{segment.number} ")
    ledger.confirm(number)
  }

  expect order == "1:critical0 2:critical1 3:routine0 4:routine1 "
}

// Segments 0 and 1 of each priority are backlog, and the rest are live.
fn ledger_with_both(routine: Int, critical: Int) -> Ledger {
  var ledger = ledger_with(routine: 2, critical: 2)
  for _ in 2..routine { ledger.add_segment(:routine, instant(60)) }
  for _ in 2..critical { ledger.add_segment(:critical, instant(60)) }
  ledger
}

// Returns a word for each batch of samples, which has a star if it's backlog.
fn Ledger.send(edit self, count: Int, now: MonotonicTime = instant(0)) -> Text {
  var words = List<Text>()
  while words.size < count and @next_to_send(now) is some(segment) {
    @seal("s", [reading("depth", 0)], now)
    star = if @outbox.batches.last()?.is_backlog == true { "*" } else { "" }
    words.push("{segment.priority.name}{segment.number}{star}")
    for number in @numbers() { @confirm(number) }
  }

  words.join(" ")
}

test "live and backlog take turns, each in its own order, and a report takes no turn" {
  var ledger = ledger_with_both(routine: 6, critical: 4)
  expect ledger.send(3) == "critical2 critical0* critical3"
  ledger.note(:feed_lost, second(0), second(0))
  expect ledger.send(9) == "critical1* routine2 routine0* routine3 routine1* routine4 routine5"
}

test "a live segment that isn't sent in time joins the backlog, behind the older ones" {
  var ledger = ledger_with_both(routine: 2, critical: 5)
  expect ledger.send(1) == "critical2"
  ledger.add_segment(:routine, instant(61))
  expect ledger.send(9, instant(60))
    == "critical0* routine2 critical1* critical3* critical4* routine0* routine1*"
}

test "a report goes ahead of the samples, and later news waits for the next one" {
  var ledger = ledger_with(routine: 0, critical: 1)
  ledger.note(:restarted, second(0), second(0))
  ledger.seal("s", [reading("alarm", 0)], instant(0))
  ledger.note(:feed_lost, second(1), second(1))

  expect ledger.outbox.batches[0].contents is :report(sent) and sent.incidents.size == 1
  expect ledger.outbox.batches[1].holds(:critical)
  expect ledger.report.incidents.keys() == [:feed_lost]
}

test "confirming a batch again changes nothing" {
  var ledger = ledger_with(routine: 1, critical: 0)
  ledger.note(:restarted, second(0), second(0))
  ledger.seal("s", [reading("depth", 0)], instant(0))
  for _ in 0..2 { ledger.confirm(1) }
  expect ledger.numbers() == [2]
}

test "routine segments are dropped first, then the routine batch, and only then critical ones" {
  var ledger = ledger_with(routine: 2, critical: 0)
  ledger.seal("s", [reading("depth", 0)], instant(0))
  ledger.add_segment(:critical, instant(0))
  expect ledger.slots_used() == 3

  expect ledger.next_to_drop(:critical) == :segment(Segment { priority: :routine, number: 1 })
  ledger.drop_next(:critical, [reading("depth", 1)], rig_marks)

  expect ledger.next_to_drop(:critical) == :batch(0)
  ledger.drop_next(:critical, [], rig_marks)

  expect ledger.next_to_drop(:routine) == :arrivals
  expect ledger.next_to_drop(:critical) == :segment(Segment { priority: :critical, number: 0 })
  ledger.drop_next(:critical, [reading("alarm", 2)], rig_marks)

  expect ledger.slots_used() == 0
  expect ledger.report.gaps.by_channel.keys() == ["depth", "alarm"]
  expect ledger.report.withdrawn.map(withdrawal => withdrawal.batch) == [1]
}

test "a withdrawn batch's number isn't used again, and its late confirmation is ignored" {
  var ledger = ledger_with(routine: 1, critical: 0)
  ledger.seal("s", [reading("depth", 0)], instant(0))
  ledger.drop_next(:critical, [], rig_marks)
  ledger.seal("s", [], instant(0))
  ledger.confirm(1)
  expect ledger.numbers() == [2]
}
