import ./fixtures { reading }

test "batches are numbered from 1, and a number isn't used again once its batch has gone" {
  var outbox = Outbox.new()
  outbox.add("s", :report(Report {}))
  outbox.add("s", :samples(:routine, [reading("depth", 1)]))
  expect outbox.remove(1).holds(:routine)

  outbox.add("s", :samples(:critical, [reading("alarm", 2)]))
  expect outbox.batches.map(batch => batch.number) == [1, 3]
  expect outbox.batches.map(batch => batch.holds(:critical)) == [false, true]
}

test "a routine batch is tried only when it may be, and after the others" {
  var outbox = Outbox.new()
  outbox.add("s", :samples(:routine, [reading("depth", 1)]))
  expect outbox.next_to_try(false) is none and outbox.next_to_try(true)?.number == 1

  outbox.add("s", :report(Report {}))
  outbox.add("s", :samples(:critical, [reading("alarm", 2)]))
  expect outbox.next_to_try(each(true, false))?.number == 2
}
