import ./samples { Sample }

// Each sample is dated when it's read.
fn act_as_feed() {
  for _ in 0..4 {
    _ = tasks.sleep(1s)
    send(:sample(Sample { time: Clock.now(), channel: "depth", value: "1" }))
  }
}

fn act_as_slow_keeper() -> List<Event> {
  var received = List<Event>()
  while receive(forever) is some(more) {
    received.append(more)
    _ = tasks.sleep(5s)
  }

  received
}

test "no time gets ahead of a sample that was read before it, however long that waits for room" {
  with Inbox = queue.Queue<Event>.new(each(1, 2)), Sending = SendTimes {} {
    (received, _) = simulate(only: [], () => tasks.all(act_as_slow_keeper, () => {
      _ = tasks.all(
        () => tasks.limit_waits(2m, () => track_reading(2s)),
        () => tasks.each_index(3, _ => act_as_feed()),
      )
      close()
    }))

    var vouched_until = Moment.epoch()
    for event in received {
      if event is :read_until(time) { vouched_until = max(vouched_until, time) }
      if event is :sample(sample) { expect sample.time >= vouched_until }
    }

    expect received.count(event => event is :sample(_)) == 12
    expect received.last() is some(:read_until(_))
  }
}
