// What the feeds and the sender tell the one task that owns the store.
import queue
import tasks
import ./reports { Incident }
import ./samples { Sample }

pub type Event =
  | sample(Sample)
  | incident(Incident, from: Moment, to: Moment)
  | read_until(Moment)  // Whatever was read before this time is ahead of it in the inbox.
  | confirmed(batch: Int)
  | ready_to_retry                   // A report or a critical batch has failed, and had its pause.
  | set_aside(until: MonotonicTime)  // A routine batch has failed, and its pause is just beginning.

// When this many are waiting, as they will be if the disk stalls, the feeds are no longer read.
pub const max_waiting = 4096

pub shared port Inbox = queue.Queue<Event> { handle }

fn inbox(take request: queue.Request<Event>) -> queue.Response<Event> { Inbox.handle(request) }

// When each event that isn't in the inbox yet was sent. Those that wait for room may get it in any
// order.
pub data SendTimes { times: List<Moment> = [] }

pub shared port Sending = SendTimes { add, remove, earliest }

pub fn SendTimes.add(edit self, time: Moment) { @times.push(time) }

pub fn SendTimes.remove(edit self, time: Moment) {
  _ = @times.swap_remove(@times.find(time) else panic("only a time that was added is removed"))
}

pub fn SendTimes.earliest(self) -> Moment? { @times.min() }

// Waits for room even in a canceled task, so that stopping loses no sample that has been read.
pub fn send(take event: Event) {
  now = Clock.now()
  Sending.add(now)
  is_sent = tasks.uncanceled(forever, () => queue.put(inbox, event))
  Sending.remove(now)
  if not is_sent {
    panic("the inbox is closed only after its senders have ended")
  }
}

// Says at each interval how far the reading has got, until the task is canceled. Returns how far it
// had got then.
pub fn track_reading(interval: Duration) -> Moment {
  while tasks.sleep(interval) is :woke and queue.put(inbox, :read_until(sent_until())) {}
  sent_until()
}

fn sent_until() -> Moment { Sending.earliest() else Clock.now() }

// An incident that ends now.
pub fn incident(kind: Incident, lasted: Duration = 0s) -> Event {
  now = Clock.now()
  :incident(kind, now - lasted, now)
}

pub fn close() { queue.close(inbox) }

// Waits up to `limit` for some events, and returns none once there will be no more.
pub fn receive(limit: Duration) -> List<Event>? {
  match tasks.limit_waits(limit, () => queue.pop_many(inbox, max_waiting)) {
    :ok(received) => received
    :not_yet => List<Event>()
    :done => none
  }
}
