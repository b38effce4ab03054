// The running forwarder. One task owns the store, one talks to the office, and one reads each feed,
// so a dead link or a quiet feed holds up nothing else.
import backoff
import queue
import settings
import tasks
import ./events { Event, Inbox, SendTimes, Sending }
import ./feeds
import ./ledger { Ledger }
import ./office { Office }
import ./outbox { Batch }
import ./reports { Incident }
import ./samples { Sample }
import ./store { Store }

// Arrivals are saved together, to spare the disk. This is also how much a power cut can lose.
const save_interval = 1s
const max_unsaved = 4096

// After a power cut, the last time that was saved may be a minute old at most. This leaves some of
// that minute for a slow save.
const reading_interval = 20s

// A feed that isn't read for this long may have thrown samples away, so the office is told.
const stall_threshold = 5s

// How long the keeper waits for events between its searches past damaged segments. With no wait at
// all, it wouldn't be given any.
const search_pause = 10ms

const first_pause = 1s
const longest_pause = 1m

// Carries one batch at a time from the keeper to the sender, for one try.
shared port Handover = queue.Queue<Batch> { handle }

fn handover(take request: queue.Request<Batch>) -> queue.Response<Batch> {
  Handover.handle(request)
}

// Runs until the task is canceled. That stops the feeds and the sender, and the keeper then saves
// what they had passed on. A batch that was on its way stays in the outbox for the next run.
pub fn run(
  take buffer: Store,
  sources: [settings.Peer],
  feed_timeout: Duration,
  destination: Office,
) {
  claim never uses Ledger.confirm except [Keeper.handle]

  marks = copy buffer.marks
  var keeper = Keeper { store: buffer }
  with Inbox = queue.Queue<Event>.new(events.max_waiting),
      Sending = SendTimes {},
      Handover = queue.Queue<Batch>.new(1) {
    _ = tasks.all(
      () => tasks.uncanceled(forever, () => keeper.run()),
      () => {
        (stopped_at, _, _) = tasks.all(
          () => events.track_reading(reading_interval),
          () => send_batches(destination),
          () => tasks.each_index(sources.size, i => feeds.follow(sources[i], feed_timeout, marks)),
        )
        events.send(:read_until(stopped_at))
        events.close()
      },
    )
  }
}

// How the tries of one batch have gone.
type Tries { number: Int?, pauses: backoff.Backoff, trouble: Text? = none }

fn Tries.new(number: Int?) -> Tries {
  Tries { number, pauses: backoff.Backoff.new(Int.max_value(), first_pause, longest_pause) }
}

// No answer makes this give up on a batch, since even a refusal may be mended at the office.
fn send_batches(destination: Office) {
  claim before events.send(event) {
    if event is :confirmed(number) {
      last Office.post(_, posted) returned _ and posted.number == number
    }
  }

  var routine_tries = Tries.new(none), other_tries = Tries.new(none)
  while queue.pop(handover) is :ok(batch) {
    edit tries = if batch.holds(:routine) { routine_tries } else { other_tries }
    if tries.number != batch.number { tries = Tries.new(batch.number) }

    destination.post(batch) catch e {
      if tasks.is_canceled() { return }
      if tries.trouble != e.reason {
        Log.line("batch {batch.number} will be tried again: {e.reason}")
      }

      tries.trouble = e.reason
      if batch.holds(:routine) {
        events.send(:set_aside(Clock.monotonic() + tries.pauses.next_delay()))
      } else {
        if not tries.pauses.wait() { return }
        events.send(:ready_to_retry)
      }

      continue
    }

    if tries.trouble is not none { Log.line("the office is taking batches again") }
    events.send(:confirmed(batch.number))
  }
}

type Keeper {
  store: Store,
  unsaved_samples: List<Sample> = [],
  unsaved_incidents: List<(Incident, Moment, Moment)> = [],
  unsaved_read_until: Moment? = none,
  save_due: MonotonicTime? = none,
  is_sender_busy: Bool = false,
  // Whether this round ends with a try of the routine batch, if there is one.
  may_try_routine: Bool = false,
  routine_pause_end: MonotonicTime? = none,
  is_catching_up: Bool = false,
  warned_channels: Set<Text> = Set(),
}

fn Keeper.run(edit self) {
  @step([])
  while events.receive(@time_until_step()) is some(received) { @step(received) }
  @save()
}

fn Keeper.step(edit self, received: [Event]) {
  started = Clock.monotonic()
  for event in received { @handle(event) }
  if time_until(@save_due) <= 0s or @unsaved_count() >= max_unsaved { @save() }
  @offer_batch()

  time_taken = Clock.monotonic() - started
  if time_taken >= stall_threshold { @handle(events.incident(:disk_stalled, time_taken)) }
  if @save_due is none and @unsaved_count() > 0 { @save_due = started + save_interval }
}

fn Keeper.time_until_step(self) -> Duration {
  if @is_sender_busy { return time_until(@save_due) }
  if @store.can_fill_outbox() { return search_pause }
  min(time_until(@save_due), time_until(@routine_pause_end))
}

fn time_until(due: MonotonicTime?) -> Duration {
  if due is some(time) { time - Clock.monotonic() } else { forever }
}

fn Keeper.unsaved_count(self) -> Int {
  @unsaved_samples.size + @unsaved_incidents.size + Int(@unsaved_read_until is not none)
}

fn Keeper.handle(edit self, event: Event) {
  // A batch is forgotten only at the sender's word that the office has stored it.
  claim before Ledger.confirm(_, forgotten) { event is :confirmed(number) and number == forgotten }

  match event {
    :sample(sample) => {
      @warn_if_unmarked(sample.channel)
      @unsaved_samples.push(sample)
    }
    :incident(kind, from, to) => @unsaved_incidents.push((kind, from, to))
    :read_until(time) => @unsaved_read_until = time
    :confirmed(number) => {
      was_backlog =
        @store.ledger.outbox.batches.any(batch => batch.number == number and batch.is_backlog)
      @store.confirm(number)
      @log_progress(was_backlog)
      @is_sender_busy = false
    }
    :ready_to_retry => @end_failed_try()
    :set_aside(until) => {
      @routine_pause_end = until
      @end_failed_try()
    }
  }
}

// Alarms may have gathered meanwhile, so the routine batch has to wait for another round.
fn Keeper.end_failed_try(edit self) {
  @is_sender_busy = false
  @may_try_routine = false
}

// Every way for the last of the backlog to go, even a drop, ends with a confirmation.
fn Keeper.log_progress(edit self, was_backlog: Bool) {
  if not (was_backlog or @is_catching_up) or @store.live_for == 0s { return }
  is_behind = @store.ledger.is_behind(Clock.monotonic())
  if is_behind == replace(edit @is_catching_up, is_behind) { return }
  if is_behind { Log.line("catching up on the backlog") } else { Log.line("no backlog is left") }
}

fn Keeper.warn_if_unmarked(edit self, channel: Str) {
  if @store.marks.has(channel) or @warned_channels.size >= reports.max_unmarked_gaps { return }
  if @warned_channels.add(channel) { Log.line("channel {channel} isn't marked, so it's routine") }
}

fn Keeper.save(edit self) {
  // The time vouches for the samples that came before it, so they're saved first.
  claim before Store.note(_, _, _) {
    last Store.add(_, added) returned _ and added == old @unsaved_samples
  }

  @store.add(replace(edit @unsaved_samples, []))
  @store.note(replace(edit @unsaved_incidents, []), @unsaved_read_until.take())
  @save_due = none
}

// The sender asks again for each try, so it doesn't go on with a batch that has been withdrawn.
fn Keeper.offer_batch(edit self) {
  if @is_sender_busy { return }
  if @next_to_try() is none { @start_round() }
  batch = @next_to_try() else return
  if not queue.try_put(handover, batch) { panic("an idle sender has taken its last batch") }
  @is_sender_busy = true
}

fn Keeper.next_to_try(self) -> Batch? { @store.ledger.outbox.next_to_try(@may_try_routine) }

// Where the next try stands, for a routine batch that's left from an earlier round or run.
type Retry = unneeded | pausing | due

fn Keeper.routine_retry(self, now: MonotonicTime) -> Retry {
  if not @store.ledger.outbox.has_routine_batch() { return :unneeded }
  if @routine_pause_end is some(end) and now < end { :pausing } else { :due }
}

// A round is the report and one new batch of samples. A retry that's due takes the round's place if
// nothing goes ahead of it, or else ends the round if that leaves no samples ahead of it. Alarms
// that come during the round then wait for it, or a trickle of them could put it off for ever.
fn Keeper.start_round(edit self) {
  now = Clock.monotonic()

  // What has only just been read goes ahead of a retry too. Saving it may withdraw the batch.
  if @routine_retry(now) is :due { @save() }

  retry = @routine_retry(now)
  is_retry_first =
    retry is :due and @store.ledger.report.is_empty() and not @store.has_samples_ahead_of_retry()
  if not is_retry_first { @store.fill_outbox() }

  @may_try_routine = match retry {
    :unneeded => true  // Any routine batch is this round's own.
    :pausing => false
    :due => is_retry_first or not @store.has_samples_ahead_of_retry()
  }

  if @may_try_routine { @routine_pause_end = none }
}
