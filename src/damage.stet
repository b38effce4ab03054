// Getting past segments that are damaged or missing.
//
// There may be thousands, and they mustn't hold up an alarm or a stop. So those that follow one
// another are let go together, and every search for a sound one is cut short. If the next batch
// can't be found in time, the ledger lets live alarms bypass the damage.
//
// Only the functions with `commit` in their names save the ledger or remove a segment's file.
part of store

// Removing a file can take far longer than finding that it's damaged.
const max_lost_at_once = 512

// How long a search goes on before other work gets a chance.
const search_time = 250ms

data Search { stop_at: MonotonicTime }

fn Search.begin() -> Search { Search { stop_at: Clock.monotonic() + search_time } }

fn Search.is_out_of_time(self) -> Bool { Clock.monotonic() >= @stop_at }

// ## Loading one segment

type Found = sound(List<Sample>) | lost(List<Segment>)

// A segment that can't be loaded is reported and let go, along with the damaged ones that follow
// it, for the caller to commit.
fn Store.load_or_let_go(edit self, segment: Segment) -> Found {
  proved require @ledger.is_waiting(segment)
  claim never uses Store.commit
  claim if succeeds {
    any Store.load(_, loaded) returned held {
      loaded == segment and if result is :sound(samples) { held == samples } else { held is none }
    }
  }

  claim identical(self, Store { ..old self, ledger: @ledger })
  claim identical(@ledger.outbox, old @ledger.outbox)
  claim segment.priority is :critical or @ledger.critical == old @ledger.critical
  claim if succeeds {
    if result is :lost(_) {
      @ledger.slots_held() < (old @ledger).slots_held()
        and @ledger.report.incidents.has(:damaged_file)
    } else {
      identical(self, old self)
    }
  }

  // No segment is written off unless its own file was found wanting.
  claim before Ledger.write_off(_, first, last, _) {
    every number in first.number..=last {
      Store.load(segment: Segment { ..first, number }) returned none
    }
  }

  search = Search.begin()  // Giving up on the first file may use up all of its time.
  if @load(segment) is some(held) { return :sound(held) }

  // A number that has gone early has no file, so it doesn't end the search.
  var lost: List<Segment> = [segment]
  for number in segment.number + 1..@ledger.waiting(segment.priority).end {
    next = Segment { ..segment, number }
    if lost.size == max_lost_at_once or search.is_out_of_time() { break }
    if @load(next) is not none { break }
    lost.push(next)
  }

  count = @ledger.write_off(segment, segment.number + lost.size - 1, Clock.now())
  if count == 1 {
    Log.line("{segments.name(segment)} is damaged or missing, so its samples are lost")
  } else {
    Log.line("{count} segments from {segments.name(segment)} on are damaged or missing, and lost")
  }

  :lost(lost)
}

// Returns none if the segment was lost.
fn Store.load_or_commit_loss(edit self, segment: Segment) -> List<Sample>? {
  proved require @ledger.is_waiting(segment)
  claim if succeeds {
    any Store.load(_, loaded) returned held { loaded == segment and held == result }
  }

  claim identical(self, Store { ..old self, ledger: @ledger })
  claim identical(@ledger.outbox, old @ledger.outbox)
  claim if succeeds {
    if result is none {
      @ledger.report.incidents.has(:damaged_file)
        and last Store.commit(saved, _) returned _
        and identical(saved.ledger, @ledger)
    } else {
      identical(self, old self)
    }
  }

  match @load_or_let_go(segment) {
    :sound(held) => held
    :lost(damaged) => {
      @commit(damaged)
      none
    }
  }
}

// ## Finding the next to send

// The ledger's `next_to_send` at one time, and its samples. With no segment, there are none.
data Next { chosen_at: MonotonicTime, segment: Segment? = none, samples: List<Sample> = [] }

// Returns none if damaged segments use up its time. Live alarms then bypass the rest of them.
fn Store.load_next_or_commit_losses(edit self) -> Next? {
  claim identical(@ledger.outbox, old @ledger.outbox)

  // Only damaged segments can cost anybody a turn, or their place in the queue.
  claim before Ledger.bypass_damage(_, _, last_damaged) {
    last Store.load_or_commit_loss returned none
      and if last_damaged is some(number) {
        last Store.load(_, segment) returned none
          and segment == Segment { priority: :critical, number }
      }
  }

  search = Search.begin()
  loop {
    chosen_at = Clock.monotonic()
    segment = @ledger.next_to_send(chosen_at) else return Next { chosen_at }
    if @load_or_commit_loss(segment) is some(samples) {
      return Next { chosen_at, segment, samples }
    }

    if search.is_out_of_time() { break }
  }

  now = Clock.monotonic()
  @ledger.bypass_damage(now, @last_damaged_among_alarms(now))
  none
}

// The damaged segments may be live alarms too, which a new one would have to wait behind. So this
// looks back from the newest critical segment, unless the damage has been bypassed already.
fn Store.last_damaged_among_alarms(self, now: MonotonicTime) -> Int? {
  oldest = try @ledger.critical.oldest_of(:live, now)
  if oldest < @ledger.critical.past_damage { return none }

  search = Search.begin()
  for number in reverse oldest..@ledger.critical.end {
    if search.is_out_of_time() { break }
    if @load(Segment { priority: :critical, number }) is none { return number }
  }

  none
}
