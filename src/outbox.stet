// The batches that have been given a number, and that the office hasn't confirmed yet.
import bytes { Bytes }
import ./reports { Report }
import ./samples { Priority, Sample }

// Reports and the two priorities never share a batch, so that routine samples can be withdrawn
// without taking anything else with them.
pub type Contents = report(Report) | samples(Priority, List<Sample>)

pub data Batch {
  stream: Text,  // That of the run that numbered the batch.
  number: Int,
  contents: Contents,
  is_backlog: Bool = false,  // It has samples, and none was live when it was numbered.
}

pub fn Batch.holds(self, priority: Priority) -> Bool {
  @contents is :samples(held, _) and held == priority
}

pub type Outbox { pub readonly batches: List<Batch> = [], pub readonly next_number: Int = 1 }
  claim every batch in @batches { batch.number < @next_number }
  claim every i in 1..@batches.size { @batches[i - 1].number < @batches[i].number }
  claim every method { @continues(old self) }

// A batch is either exactly as it was, or has a number that has never been used.
pub spec fn Outbox.continues(self, earlier: Outbox) -> Bool {
  @next_number >= earlier.next_number and every batch in @batches {
    batch.number >= earlier.next_number or any was in earlier.batches { identical(was, batch) }
  }
}

pub Outbox is Bytes

pub fn Outbox.new() -> Outbox { Outbox {} }

pub fn Outbox.of(take batches: List<Batch>, next_number: Int) -> Outbox {
  proved require every batch in batches { batch.number < next_number }
  proved require every i in 1..batches.size { batches[i - 1].number < batches[i].number }

  Outbox { batches, next_number }
}

pub fn Outbox.has_routine_batch(self) -> Bool { @batches.any(batch => batch.holds(:routine)) }

// Reports and critical samples go in order, and ahead of a routine batch, even an older one.
pub fn Outbox.next_to_try(self, may_try_routine: Bool) -> Batch? {
  claim if result is some(next) and next.contents is :samples(:routine, _) {
    may_try_routine and every batch in @batches { batch.contents is :samples(:routine, _) }
  }

  claim if result is none {
    every batch in @batches {
      batch.contents is :samples(:routine, _) and not may_try_routine
    }
  }

  if @batches.first_where(batch => not batch.holds(:routine)) is some(first) { return first }
  if may_try_routine { copy @batches.first() } else { none }
}

pub fn Outbox.add(edit self, stream: Str, take contents: Contents, is_backlog: Bool = false) {
  @batches.push(Batch { stream, number: @next_number, contents, is_backlog })
  @next_number += 1
}

pub fn Outbox.remove(edit self, at: Int) -> Batch {
  require 0 <= at < @batches.size

  @batches.remove(at)
}
