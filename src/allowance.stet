// Divides the disk allowance. The largest possible ledger is paid for first, so that a full buffer
// can still record a gap, and then some spare room. What's left becomes slots for segments.
import ./samples
import ./segments

// With this many, a full buffer always holds something older than the samples that are arriving.
pub const min_slots = 4

// This many files that can't be removed are left out of the allowance. It's as many as one bad
// block of ext4's inodes would spoil.
pub const max_stuck_files = 16

const block_bytes = 4096

// A segment, and its entry in the folder. An entry takes 32 bytes on ext4, but the folder's blocks
// split and never merge, so after many segments have come and gone they're less than half full.
const slot_bytes = segments.max_bytes + 128

// Upper bounds on one encoded gap, and on all that a ledger has besides gaps, samples and the
// incidents of feeds.
const gap_bytes = samples.max_channel_bytes + 40
const ledger_overhead = 1024

// A report always has room for about four feeds, so changing those doesn't shrink a full buffer.
const min_feed_bytes = 512

// A ledger has two reports at most, of which one is in the outbox. Each report has its own gaps,
// those of one withdrawn batch, and `feed_bytes` for the incidents of feeds. This counts one batch
// of samples, and `peak_bytes` says where a second one fits.
pub fn max_ledger_bytes(max_gaps: Int, feed_bytes: Int) -> Int {
  report_bytes = 2 * max_gaps * gap_bytes + max(feed_bytes, min_feed_bytes)
  (ledger_overhead + segments.max_bytes + 2 * report_bytes).round_up(block_bytes)
}

pub type Allowance {
  pub readonly slots: Int,
  // All that the smallest buffer needs, and so how much is held in case the disk fills.
  pub readonly spare_bytes: Size,
  // How many gaps there's room for in each of the ledger's lists.
  pub readonly max_gaps: ProofOnly<Int>,
}
  claim @slots >= min_slots

// The most that a buffer's folder takes: its full segments with their entries, its own first block,
// and two ledgers, for the moment when one replaces the other.
//
// A batch keeps its slot but has no file. So when a critical batch goes past a routine one, their
// two slots pay for the second batch in each of the ledgers. Neither report has a withdrawal then,
// which leaves room for the batch's file too, should a kill keep that from being removed.
spec fn peak_bytes(slots: Int, max_gaps: Int, feed_bytes: Int) -> Int {
  slots * (segments.max_bytes.round_up(4096) + 128)
    + 4096
    + 2 * max_ledger_bytes(max_gaps, feed_bytes)
}

spec fn spare_for(max_gaps: Int, feed_bytes: Int) -> Int {
  peak_bytes(4, max_gaps, feed_bytes).round_up(4096)
}

pub data TooSmall { needed_bytes: Int }

TooSmall is Shown {
  fn text(self) -> LogLine {
    "these channels and feeds need an allowance of at least {@needed_bytes.ceil_div(1024)}K"
  }
}

pub fn Allowance.new(total_bytes: Int, max_gaps: Int, feed_bytes: Int) -> Allowance {
  require max_gaps >= 0
  claim fails
    == (peak_bytes(4, max_gaps, feed_bytes) + spare_for(max_gaps, feed_bytes) > total_bytes)
  claim if succeeds {
    result.spare_bytes == spare_for(max_gaps, feed_bytes) and result.max_gaps == max_gaps
  }

  // A full buffer fits in the allowance, and one more slot wouldn't.
  claim if succeeds {
    peak_bytes(result.slots, max_gaps, feed_bytes) + result.spare_bytes <= total_bytes
      and peak_bytes(result.slots + 1, max_gaps, feed_bytes) + result.spare_bytes > total_bytes
  }

  // While a file is saved, its old copy is on the disk too. The folder itself takes a block.
  ledger_bytes = 2 * max_ledger_bytes(max_gaps, feed_bytes) + block_bytes
  spare_bytes = (ledger_bytes + min_slots * slot_bytes).round_up(block_bytes)
  reserved_bytes = ledger_bytes + spare_bytes
  needed_bytes = reserved_bytes + min_slots * slot_bytes
  if total_bytes < needed_bytes { fail TooSmall { needed_bytes } }
  Allowance {
    slots: (total_bytes - reserved_bytes) / slot_bytes,
    spare_bytes,
    max_gaps: proof_only(max_gaps),
  }
}

// The disk may run short before the allowance does. Then the buffer stops growing while there's
// still room to record what it drops.
pub fn Allowance.has_free_slot(self, slots_used: Int, free_bytes: Int?) -> Bool {
  claim if result { slots_used < @slots }
  claim if not result {
    slots_used >= @slots
      or (slots_used >= min_slots and free_bytes is some(free) and free < @spare_bytes)
  }

  is_disk_short = free_bytes is some(free) and free < @spare_bytes
  slots_used < if is_disk_short { min_slots } else { @slots }
}
