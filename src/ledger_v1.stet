// The ledger as it was saved when a folder had one stream for all of its runs.
import bytes { Bytes }
import ./outbox { Batch, Contents, Outbox }
import ./reports { Gaps, Incident, Report, Span, Withdrawal }
import ./samples { Priority, Sample }
import ./waiting { Extent }

pub data LedgerV1 {
  stream: Text,
  outbox: OutboxV1,
  routine: Extent = Extent {},
  critical: Extent = Extent {},
  report: ReportV1 = ReportV1 {},
  has_critical_caught_up: Bool = false,
}

pub LedgerV1 is Bytes

pub type OutboxV1 { batches: List<BatchV1> = [], next_number: Int = 1 }
  claim every batch in @batches { batch.number < @next_number }
  claim every i in 1..@batches.size { @batches[i - 1].number < @batches[i].number }

pub OutboxV1 is Bytes

data BatchV1 { number: Int, contents: ContentsV1 }
type ContentsV1 = report(ReportV1) | samples(Priority, List<Sample>)

pub data ReportV1 {
  gaps: Gaps = Gaps {},
  withdrawn: List<WithdrawalV1> = [],
  incidents: Map<Incident, Span> = Map(),
}

pub data WithdrawalV1 { batch: Int, gaps: Gaps }

pub fn OutboxV1.in_stream(self, stream: Str) -> Outbox {
  Outbox.of(@batches.map(batch => batch.in_stream(stream)), @next_number)
}

fn BatchV1.in_stream(self, stream: Str) -> Batch {
  contents: Contents = match @contents {
    :report(report) => :report(report.in_stream(stream))
    :samples(priority, held) => :samples(priority, held)
  }

  Batch { stream, number: @number, contents }
}

pub fn ReportV1.in_stream(self, stream: Str) -> Report {
  withdrawn = @withdrawn.map(gone => Withdrawal { stream, batch: gone.batch, gaps: gone.gaps })
  Report { gaps: @gaps, withdrawn, incidents: @incidents }
}
