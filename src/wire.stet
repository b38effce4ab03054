// A batch as the office sees it. The body depends on nothing but what's saved in the ledger, so
// it's the same at every try. Don't add the time of sending, or anything from the options.
import json { Json }
import ./outbox { Batch }
import ./reports { Gaps, Incident }
import ./samples { Sample }

data Body is Json {
  stream: Text,
  batch: Int,
  samples: List<Sample> = [],
  gaps: List<GapEntry> = [],
  incidents: List<IncidentEntry> = [],
}

data GapEntry { channel: Text, from: Moment, to: Moment, count: Int, withdrawn_batch: Int? }
data IncidentEntry { kind: Incident, from: Moment, to: Moment, count: Int }

pub fn encode(stream: Str, batch: Batch) -> Text {
  var body = Body { stream, batch: batch.number }
  match batch.contents {
    :samples(_, held) => body.samples = held
    :report(report) => {
      for withdrawal in report.withdrawn {
        body.gaps.append(gap_entries(withdrawal.gaps, withdrawal.batch))
      }

      body.gaps.append(gap_entries(report.gaps, none))
      body.incidents = report.incidents.map((kind, span) => {
        IncidentEntry { kind, from: span.from, to: span.to, count: span.count }
      })
    }
  }

  json.encode(body)
}

fn gap_entries(gaps: Gaps, withdrawn_batch: Int?) -> List<GapEntry> {
  gaps.by_channel.map((channel, span) => {
    GapEntry { channel, from: span.from, to: span.to, count: span.count, withdrawn_batch }
  })
}
