// A batch as the office sees it. The body depends on nothing but what's saved in the ledger, so
// it's the same at every try. Don't add the time of sending, or anything from the options.
import json { Json }
import ./outbox { Batch, Contents }
import ./reports { Gaps, Incident, Span }
import ./samples { Sample }

data Body is Json {
  stream: Text,
  batch: Int,
  // Left out unless it's true, so that an older folder's batches keep their bytes.
  backlog: Bool? = none,
  samples: List<Sample> = [],
  gaps: List<GapEntry> = [],
  incidents: List<IncidentEntry> = [],
}

data GapEntry {
  channel: Text,
  from: Moment,
  to: Moment,
  count: Int,
  withdrawn_batch: Int?,
  withdrawn_stream: Text?,  // Only if it isn't the report's own.
}

// `feed` is left out if there's none, so an older folder's reports keep their bytes.
data IncidentEntry { kind: IncidentKind, feed: Text?, from: Moment, to: Moment, count: Int }

type IncidentKind = restarted | feed_lost | unreadable_line | damaged_file | disk_stalled

fn kind_of(incident: Incident) -> IncidentKind {
  match incident {
    :restarted => :restarted
    :damaged_file => :damaged_file
    :disk_stalled => :disk_stalled
    :of_feed(:feed_lost, _) | :feed_lost => :feed_lost
    :of_feed(:unreadable_line, _) | :unreadable_line => :unreadable_line
  }
}

// The body has all of the contents, and no other samples, gaps or incidents.
spec fn Body.tells(self, contents: Contents) -> Bool {
  match contents {
    :samples(_, held) => @samples == held and @gaps.is_empty() and @incidents.is_empty()
    :report(report) => @samples.is_empty()
      and @gaps
        == report.withdrawn.flat_map(gone => {
          listed(gone.gaps, gone.batch, if gone.stream == @stream { none } else { gone.stream })
        }) + listed(report.gaps, none, none)
      and @incidents.size == report.incidents.size
      and every incident, span in report.incidents {
        any entry in @incidents {
          entry.is_about(incident)
            and span == Span { from: entry.from, to: entry.to, count: entry.count }
        }
      }
  }
}

spec fn IncidentEntry.is_about(self, incident: Incident) -> Bool {
  match incident {
    :of_feed(trouble, feed) => @kind.name == trouble.name and @feed == feed
    :restarted => @kind is :restarted and @feed is none
    :damaged_file => @kind is :damaged_file and @feed is none
    :disk_stalled => @kind is :disk_stalled and @feed is none
    :feed_lost => @kind is :feed_lost and @feed is none
    :unreadable_line => @kind is :unreadable_line and @feed is none
  }
}

spec fn listed(gaps: Gaps, withdrawn_batch: Int?, withdrawn_stream: Text?) -> [GapEntry] {
  gaps.by_channel.entry_list().map(gap => {
    span = gap.value
    GapEntry {
      channel: gap.key,
      from: span.from,
      to: span.to,
      count: span.count,
      withdrawn_batch,
      withdrawn_stream,
    }
  })
}

pub fn encode(batch: Batch) -> Text {
  claim json.try_decode<Body>(result) is some(read)
    and read.stream == batch.stream
    and read.batch == batch.number
    and read.backlog == (if batch.is_backlog { some(true) } else { none })
    and read.tells(batch.contents)

  var body = Body { stream: batch.stream, batch: batch.number }
  if batch.is_backlog { body.backlog = true }
  match batch.contents {
    :samples(_, held) => body.samples = held
    :report(report) => {
      withdrawn = report.withdrawn.flat_map(gone => {
        other_stream: Text? = if gone.stream == batch.stream { none } else { gone.stream }
        gap_entries(gone.gaps, gone.batch, other_stream)
      })

      body.gaps = withdrawn + gap_entries(report.gaps, none, none)
      body.incidents = report.incidents.map((incident, span) => {
        IncidentEntry {
          kind: kind_of(incident),
          feed: incident.feed(),
          from: span.from,
          to: span.to,
          count: span.count,
        }
      })
    }
  }

  json.encode(body)
}

fn gap_entries(gaps: Gaps, withdrawn_batch: Int?, withdrawn_stream: Text?) -> List<GapEntry> {
  gaps.by_channel.map((channel, span) => {
    GapEntry {
      channel,
      from: span.from,
      to: span.to,
      count: span.count,
      withdrawn_batch,
      withdrawn_stream,
    }
  })
}
