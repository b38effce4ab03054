// An office that behaves as README.md asks, and fails the test if a number ever changes its
// meaning. It reads the JSON with types of its own, so it shares no mistake with the forwarder.
import json { Json }
import server/scenarios { FakeResponse, PeerRequest, Peers }

pub data Reading { time: Moment, channel: Text, value: Text }

pub data Gap {
  channel: Text,
  from: Moment,
  to: Moment,
  count: Int,
  withdrawn_batch: Int? = none,
  withdrawn_stream: Text? = none,
}

pub data Incident { kind: Text, feed: Text?, from: Moment, to: Moment, count: Int }

pub data Posted is Json {
  stream: Text,
  batch: Int,
  backlog: Bool?,
  samples: List<Reading>,
  gaps: List<Gap>,
  incidents: List<Incident>,
}

pub shared type FakeOffice {
  pub bodies: Map<(Text, Int), Text> = Map(),
  pub stored: List<Posted> = [],
  pub stored_at: List<Moment> = [],
  // How long a receipt takes, once its batch is stored.
  pub receipt_delay: Duration = 0s,
  // If this is set, it's the answer to any batch with a NUL in a value.
  pub refusal: FakeResponse? = none,
  pub refused_at: List<Moment> = [],
  // If this is set, it's the answer to the next post, which isn't stored.
  pub next_answer: FakeResponse? = none,
}

pub FakeOffice is Peers {
  fn respond(edit self, request: PeerRequest) -> FakeResponse {
    expect request.route == ["POST", "batches"]
    posted = json.try_decode<Posted>(request.body) else panic("a batch is always readable")
    expect request.body.contains(`"backlog":`) == (posted.backlog == true)
    expect posted.backlog is none or not posted.samples.is_empty()
    expect request.body.count(`"feed":`) == posted.incidents.count(entry => {
      entry.feed is not none and entry.kind is "feed_lost" | "unreadable_line"
    })

    expect Set.of(posted.incidents.map(entry => (copy entry.kind, copy entry.feed))).size
      == posted.incidents.size
    expect @bodies.get_or_insert((copy posted.stream, posted.batch), request.body) == request.body
    if @next_answer.take() is some(answer) { return answer }
    if @refusal is some(refusal) and posted.samples.any(sample => sample.value.has(0)) {
      @refused_at.push(request.at)
      return refusal
    }

    if not @has_stored(posted.stream, posted.batch) {
      @stored.push(posted)
      @stored_at.push(request.at)
    }

    receipt = json.object().put("stored", posted.batch).finish()
    FakeResponse { body: receipt, delay_ms: @receipt_delay.ms() }
  }
}

fn FakeOffice.has_stored(self, stream: Str, number: Int) -> Bool {
  @stored.any(posted => posted.stream == stream and posted.batch == number)
}

pub fn FakeOffice.samples(self) -> List<Reading> { @stored.flat_map(posted => posted.samples) }

pub fn FakeOffice.values(self) -> Text { @samples().map(sample => copy sample.value).join(" ") }

// A withdrawn batch that arrived after all leaves no gap.
pub fn FakeOffice.gaps(self) -> List<Gap> {
  @stored.flat_map(posted => posted.gaps.filter(gap => {
    stream = gap.withdrawn_stream else posted.stream
    not (gap.withdrawn_batch is some(number) and @has_stored(stream, number))
  }))
}

pub fn FakeOffice.incidents(self, kind: Str) -> List<Incident> {
  @stored.flat_map(posted => posted.incidents).filter(incident => incident.kind == kind)
}
