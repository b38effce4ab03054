// The office's web service. README.md describes its side of the exchange.
import json { Json }
import settings
import web
import ./outbox { Batch }
import ./wire

const max_reply_bytes = 64 * 1024

// This is enough for a batch at 300 bit/s, and ends a reply that trickles in for ever.
const longest_try = 1h

pub type Office { api: web.Client }

pub fn Office.new(url: Url, timeout: Duration) -> Office {
  // Without this, a TLS handshake gets 10 s at most. The client never gives one more than 25 s.
  network = web.Network { connect_timeout: timeout }
  var api = web.Client { site: web.site(url), timeout, network }
  if settings.has("OFFICE_TOKEN") { api.auth = web.bearer_from_env("OFFICE_TOKEN", url) }
  Office { api }
}

data Receipt is Json { stored: Int }

pub data Unconfirmed { reason: Text }

// Makes one try. A 2xx alone confirms nothing, since a satellite modem's own page may have one.
pub fn Office.post(self, batch: Batch) {
  claim before web.Client.open(_, _, request, _) {
    request.body is :json(text) and text == wire.encode(batch)
  }

  claim if succeeds {
    any web.Client.open(_, _, _, _) returned answer { 200 <= answer.response.status <= 299 }
      and any read_reply(_) returned reply {
        json.try_decode<Receipt>(reply)?.stored == batch.number
      }
  }

  key = "{batch.stream}-{batch.number}"
  body = wire.encode(batch)
  call = web.Request {
    method: "POST",
    headers: [("idempotency-key", key)],
    body: :json(body),
    max_body: max_reply_bytes,
    allow_close_delimited: true,  // A receipt that's cut short isn't JSON, so it confirms nothing.
  }

  // Unlike `send`, this times out only on silence, so a slow link may take as long as it needs.
  var answer = @api.open("/batches", call, longest_try) catch sent { fail unconfirmed(sent) }
  if json.try_decode<Receipt>(read_reply(edit answer)) != Receipt { stored: batch.number } {
    fail Unconfirmed { reason: "the reply isn't a receipt for this batch" }
  }
}

fn read_reply(edit answer: web.Call) -> Text {
  var reply = List<u8>(), piece = List<u8>()
  while (answer.next(edit piece) catch sent { fail unconfirmed(sent) }) { reply.extend(piece) }
  reply.utf8_lossy()
}

fn unconfirmed(sent: web.SendResult) -> Unconfirmed {
  if sent is :response(response) {
    return Unconfirmed { reason: "the office answered {response.status}" }
  }

  Unconfirmed { reason: sent.describe() }
}
