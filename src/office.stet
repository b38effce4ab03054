// The office's web service. README.md describes its side of the exchange.
import json { Json }
import settings
import web
import ./outbox { Batch }
import ./wire

const max_reply_bytes = 64 * 1024

pub type Office { api: web.Client }

pub fn Office.new(url: Url, timeout: Duration) -> Office {
  var api = web.Client { site: web.site(url), timeout }
  if settings.has("OFFICE_TOKEN") { api.auth = web.bearer_from_env("OFFICE_TOKEN", url) }
  Office { api }
}

data Receipt is Json { stored: Int }

pub data Unconfirmed { reason: Text }

// Makes one try. A 2xx alone confirms nothing, since a satellite modem's own page may have one.
pub fn Office.post(self, stream: Str, batch: Batch) {
  claim before web.Client.send(_, _, request) {
    request.body is :json(text) and text == wire.encode(stream, batch)
  }

  claim if succeeds {
    any web.Client.send(_, _, _) returned :response(reply) {
      200 <= reply.status <= 299
        and json.try_decode<Receipt>(reply.lossy_text())?.stored == batch.number
    }
  }

  key = "{stream}-{batch.number}"
  body = wire.encode(stream, batch)
  call = web.Request {
    method: "POST",
    headers: [("idempotency-key", key)],
    body: :json(body),
    max_body: max_reply_bytes,
  }

  sent = @api.send("/batches", call)
  :response(response) = sent else fail Unconfirmed { reason: sent.describe() }
  if not response.ok() {
    fail Unconfirmed { reason: "the office answered {response.status}" }
  }

  if json.try_decode<Receipt>(response.lossy_text()) != Receipt { stored: batch.number } {
    fail Unconfirmed { reason: "the reply isn't a receipt for this batch" }
  }
}
