import ./fixtures { reading }

fn post_seventh(edit http: web.FakeHttp) {
  office = Office { api: web.Client { site: web.site("https://office.example/rigs/12") } }
  batch = Batch { stream: "s", number: 7, contents: :samples(:routine, [reading("depth", 1)]) }
  with Http = edit http { office.post(batch) }
}

test "a receipt with the batch's number confirms it" {
  var http = web.FakeHttp { replies: [web.reply(each(200, 201), `{"stored": 7}`)] }
  post_seventh(edit http)
  expect http.sent[0].header("idempotency-key") == "s-7"
}

test "no other reply does" {
  reply = each(
    web.reply(200, "<html>Sign in to use this link</html>"),
    web.reply(200, `{"stored": 6}`),
    web.reply(204),
    web.reply(302),
    web.reply(409, `{"stored": 7}`),
    web.reply(503),
  )
  var http = web.FakeHttp { replies: [reply] }
  expect post_seventh(edit http) fails Unconfirmed { .. }
}
