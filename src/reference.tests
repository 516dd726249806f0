import client
import fake_net
import gzip
import test_peers
import ./scripted {
  Framing, db5, empty_body, hang_up, kept_open, limonene, outcome, pause, raw_reply, reply,
  reply_after, reset, respond, silence, then_close, wax, with_server,
}

with fake_net, Http = client.new_pool(quiet: true)

test "a reply's indices are rounded to hundredths, and its other fields are ignored" {
  compounds = `{"name":"Camphene","index":1071,"cas":"79-92-5"},{"name":"Hexanal","index":1083.456}`
  requests = with_server([reply("WAX", compounds)], server => {
    expect outcome(edit server) == "Camphene 1071.00, Hexanal 1083.46"
  })

  expect requests[0].target == "/compounds?phase=WAX&min=970&max=1130"
}

test "a phase's name can't change the query" {
  phase = "SE-30/OV 1&min=0"
  requests = with_server([reply(phase)], server => {
    expect outcome(edit server, Query { ..wax, phase }) == ""
  })

  expect requests[0].target == "/compounds?phase=SE-30%2FOV%201%26min%3D0&min=970&max=1130"
}

test "a reply for another phase is refused" {
  _ = with_server([reply("DB-5")], server => {
    expect outcome(edit server) == "the server answered for DB-5 instead"
  })
}

test "an unknown phase isn't taken for one with no compounds" {
  _ = with_server([respond(404)], server => { expect server.ask(wax) fails :unknown_phase })
}

test "a reply that can't be read is refused" {
  response = each(
    respond(200, "<html>"),
    respond(200, `{"phase":"WAX"}`),
    respond(200, `{"phase":"WAX","compounds":[{"name":"Hexanal"`),
    reply("WAX", `{"name":"Hexanal","index":null}`),
    reply("WAX", `{"name":" ","index":1083}`),
  )
  _ = with_server([response], server => { expect server.ask(wax) fails :wrong_form(_) })
}

test "an impossible index is refused" {
  compound = each(`{"name":"Hexanal","index":-1}`, `{"name":"Hexanal","index":1e30}`)
  _ = with_server([reply("WAX", compound)], server => {
    expect outcome(edit server) == "the server gave Hexanal an index that isn't 0 to 100000"
  })
}

test "a busy or broken server is tried three times" {
  _ = with_server([respond(503), reset, reply("WAX")], server => {
    expect outcome(edit server) == ""
  })
}

test "each passing failure is tried again" {
  first = each(respond(429), respond(502), respond(503), respond(504), hang_up, silence)
  _ = with_server([first, reply("WAX")], server => { expect outcome(edit server) == "" })
}

test "any other status is final, even with a good reply as its body" {
  response = respond(each(400, 401, 403, 500), empty_body)
  _ = with_server([response], server => { expect server.ask(wax) fails :call_failed(_) })
  _ = with_server([respond(301, empty_body)], server => {
    expect server.ask(wax) fails :redirected(301)
  })
}

test "a try gets 10 s" {
  _ = with_server([reply_after(9900)], server => { expect outcome(edit server) == "" })

  requests = with_server([reply_after(10_100), reply("WAX")], server => {
    expect outcome(edit server) == ""
  })

  expect 10_000 <= requests[1].at_ms - requests[0].at_ms <= 10_600
}

test "a request gets 2 minutes in all" {
  _ = with_server([pause(115), reply_after(4800)], server => { expect outcome(edit server) == "" })

  // The time runs out in the middle of the second try.
  _ = with_server([pause(115), reply_after(5200)], server => {
    start = Clock.monotonic()
    expect server.ask(wax) fails :call_failed(_)
    expect Clock.monotonic() - start <= 120_100ms
  })
}

test "a pause that's past the 2 minutes isn't waited for, or cut short" {
  _ = with_server([pause(each(121, 86_400))], server => {
    start = Clock.monotonic()
    expect server.ask(wax) fails :call_failed(_)
    expect Clock.monotonic() - start < 1s
  })
}

test "a later request isn't sent while over 2 minutes of a pause are left, and says why" {
  _ = with_server([pause(each(130, 86_400, 1_000_000))], server => {
    start = Clock.monotonic()
    expect server.ask(wax) fails :call_failed(_)
    expect outcome(edit server)
      == "it wasn't sent, since the server has asked for a pause of over 2 minutes"
    expect Clock.monotonic() - start < 1s
  })
}

test "Retry-After is obeyed on a 429, 502, 503 or 504, and ignored on any other status" {
  status = each(200..600)
  can_pause = [429, 502, 503, 504].has(status)
  script = List.filled(if can_pause { 3 } else { 1 }, pause(7, status)) + [reply("WAX")]
  requests = with_server(script, server => {
    expect outcome(edit server) != ""
    expect outcome(edit server) == ""
  })

  for i in 1..requests.size {
    gap = requests[i].at_ms - requests[i - 1].at_ms
    expect if can_pause { 7000 <= gap < 7100 } else { gap < 100 }
  }
}

// No one or two of these fall just short of 2 minutes, where the replies' own time would count.
table Asked | seconds: Int {
  short     | 3
  medium    | 58
  long      | 118
  limit     | 120
  over      | 121
}

table Busy    | status: Int {
  too_many    | 429
  bad_gateway | 502
  unavailable | 503
  timeout     | 504
}

test "a request waits out a pause of up to 2 minutes, and then has 2 minutes of its own" (
  replies: [[(Busy, Asked)?; 3]; 4],
) {
  // Each request has a reply for each of its tries, where none is an answer.
  var script = List<List<test_peers.Step>>(), expected = List<Text>(), pauses = List<Int>()
  for to_request in replies {
    if pauses.last() is some(left) and left > 120 {
      expected.push("unsent")
      continue
    }

    var ending = "failed", spent = 0
    for drawn in to_request {
      (busy, asked) = drawn else {
        script.push(reply("WAX"))
        pauses.push(0)
        ending = "answered"
        break
      }

      script.push(pause(asked.seconds, busy.status))
      pauses.push(asked.seconds)
      spent += asked.seconds
      if spent >= 120 { break }
    }

    expected.push(ending)
  }

  requests = with_server(script, each(2, 100), server => {
    for ending in expected {
      match ending {
        "answered" => expect outcome(edit server) == ""
        "failed" => expect server.ask(wax) fails :call_failed(_)
        else => expect server.ask(wax) fails :paused
      }
    }
  })

  for i in 1..requests.size {
    expect 0 <= requests[i].at_ms - requests[i - 1].at_ms - 1000 * pauses[i - 1] < 600
  }
}

test "a pause may be given as a date" {
  sent = raw_reply(each(Busy.all).status, "", :by_closing, [
    "retry-after: Fri, 01 Jan 2100 00:00:00 GMT",
  ])
  _ = with_server([then_close(sent)], server => {
    expect server.ask(wax) fails :call_failed(_)
    expect server.ask(wax) fails :paused
  })
}

test "neither the rate nor a pause is taken out of a request's 2 minutes" {
  script = [respond(503), respond(503), each(respond(503), respond(429), pause(120))]
  _ = with_server(script + [pause(115), reply_after(4800)], 1, server => {
    expect server.ask(wax) fails :call_failed(_)
    expect outcome(edit server) == ""
  })
}

test "each request has all its tries and keeps to the rate, however many failed before it" {
  script = List.filled(45, each(respond(503), respond(429), reset, silence)) + [reply("WAX")]
  requests = with_server(script, 1, server => {
    for _ in 0..15 { expect server.ask(wax) fails :call_failed(_) }
    expect outcome(edit server) == ""
  })

  for i in 1..requests.size { expect requests[i].at_ms - requests[i - 1].at_ms >= 1000 }
}

test "each request has its retries, however many needed one before it" {
  script = List.filled_by(200, i => if i % 2 == 0 { respond(502) } else { reply("WAX") })
  _ = with_server(script, server => for _ in 0..100 { expect outcome(edit server) == "" })
}

test "a request that's lost on a kept connection counts as a try, and against the rate" {
  requests = with_server(
    [kept_open(raw_reply(200, empty_body)), hang_up, hang_up, hang_up],
    1,
    server => {
      expect outcome(edit server) == ""
      expect server.ask(wax) fails :call_failed(_)
    },
  )

  for i in 1..requests.size { expect requests[i].at_ms - requests[i - 1].at_ms >= 1000 }
}

test "a 429 that asks for no pause holds back the next try or request for a second" {
  requests = with_server(List.filled(3, each(respond(429), pause(0))) + [reply("WAX")], server => {
    expect server.ask(wax) fails :call_failed(_)
    expect outcome(edit server) == ""
  })

  for i in 1..4 {
    expect 1000 <= requests[i].at_ms - requests[i - 1].at_ms < 1100
  }
}

test "no second holds more requests than the rate, counting retries" {
  rate = each(1, 3)
  script = List.filled_by(12, i => if i % 4 == 0 { respond(503) } else { reply("WAX") })
  requests =
    with_server(script, rate, server => for _ in 0..9 { expect outcome(edit server) == "" })
  for i in rate..requests.size { expect requests[i].at_ms - requests[i - rate].at_ms >= 1000 }
}

test "a request that's slow to connect doesn't crowd the next" {
  requests = with_server([reply("WAX"), reply("WAX")], 1, [900, 0], server => {
    for _ in 0..2 { expect outcome(edit server) == "" }
  })

  expect requests[1].at_ms - requests[0].at_ms >= 1000
}

type SmallRate = Int where 1 <= it <= 7
type Lag = Int where 0 <= it <= 2000
type FirstTry = answered | busy | refused | dropped | ignored

test "whatever is slow or fails, no second at the server holds more than the rate" (
  rate: SmallRate,
  lookups: [(FirstTry, Lag, Lag); 9],
) {
  var script = List<List<test_peers.Step>>(), connect_ms = List<Int>()
  for (first, connecting, answering) in lookups {
    match first {
      :answered => {}
      :busy => script.push(respond(503))
      :refused => script.push(respond(429))
      :dropped => script.push(hang_up)
      :ignored => script.push(silence)
    }

    script.push(reply_after(answering))
    connect_ms.push(connecting)
  }

  requests = with_server(script, rate, connect_ms + [0], server => {
    for _ in lookups { expect outcome(edit server) == "" }
  })

  for i in rate..requests.size { expect requests[i].at_ms - requests[i - rate].at_ms >= 1000 }
}

test "a reply that's cut off at any byte is asked for again, however its end is marked" {
  body = each("", "\u{feff}", "\u{feff}\r\n ")
    + `{"phase":"WAX","compounds":[{"name":"α-Pinene","index":1025}]}`
  framing = each(Framing.all)
  sent = raw_reply(200, body, framing)

  // A chunked body is whole once the 0 that ends it has come.
  whole = if framing is :chunked { sent.size - "\r\n\r\n".size } else { sent.size }
  script = [then_close(sent[..each(1..whole)]), then_close(raw_reply(200, body, :http_1_0))]
  _ = with_server(script, server => { expect outcome(edit server) == "α-Pinene 1025.00" })
}

test "a whole reply is read at once, whatever is around its JSON and however its end is marked" {
  body = each("", "\u{feff}") + each("", " \r\n\t") + limonene + each("", "\n")
  _ = with_server([then_close(raw_reply(200, body, each(Framing.all)))], server => {
    expect outcome(edit server, db5) == "Limonene 1030.00"
  })
}

test "a reply with no length that's whole but wrong isn't asked for again" {
  body = each("", "\u{feff}") + each(`{"phase":"WAX"}`, "<html>")
  _ = with_server([then_close(raw_reply(200, body, :http_1_0))], server => {
    expect server.ask(wax) fails :wrong_form(_)
  })
}

test "a reply that's cut off three times fails" {
  sent = raw_reply(200, empty_body.trim_suffix("\}"), :http_1_0)
  _ = with_server(List.filled(3, then_close(sent)), server => {
    expect server.ask(wax) fails :call_failed(_)
  })
}

const in_gzip = "content-encoding: gzip"

test "a busy server is tried again after its pause, though its gzip is cut off and has no length" {
  page = gzip.compress("<html>Busy</html>")
  cut_off =
    then_close(raw_reply(each(503, 429), page[..15], :by_closing, ["retry-after: 5", in_gzip]))
  requests = with_server([cut_off, reply("WAX")], server => { expect outcome(edit server) == "" })
  expect requests[1].at_ms - requests[0].at_ms >= 5000
}

type Ending = closed | reset | stalled

test "a busy server gets three tries and each of its pauses, whatever follows its headers" (
  busy: Busy,
  page: List<u8>,
  is_packed: Bool,
  framing: Framing,
  damage: (u8, u8?)?,
  ending: Ending,
) {
  body = if is_packed { gzip.compress(page) } else { copy page }
  (head, whole) =
    raw_reply(busy.status, body, framing, [in_gzip, "retry-after: 15"]).cut_bytes("\r\n\r\n")
  var rest = copy (whole else panic("a blank line ends the headers"))
  if damage is some((position, new_byte)) and not rest.is_empty() {
    at = Int(position) % rest.size
    if new_byte is some(byte) { rest[at] = byte } else { rest.truncate(at) }
  }

  refusal = [test_peers.Step { action: :send(concat([head, "\r\n\r\n", rest])) }] + match ending {
    :closed => hang_up
    :reset => [test_peers.Step { after_ms: 10, action: :reset }]
    :stalled => silence
  }

  requests = with_server(List.filled(3, refusal) + [reply("WAX")], server => {
    expect outcome(edit server) != ""
    expect outcome(edit server) == ""
  })

  for i in 1..4 { expect requests[i].at_ms - requests[i - 1].at_ms >= 15_000 }
}

test "an answer in gzip is unpacked, however it's labelled, split or padded" {
  body = each(
    gzip.compress(limonene),
    gzip.compress(limonene.bytes[..9]) + gzip.compress(limonene.bytes[9..]),
    concat([gzip.compress(limonene), "\r\n"]),
  )
  label = "content-encoding: {each("gzip", "GZIP", "x-gzip")}"
  sent = raw_reply(200, body, each(Framing.all), [label])
  _ = with_server([then_close(sent)], server => {
    expect outcome(edit server, db5) == "Limonene 1030.00"
  })
}

test "an answer whose gzip is cut off or mislabelled is never read, but is asked for again" {
  packed = gzip.compress(limonene)
  body = each(packed[..15], packed[..packed.size - 1], limonene.bytes)
  sent = raw_reply(200, body, each(Framing.all), [in_gzip])
  _ = with_server(List.filled(3, then_close(sent)), server => {
    expect outcome(edit server, db5).contains("the body is damaged, ends early or isn't gzip")
  })
}

test "whole gzip around JSON that's cut off is asked for again" {
  whole = "\u{feff}{limonene}"
  script = [whole.first_bytes(whole.size - 5), whole].map(body => {
    then_close(raw_reply(200, gzip.compress(body), :by_closing, [in_gzip]))
  })

  _ = with_server(script, server => { expect outcome(edit server, db5) == "Limonene 1030.00" })
}

test "a 410 isn't reported as a 404" {
  _ = with_server([respond(410)], server => { expect not outcome(edit server).contains("404") })
}

test "a refusal's message gives the status that the server sent" {
  status = each(400..600)
  tries = if [429, 502, 503, 504].has(status) { 3 } else { 1 }
  _ = with_server(List.filled(tries, respond(status)), server => {
    expect outcome(edit server).contains("{status}")
  })
}

test "only a 200 is an answer, however good the body is" {
  status = each(200..600)
  tries = if [429, 502, 503, 504].has(status) { 3 } else { 1 }
  _ = with_server(List.filled(tries, respond(status, empty_body)), server => {
    expect (outcome(edit server) == "") == (status == 200)
  })
}

type OtherSuccess = Int where 201 <= it <= 299

test "any other 2xx fails at once with its status, even if its body is cut off" (
  status: OtherSuccess,
  framing: Framing,
  is_cut_off: Bool,
) {
  sent = raw_reply(status, empty_body, framing)
  end = if is_cut_off { sent.size - 10 } else { sent.size }
  _ = with_server([then_close(sent[..end])], server => {
    expect outcome(edit server).contains("{status}")
  })
}

test "every redirect gives its status and says what to check, and isn't followed" {
  status = each(300..400)
  sent = raw_reply(status, "", :by_length, ["location: /elsewhere"])
  _ = with_server([then_close(sent)], server => {
    expect outcome(edit server)
      == "the server responded with {status}, but redirects aren't followed, so check REFERENCE_URL"
  })
}

test "a redirect that's cut off each time is still reported as a redirect" {
  sent = raw_reply(302, "It has moved.", :by_length)
  _ = with_server(List.filled(3, then_close(sent[..sent.size - 1])), server => {
    expect outcome(edit server).contains("302, but redirects aren't followed")
  })
}

const wrong_form = "the server's reply isn't in the form that README.md gives"

test "a value of the wrong kind is reported by its place, wherever it is" {
  (body, place) = each(
    (`{"phase":?,"compounds":[]}`, "phase"),
    (`{"phase":"WAX","compounds":?}`, "compounds"),
    (`{"phase":"WAX","compounds":[?]}`, `"compounds[0]"`),
    (`{"phase":"WAX","compounds":[{"name":?,"index":1083}]}`, `"compounds[0].name"`),
    (`{"phase":"WAX","compounds":[{"name":"Hexanal","index":?}]}`, `"compounds[0].index"`),
  )
  sent = raw_reply(200, body.replace("?", each("null", "true")), each(Framing.all))
  _ = with_server([then_close(sent)], server => {
    expect outcome(edit server) == "{wrong_form}, at {place}"
  })
}

test "a reply that isn't the right object at all isn't in README.md's form either" {
  sent = raw_reply(200, each("null", "[]", "\{\}", "<html>"), each(Framing.all))
  _ = with_server([then_close(sent)], server => {
    expect outcome(edit server).starts_with(wrong_form)
  })
}
