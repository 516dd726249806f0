import client
import fake_net
import ./scripted {
  Framing, empty_body, hang_up, outcome, pause, raw_reply, reply, reply_after, reset, respond,
  silence, then_close, wax, with_server,
}

with fake_net, Http = client.new_pool(quiet: true)

// ## Queries and answers

test "a reply's indices are rounded to hundredths, and its other fields are ignored" {
  compounds = `{"name":"Camphene","index":1071,"cas":"79-92-5"},{"name":"Hexanal","index":1083.456}`
  requests = with_server([reply("WAX", compounds)], server => {
    expect outcome(edit server) == "Camphene 1071.00, Hexanal 1083.46"
  })

  expect requests[0].target == "/compounds?phase=WAX&min=970&max=1130"
}

test "a phase's name can't change the query" {
  phase = "SE-30/OV 1&min=0"
  requests = with_server([reply(phase)], server => {
    expect outcome(edit server, Query { ..wax, phase }) == ""
  })

  expect requests[0].target == "/compounds?phase=SE-30%2FOV%201%26min%3D0&min=970&max=1130"
}

test "a reply for another phase is refused" {
  _ = with_server([reply("DB-5")], server => {
    expect outcome(edit server) == "the server answered for DB-5 instead"
  })
}

test "a reply that can't be read is refused" {
  response = each(
    respond(200, "<html>"),
    respond(200, `{"phase":"WAX"}`),
    respond(200, `{"phase":"WAX","compounds":[{"name":"Hexanal"`),
    reply("WAX", `{"name":"Hexanal","index":null}`),
    reply("WAX", `{"name":" ","index":1083}`),
  )
  _ = with_server([response], server => { expect server.ask(wax) fails :wrong_form(_) })
}

test "an impossible index is refused" {
  compound = each(`{"name":"Hexanal","index":-1}`, `{"name":"Hexanal","index":1e30}`)
  _ = with_server([reply("WAX", compound)], server => {
    expect outcome(edit server) == "the server gave Hexanal an index that isn't 0 to 100000"
  })
}

const wrong_form = "the server's reply isn't in the form that README.md gives"

test "a value of the wrong kind is reported by its place, wherever it is" {
  (body, place) = each(
    (`{"phase":?,"compounds":[]}`, "phase"),
    (`{"phase":"WAX","compounds":?}`, "compounds"),
    (`{"phase":"WAX","compounds":[?]}`, `"compounds[0]"`),
    (`{"phase":"WAX","compounds":[{"name":?,"index":1083}]}`, `"compounds[0].name"`),
    (`{"phase":"WAX","compounds":[{"name":"Hexanal","index":?}]}`, `"compounds[0].index"`),
  )
  sent = raw_reply(200, body.replace("?", each("null", "true")), each(Framing.all))
  _ = with_server([then_close(sent)], server => {
    expect outcome(edit server) == "{wrong_form}, at {place}"
  })
}

test "a reply that isn't the right object at all isn't in README.md's form either" {
  sent = raw_reply(200, each("null", "[]", "\{\}", "<html>"), each(Framing.all))
  _ = with_server([then_close(sent)], server => {
    expect outcome(edit server).starts_with(wrong_form)
  })
}

// ## Statuses

test "only a 200 is an answer, however good the body is" {
  status = each(200..600)
  tries = if [429, 502, 503, 504].has(status) { 3 } else { 1 }
  _ = with_server(List.filled(tries, respond(status, empty_body)), server => {
    expect (outcome(edit server) == "") == (status == 200)
  })
}

test "an unknown phase isn't taken for one with no compounds" {
  _ = with_server([respond(404)], server => { expect server.ask(wax) fails :unknown_phase })
}

test "a 410 isn't reported as a 404" {
  _ = with_server([respond(410)], server => { expect not outcome(edit server).contains("404") })
}

test "a refusal's message gives the status that the server sent" {
  status = each(400..600)
  tries = if [429, 502, 503, 504].has(status) { 3 } else { 1 }
  _ = with_server(List.filled(tries, respond(status)), server => {
    expect outcome(edit server).contains("{status}")
  })
}

test "every redirect gives its status and says what to check, and isn't followed" {
  status = each(300..400)
  sent = raw_reply(status, "", :by_length, ["location: /elsewhere"])
  _ = with_server([then_close(sent)], server => {
    expect outcome(edit server)
      == "the server responded with {status}, but redirects aren't followed, so check REFERENCE_URL"
  })
}

test "a redirect that's cut off each time is still reported as a redirect" {
  sent = raw_reply(302, "It has moved.", :by_length)
  _ = with_server(List.filled(3, then_close(sent[..sent.size - 1])), server => {
    expect outcome(edit server).contains("302, but redirects aren't followed")
  })
}

// ## Tries and their time limits

test "each passing failure is tried again" {
  first = each(respond(429), respond(502), respond(503), respond(504), hang_up, silence)
  _ = with_server([first, reply("WAX")], server => { expect outcome(edit server) == "" })
}

test "a busy or broken server is tried three times" {
  _ = with_server([respond(503), reset, reply("WAX")], server => {
    expect outcome(edit server) == ""
  })
}

test "any other status is final, even with a good reply as its body" {
  response = respond(each(400, 401, 403, 500), empty_body)
  _ = with_server([response], server => { expect server.ask(wax) fails :call_failed(_) })
  _ = with_server([respond(301, empty_body)], server => {
    expect server.ask(wax) fails :redirected(301)
  })
}

test "each request has its retries, however many needed one before it" {
  script = List.filled_by(200, i => if i % 2 == 0 { respond(502) } else { reply("WAX") })
  _ = with_server(script, server => for _ in 0..100 { expect outcome(edit server) == "" })
}

test "a try gets 10 s" {
  _ = with_server([reply_after(9900)], server => { expect outcome(edit server) == "" })

  requests = with_server([reply_after(10_100), reply("WAX")], server => {
    expect outcome(edit server) == ""
  })

  expect 10_000 <= requests[1].at_ms - requests[0].at_ms <= 10_600
}

test "a request gets 2 minutes in all" {
  _ = with_server([pause(115), reply_after(4800)], server => { expect outcome(edit server) == "" })

  // The time runs out in the middle of the second try.
  _ = with_server([pause(115), reply_after(5200)], server => {
    start = Clock.monotonic()
    expect server.ask(wax) fails :call_failed(_)
    expect Clock.monotonic() - start <= 120_100ms
  })
}
