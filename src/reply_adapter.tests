import client
import fake_net
import test_peers
import ./scripted {
  Busy, Framing, db5, empty_body, hang_up, limonene, outcome, raw_reply, reply, silence, then_close,
  wax, with_server,
}

with fake_net, Http = client.new_pool(quiet: true)

// ## Replies that are cut off

test "a reply that's cut off at any byte is asked for again, however its end is marked" {
  body = each("", "\u{feff}", "\u{feff}\r\n ")
    + `{"phase":"WAX","compounds":[{"name":"α-Pinene","index":1025}]}`
  framing = each(Framing.all)
  sent = raw_reply(200, body, framing)

  // A chunked body is whole once the 0 that ends it has come.
  whole = if framing is :chunked { sent.size - "\r\n\r\n".size } else { sent.size }
  script = [then_close(sent[..each(1..whole)]), then_close(raw_reply(200, body, :http_1_0))]
  _ = with_server(script, server => { expect outcome(edit server) == "α-Pinene 1025.00" })
}

test "a whole reply is read at once, whatever is around its JSON and however its end is marked" {
  body = each("", "\u{feff}") + each("", " \r\n\t") + limonene + each("", "\n")
  _ = with_server([then_close(raw_reply(200, body, each(Framing.all)))], server => {
    expect outcome(edit server, db5) == "Limonene 1030.00"
  })
}

test "a reply with no length that's whole but wrong isn't asked for again" {
  body = each("", "\u{feff}") + each(`{"phase":"WAX"}`, "<html>")
  _ = with_server([then_close(raw_reply(200, body, :http_1_0))], server => {
    expect server.ask(wax) fails :wrong_form(_)
  })
}

test "a reply that's cut off three times fails" {
  sent = raw_reply(200, empty_body.trim_suffix("\}"), :http_1_0)
  _ = with_server(List.filled(3, then_close(sent)), server => {
    expect server.ask(wax) fails :call_failed(_)
  })
}

type OtherSuccess = Int where 201 <= it <= 299

test "any other 2xx fails at once with its status, even if its body is cut off" (
  status: OtherSuccess,
  framing: Framing,
  is_cut_off: Bool,
) {
  sent = raw_reply(status, empty_body, framing)
  end = if is_cut_off { sent.size - 10 } else { sent.size }
  _ = with_server([then_close(sent[..end])], server => {
    expect outcome(edit server).contains("{status}")
  })
}

// ## Gzip

const in_gzip = "content-encoding: gzip"

test "an answer in gzip is unpacked, however it's labelled, split or padded" {
  body = each(
    gzip.compress(limonene),
    gzip.compress(limonene.bytes[..9]) + gzip.compress(limonene.bytes[9..]),
    concat([gzip.compress(limonene), "\r\n"]),
  )
  label = "content-encoding: {each("gzip", "GZIP", "x-gzip")}"
  sent = raw_reply(200, body, each(Framing.all), [label])
  _ = with_server([then_close(sent)], server => {
    expect outcome(edit server, db5) == "Limonene 1030.00"
  })
}

test "an answer whose gzip is cut off or mislabelled is never read, but is asked for again" {
  packed = gzip.compress(limonene)
  body = each(packed[..15], packed[..packed.size - 1], limonene.bytes)
  sent = raw_reply(200, body, each(Framing.all), [in_gzip])
  _ = with_server(List.filled(3, then_close(sent)), server => {
    expect outcome(edit server, db5).contains("the body is damaged, ends early or isn't gzip")
  })
}

test "whole gzip around JSON that's cut off is asked for again" {
  whole = "\u{feff}{limonene}"
  script = [whole.first_bytes(whole.size - 5), whole].map(body => {
    then_close(raw_reply(200, gzip.compress(body), :by_closing, [in_gzip]))
  })

  _ = with_server(script, server => { expect outcome(edit server, db5) == "Limonene 1030.00" })
}

test "a busy server is tried again after its pause, though its gzip is cut off and has no length" {
  page = gzip.compress("<html>Busy</html>")
  cut_off =
    then_close(raw_reply(each(503, 429), page[..15], :by_closing, ["retry-after: 5", in_gzip]))
  requests = with_server([cut_off, reply("WAX")], server => { expect outcome(edit server) == "" })
  expect requests[1].at_ms - requests[0].at_ms >= 5000
}

type Ending = closed | reset | stalled

test "a busy server gets three tries and each of its pauses, whatever follows its headers" (
  busy: Busy,
  page: List<u8>,
  is_packed: Bool,
  framing: Framing,
  damage: (u8, u8?)?,
  ending: Ending,
) {
  body = if is_packed { gzip.compress(page) } else { copy page }
  (head, whole) =
    raw_reply(busy.status, body, framing, [in_gzip, "retry-after: 15"]).cut_bytes("\r\n\r\n")
  var rest = copy (whole else panic("a blank line ends the headers"))
  if damage is some((position, new_byte)) and not rest.is_empty() {
    at = Int(position) % rest.size
    if new_byte is some(byte) { rest[at] = byte } else { rest.truncate(at) }
  }

  refusal = [test_peers.Step { action: :send(concat([head, "\r\n\r\n", rest])) }] + match ending {
    :closed => hang_up
    // The simulated network may send the headers slowly, and a reset would lose the rest of them.
    :reset => [test_peers.Step { after_ms: 1000, action: :reset }]
    :stalled => silence
  }

  requests = with_server(List.filled(3, refusal) + [reply("WAX")], server => {
    expect outcome(edit server) != ""
    expect outcome(edit server) == ""
  })

  for i in 1..4 { expect requests[i].at_ms - requests[i - 1].at_ms >= 15_000 }
}
