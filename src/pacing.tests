import client
import fake_net
import test_peers
import ./scripted {
  Busy, empty_body, hang_up, kept_open, outcome, pause, raw_reply, reply, reply_after, reset,
  respond, silence, then_close, wax, with_server,
}

with fake_net, Http = client.new_pool(quiet: true)

// ## The rate

test "no second holds more requests than the rate, counting retries" {
  rate = each(1, 3)
  script = List.filled_by(12, i => if i % 4 == 0 { respond(503) } else { reply("WAX") })
  requests =
    with_server(script, rate, server => for _ in 0..9 { expect outcome(edit server) == "" })
  for i in rate..requests.size { expect requests[i].at_ms - requests[i - rate].at_ms >= 1000 }
}

test "a request that's slow to connect doesn't crowd the next" {
  requests = with_server([reply("WAX"), reply("WAX")], 1, [900, 0], server => {
    for _ in 0..2 { expect outcome(edit server) == "" }
  })

  expect requests[1].at_ms - requests[0].at_ms >= 1000
}

test "a request that's lost on a kept connection counts as a try, and against the rate" {
  requests = with_server(
    [kept_open(raw_reply(200, empty_body)), hang_up, hang_up, hang_up],
    1,
    server => {
      expect outcome(edit server) == ""
      expect server.ask(wax) fails :call_failed(_)
    },
  )

  for i in 1..requests.size { expect requests[i].at_ms - requests[i - 1].at_ms >= 1000 }
}

test "each request has all its tries and keeps to the rate, however many failed before it" {
  script = List.filled(45, each(respond(503), respond(429), reset, silence)) + [reply("WAX")]
  requests = with_server(script, 1, server => {
    for _ in 0..15 { expect server.ask(wax) fails :call_failed(_) }
    expect outcome(edit server) == ""
  })

  for i in 1..requests.size { expect requests[i].at_ms - requests[i - 1].at_ms >= 1000 }
}

type SmallRate = Int where 1 <= it <= 7
type Lag = Int where 0 <= it <= 2000
type FirstTry = answered | busy | refused | dropped | ignored

test "whatever is slow or fails, no second at the server holds more than the rate" (
  rate: SmallRate,
  lookups: [(FirstTry, Lag, Lag); 9],
) {
  var script = List<List<test_peers.Step>>(), connect_ms = List<Int>()
  for (first, connecting, answering) in lookups {
    match first {
      :answered => {}
      :busy => script.push(respond(503))
      :refused => script.push(respond(429))
      :dropped => script.push(hang_up)
      :ignored => script.push(silence)
    }

    script.push(reply_after(answering))
    connect_ms.push(connecting)
  }

  requests = with_server(script, rate, connect_ms + [0], server => {
    for _ in lookups { expect outcome(edit server) == "" }
  })

  for i in rate..requests.size { expect requests[i].at_ms - requests[i - rate].at_ms >= 1000 }
}

// ## Pauses

test "Retry-After is obeyed on a 429, 502, 503 or 504, and ignored on any other status" {
  status = each(200..600)
  can_pause = [429, 502, 503, 504].has(status)
  script = List.filled(if can_pause { 3 } else { 1 }, pause(7, status)) + [reply("WAX")]
  requests = with_server(script, server => {
    expect outcome(edit server) != ""
    expect outcome(edit server) == ""
  })

  for i in 1..requests.size {
    gap = requests[i].at_ms - requests[i - 1].at_ms
    expect if can_pause { 7000 <= gap < 7100 } else { gap < 100 }
  }
}

test "a pause may be given as a date" {
  sent = raw_reply(each(Busy.all).status, "", :by_closing, [
    "retry-after: Fri, 01 Jan 2100 00:00:00 GMT",
  ])
  _ = with_server([then_close(sent)], server => {
    expect server.ask(wax) fails :call_failed(_)
    expect server.ask(wax) fails :paused
  })
}

test "a 429 that asks for no pause holds back the next try or request for a second" {
  requests = with_server(List.filled(3, each(respond(429), pause(0))) + [reply("WAX")], server => {
    expect server.ask(wax) fails :call_failed(_)
    expect outcome(edit server) == ""
  })

  for i in 1..4 {
    expect 1000 <= requests[i].at_ms - requests[i - 1].at_ms < 1100
  }
}

test "a pause that's past the 2 minutes isn't waited for, or cut short" {
  _ = with_server([pause(each(121, 86_400))], server => {
    start = Clock.monotonic()
    expect server.ask(wax) fails :call_failed(_)
    expect Clock.monotonic() - start < 1s
  })
}

test "a later request isn't sent while over 2 minutes of a pause are left, and says why" {
  _ = with_server([pause(each(130, 86_400, 1_000_000))], server => {
    start = Clock.monotonic()
    expect server.ask(wax) fails :call_failed(_)
    expect outcome(edit server)
      == "it wasn't sent, since the server has asked for a pause of over 2 minutes"
    expect Clock.monotonic() - start < 1s
  })
}

test "neither the rate nor a pause is taken out of a request's 2 minutes" {
  script = [respond(503), respond(503), each(respond(503), respond(429), pause(120))]
  _ = with_server(script + [pause(115), reply_after(4800)], 1, server => {
    expect server.ask(wax) fails :call_failed(_)
    expect outcome(edit server) == ""
  })
}

// No one or two of these fall just short of 2 minutes, where the replies' own time would count.
table Asked | seconds: Int {
  short     | 3
  medium    | 58
  long      | 118
  limit     | 120
  over      | 121
}

test "a request waits out a pause of up to 2 minutes, and then has 2 minutes of its own" (
  replies: [[(Busy, Asked)?; 3]; 4],
) {
  // Each request has a reply for each of its tries, where none is an answer.
  var script = List<List<test_peers.Step>>(), expected = List<Text>(), pauses = List<Int>()
  for to_request in replies {
    if pauses.last() is some(left) and left > 120 {
      expected.push("unsent")
      continue
    }

    var ending = "failed", spent = 0
    for drawn in to_request {
      (busy, asked) = drawn else {
        script.push(reply("WAX"))
        pauses.push(0)
        ending = "answered"
        break
      }

      script.push(pause(asked.seconds, busy.status))
      pauses.push(asked.seconds)
      spent += asked.seconds
      if spent >= 120 { break }
    }

    expected.push(ending)
  }

  requests = with_server(script, each(2, 100), server => {
    for ending in expected {
      match ending {
        "answered" => expect outcome(edit server) == ""
        "failed" => expect server.ask(wax) fails :call_failed(_)
        else => expect server.ask(wax) fails :paused
      }
    }
  })

  for i in 1..requests.size {
    expect 0 <= requests[i].at_ms - requests[i - 1].at_ms - 1000 * pauses[i - 1] < 600
  }
}
