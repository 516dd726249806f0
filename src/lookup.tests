import client
import fake_net
import ./retention { Alkane, Ladder }
import ./scripted { reply, respond, with_server }

with fake_net, Http = client.new_pool(quiet: true)

fn column_of(phase: Str, polarity: ranking.Polarity) -> Column {
  ladder = Ladder.new([Alkane { carbons: 10, time: 6 }, Alkane { carbons: 11, time: 8 }])
  Column { phase, polarity, ladder }
}

test "a peak outside the ladder makes no request" {
  _ = with_server([], server => {
    var replies = Cache.new(server)
    expect identify(column_of("WAX", :polar), each<Time>(5.9, 8.1), edit replies) == :outside_ladder
  })
}

test "the column's polarity decides which compounds agree" {
  compounds = `{"name":"Hexanal","index":1075}`
  _ = with_server([reply("DB-5", compounds), reply("WAX", compounds)], server => {
    var replies = Cache.new(server)
    expect identify(column_of("DB-5", :nonpolar), 7, edit replies) == :indexed(1050, [])
    expect identify(column_of("WAX", :polar), 7, edit replies)
      == :indexed(1050, [Compound { name: "Hexanal", index: 1075 }])
  })
}

test "a failed request fails each peak that shares it, and the first has the reason" {
  _ = with_server([respond(500)], server => {
    var replies = Cache.new(server)
    expect identify(column_of("WAX", :polar), 7, edit replies) fails Unanswered {
      index: 1050,
      reason: some(:call_failed(_)),
    }

    expect identify(column_of("WAX", :polar), 7.5, edit replies) fails Unanswered {
      index: 1075,
      reason: none,
    }
  })
}
