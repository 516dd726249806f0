import client
import fake_net
import ./scripted { reply, respond, with_server }

with fake_net, Http = client.new_pool(quiet: true)

const limonene = `{"name":"Limonene","index":1030}`
const hexanal = `{"name":"Hexanal","index":1083}`

// The polarity is always the same, so that only the phase tells two queries apart.
fn Cache.names_near(edit self, phase: Str, index: Index) -> Text {
  answer = @reply_to(query_for(phase, :nonpolar, index)) catch _ { return "failed" }
  answer.compounds.map(compound => compound.name).join(", ")
}

test "a query covers its band, and a window on either side" {
  expect query_for("DB-5", :nonpolar, each<Index>(1000, 1099.99))
    == Query { phase: "DB-5", min: 989, max: 1110 }
  expect query_for("WAX", :polar, 1100) == Query { phase: "WAX", min: 1069, max: 1230 }
}

test "neighbouring peaks share a request, even if its reply is empty" {
  _ = with_server([reply("DB-5", limonene), reply("DB-5")], server => {
    var cache = Cache.new(server)
    expect cache.names_near("DB-5", 1025) == "Limonene"
    expect cache.names_near("DB-5", 1100) == ""
    expect cache.names_near("DB-5", 1099.99) == "Limonene"
    expect cache.names_near("DB-5", 1150) == ""
  })
}

test "each phase has its own reply for the same range" {
  requests = with_server([reply("DB-5", limonene), reply("DB-5ms", hexanal)], server => {
    var cache = Cache.new(server)
    for _ in 0..2 {
      expect cache.names_near("DB-5", 1050) == "Limonene"
      expect cache.names_near("DB-5ms", 1050) == "Hexanal"
    }
  })

  expect requests.map(request => request.target)
    == ["/compounds?phase=DB-5&min=989&max=1110", "/compounds?phase=DB-5ms&min=989&max=1110"]
}

test "a failure, or a reply for the wrong phase, is never a reply and isn't asked for again" {
  bad = each(respond(500), reply("WAX", hexanal))
  _ = with_server([bad], server => {
    var cache = Cache.new(server)
    expect cache.names_near("DB-5", 1050) == "failed"
    expect cache.reply_to(query_for("DB-5", :nonpolar, 1099)) fails AlreadyFailed {}
  })
}

test "a failure stops no other request, and outlasts a full cache" {
  script = [respond(500), reply("DB-5", limonene), respond(404), reply("WAX", hexanal)]
  _ = with_server(script, server => {
    var cache = Cache.new(server, capacity: 1)
    expect cache.names_near("DB-5", 1150) == "failed"
    expect cache.names_near("DB-5", 1050) == "Limonene"
    expect cache.names_near("DB-1", 1150) == "failed"
    expect cache.names_near("WAX", 1150) == "Hexanal"
    expect cache.names_near("DB-5", 1150) == "failed"
    expect cache.names_near("DB-1", 1150) == "failed"
  })
}

test "a reply that was dropped is asked for again" {
  script = [reply("DB-5", limonene), reply("WAX", hexanal), reply("DB-5", limonene)]
  _ = with_server(script, server => {
    var cache = Cache.new(server, capacity: 1)
    expect cache.names_near("DB-5", 1050) == "Limonene"
    expect cache.names_near("WAX", 1050) == "Hexanal"
    expect cache.names_near("DB-5", 1050) == "Limonene"
  })
}

test "each range has its own reply on the same phase" {
  _ = with_server([reply("DB-5", limonene), reply("DB-5", hexanal)], server => {
    var cache = Cache.new(server)
    narrow = Query { phase: "DB-5", min: 1000, max: 1050 }
    other = each(Query { ..narrow, min: 999 }, Query { ..narrow, max: 1100 })
    for _ in 0..2 {
      expect cache.reply_to(narrow).compounds[0].name == "Limonene"
      expect cache.reply_to(other).compounds[0].name == "Hexanal"
    }
  })
}
