// Keeps the reference server's replies and failures, so that neighbouring peaks share a request.
import bytes
import lru
import ./ranking { Polarity }
import ./reference { Query, Reply, Server }
import ./retention { Index }

// One phase needs about 40 replies. Past these sizes a reply is dropped, and asked for again.
const max_replies = 4096
const max_bytes = 256 << 20

// Peaks whose indices are in the same hundred make the same query.
const band_width = 100

pub type Cache {
  server: Server,
  replies: lru.Lru<Query, Frozen<Reply>>,
  // These are never dropped, since a request that has failed mustn't be made again.
  pub readonly failed: Set<Query> = Set(),
}
  claim lru.is_well_formed(@replies)
  claim every entry in @replies.entries { entry.value.query == entry.key }

pub fn Cache.new(take server: Server, capacity: Int = max_replies) -> Cache {
  claim result.replies.entries.size == 0 and result.failed.is_empty()

  Cache { server, replies: lru.Lru.new(max_entries: capacity, max_weight: max_bytes) }
}

// Returns the query for the band that `index` is in, with room for a window at either end.
pub fn query_for(phase: Str, polarity: Polarity, index: Index) -> Query {
  claim result.phase == phase
  claim every other: Index {
    if (other.units - index.units).abs() <= polarity.window.units { result.covers(other) }
  }

  start = index.to_int(:floor) / band_width * band_width
  margin = polarity.window.to_int(:ceiling)

  // The server compares its indices unrounded, and one just below a window is rounded up into it.
  Query { phase, min: max(start - margin - 1, 0), max: start + band_width + margin }
}

spec fn has_source(reply: Frozen<Reply>, kept: lru.Lru<Query, Frozen<Reply>>) -> Bool {
  (any entry in kept.entries { entry.value == reply })
    or (any Server.ask returned sent { Frozen.of(sent) == reply })
}

// Whether the queries that are kept as failed are the `earlier` ones and those that have failed
// since.
pub spec fn Cache.keeps_failures(self, earlier: Set<Query>) -> Bool {
  every query: Query {
    @failed.has(query)
      == (earlier.has(query) or (any Server.ask(_, asked) failed _ { asked == query }))
  }
}

// Whether `query` is neither one of the `earlier` failures, nor has failed since.
pub spec fn has_not_failed(query: Query, earlier: Set<Query>) -> Bool {
  not earlier.has(query) and every Server.ask(_, asked) failed _ { asked != query }
}

// The query's request failed earlier, and its reason was given then.
pub data AlreadyFailed {}

// Returns the server's reply to `query`, and only asks if it has none and the query hasn't failed.
pub fn Cache.reply_to(edit self, query: Query) -> Frozen<Reply> {
  claim if succeeds { result.query == query }
  claim fails == (Server.ask failed _ or (old @failed).has(query))

  // Just the queries that fail are remembered, and they aren't asked again.
  claim @keeps_failures(old @failed) and fails == @failed.has(query)
  claim before Server.ask(_, asked) { asked == query and not (old @failed).has(query) }
  claim Server.ask.calls.size <= 1

  // No reply is returned or kept unless it was kept already, or the server has just sent it.
  claim if succeeds { has_source(result, old @replies) }
  claim every entry in @replies.entries { has_source(entry.value, old @replies) }

  if @failed.has(query) { fail AlreadyFailed {} }
  if @replies.get(query) is some(kept) { return kept }

  sent = @server.ask(query) catch reason {
    _ = @failed.add(query)
    fail reason
  }

  reply = Frozen.of(sent)
  weight = bytes.memory_size(reply) else panic("a reply holds only text and numbers")
  _ = @replies.put(query, reply, weight)
  reply
}
