// The client of the reference index server. README.md describes the server's API.
import error
import json { Json }
import rate_limit
import web
import ./ranking { Compound }
import ./retention { Index }
import ./tries { RequestsPerSecond, Tries }

pub type Server { api: web.Client, tries: Tries }

// Asks for a phase's compounds whose indices are from `min` to `max`, inclusive.
pub data Query { phase: Text, min: Int, max: Int }

// Whether the range has every number from 0 up that's rounded to `index`. This is in thousandths.
pub spec fn Query.covers(self, index: Index) -> Bool {
  @min * 1000 <= max(index.units * 10 - 5, 0) and index.units * 10 + 5 <= @max * 1000
}

// What the server sent for `query`. Only `Server.ask` makes one, and no other module can change it.
pub type Reply { pub readonly query: Query, pub readonly compounds: List<Compound> }

// Whether the server kept to its API, if `library` is all that it knows of the query's phase.
pub spec fn Reply.is_true_to(self, library: [Compound]) -> Bool {
  every compound: Compound {
    if @query.covers(compound.index) { @compounds.count_of(compound) == library.count_of(compound) }
  }
}

pub type LookupFailure =
  | unknown_phase
  | not_an_answer(status: u16)
  | redirected(status: u16)
  | paused
  | wrong_form(json.Error)
  | other_phase(Text)
  | bad_compound(name: Text)
  | call_failed(error.Error)

pub LookupFailure is Shown {
  fn text(self) -> LogLine {
    match self {
      :unknown_phase => "the server doesn't know that phase, or its URL is wrong (404)"
      :not_an_answer(status) => "the server responded with {status}, and only 200 is a whole answer"
      :redirected(status) =>
        "the server responded with {status}, but redirects aren't followed, so check REFERENCE_URL"
      :paused => "it wasn't sent, since the server has asked for a pause of over 2 minutes"
      :wrong_form(e) => "the server's reply isn't in the form that README.md gives{detail_of(e)}"
      :other_phase(phase) => "the server answered for {phase} instead"
      :bad_compound(name) => "the server gave {name} an index that isn't 0 to 100000"
      :call_failed(e) => "{e}"
    }
  }
}

// The library's reason for refusing a field may be advice for a programmer, so it's left out.
fn detail_of(e: json.Error) -> LogLine {
  if e.path.is_empty() { ": it {e.reason}" } else { ", at {e.path}" }
}

// `Tries` keeps to the rate, retries included, and `max_rate` adds a second's pause after a 429. So
// the client needs no budget of retries, which would end a long command at a request's first
// failure.
pub fn Server.new(url: Url, rate: RequestsPerSecond) -> Server {
  claim if succeeds {
    result.api.max_rate is some(limit) and limit.n == rate and limit.per == 1s
  }

  claim if succeeds { result.tries.rate == rate }

  Server {
    api: web.Client {
      site: web.site(url),
      timeout: 10s,
      retry: web.Retry { max_attempts: 3, first_delay: 500ms, time_limit: 2m, budget: false },
      max_rate: rate_limit.WindowLimit { n: rate, per: 1s },
    },
    tries: Tries { rate },
  }
}

type CompoundName = Text where not it.is_blank(), "can't be blank"
data CompoundJson is Json { name: CompoundName, index: F64 }
data ReplyJson is Json { phase: Text, compounds: List<CompoundJson> }

fn Query.path(self) -> Url { "/compounds?phase={@phase}&min={@min}&max={@max}" }

spec fn is_read_from(compounds: [Compound], sent: [CompoundJson]) -> Bool {
  compounds.size == sent.size and every i, compound in compounds {
    compound.name == sent[i].name and retention.nearest_index(sent[i].index) == compound.index
  }
}

// A reply needn't have a length, since JSON shows where it ends.
const get_json = web.Request {
  headers: [("accept", "application/json")],
  decompress: true,
  allow_close_delimited: true,
}

// Returns the body of the server's answer.
fn Server.fetch(self, query: Query) -> List<u8> {
  sent = with web.Http = @tries { @api.send(query.path(), get_json) }
  if sent.status() == 404 { fail LookupFailure.unknown_phase }
  if sent.status() is some(status) and 300 <= status <= 399 {
    fail LookupFailure.redirected(status)
  }

  // An earlier request's Retry-After hasn't run out. The library's message would be about
  // `max_rate`.
  if sent is :not_sent(:no_turn(:timed_out)) { fail LookupFailure.paused }

  response = sent.require_success(get_json) catch e { fail LookupFailure.call_failed(e) }
  if response.status != 200 { fail LookupFailure.not_an_answer(response.status) }
  response.full_body() catch e { fail LookupFailure.call_failed(e) }
}

pub fn Server.ask(self, query: Query) -> Reply {
  claim if succeeds { result.query == query }

  // The reply is what the server sent for this query, with a 200 and labelled with this phase, with
  // nothing added or left out.
  claim if succeeds {
    any web.Client.send(_, path, _) returned :response(response) {
      path == query.path()
        and response.status == 200
        and any json.decode<ReplyJson>(source, _) returned sent {
          source == response.body
            and sent.phase == query.phase
            and is_read_from(result.compounds, sent.compounds)
        }
    }
  }

  // Every request is made by the client that counts them.
  claim before web.Client.send(api, _, _) { api.max_rate == @api.max_rate }
  claim never uses network except [web.Client.send]

  // The pause before a try is for this server's rate.
  claim before Tries.send_after_pause(used, _, _, _) { used.rate == @tries.rate }

  // `Response.parse_json` would refuse a byte-order mark in a reply that has no length.
  bytes = @fetch(query)
  body = json.decode<ReplyJson>(bytes) catch e { fail LookupFailure.wrong_form(e) }

  // A proxy that ignores the query, or a server that falls back to a default phase, would
  // otherwise give believable but wrong candidates.
  if body.phase != query.phase { fail LookupFailure.other_phase(body.phase) }

  compounds = body.compounds.map(compound => Compound {
    name: compound.name,
    index: retention.nearest_index(compound.index)
      else fail LookupFailure.bad_compound(compound.name),
  })

  Reply { query, compounds }
}
