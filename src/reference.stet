// The client of the reference index server. README.md describes the server's API.
import error
import json { Json }
import web
import ./pacing { Pacer, RequestsPerSecond }
import ./ranking { Compound }
import ./reply_adapter { ReplyAdapter }
import ./retention { Index }

pub type Server { api: web.Client, pacer: Pacer }

// Asks for a phase's compounds whose indices are from `min` to `max`, inclusive.
pub data Query { phase: Text, min: Int, max: Int }

// Whether the range has every number from 0 up that's rounded to `index`. This is in thousandths.
pub spec fn Query.covers(self, index: Index) -> Bool {
  @min * 1000 <= max(index.units * 10 - 5, 0) and index.units * 10 + 5 <= @max * 1000
}

// What the server sent for `query`. Only `Server.ask` makes one, and no other module can change it.
pub type Reply { pub readonly query: Query, pub readonly compounds: List<Compound> }

// Whether the server kept to its API, if `library` is all that it knows of the query's phase.
pub spec fn Reply.is_true_to(self, library: [Compound]) -> Bool {
  every compound: Compound {
    if @query.covers(compound.index) { @compounds.count_of(compound) == library.count_of(compound) }
  }
}

pub type LookupFailure =
  | unknown_phase
  | not_an_answer(status: u16)
  | redirected(status: u16)
  | paused
  | wrong_form(json.Error)
  | other_phase(Text)
  | bad_compound(name: Text)
  | call_failed(error.Error)

pub LookupFailure is Shown {
  fn text(self) -> LogLine {
    match self {
      :unknown_phase => "the server doesn't know that phase, or its URL is wrong (404)"
      :not_an_answer(status) => "the server responded with {status}, and only 200 is a whole answer"
      :redirected(status) =>
        "the server responded with {status}, but redirects aren't followed, so check REFERENCE_URL"
      :paused => "it wasn't sent, since the server has asked for a pause of over 2 minutes"
      :wrong_form(e) => "the server's reply isn't in the form that README.md gives{detail_of(e)}"
      :other_phase(phase) => "the server answered for {phase} instead"
      :bad_compound(name) => "the server gave {name} an index that isn't 0 to 100000"
      :call_failed(e) => "{e}"
    }
  }
}

// The library's reason for refusing a field may be advice for a programmer, so it's left out.
fn detail_of(e: json.Error) -> LogLine {
  if e.path.is_empty() { ": it {e.reason}" } else { ", at {e.path}" }
}

// The time that a request has for all its tries, and the longest pause that's waited out before it.
const time_limit = 2m

pub fn Server.new(url: Url, rate: RequestsPerSecond) -> Server {
  claim if succeeds { result.pacer.rate == rate }

  Server {
    api: web.Client {
      site: web.site(url),
      timeout: 10s,
      retry: web.Retry {
        max_attempts: 3,
        statuses: pacing.busy_statuses,
        first_delay: 500ms,
        time_limit,
        budget: false,  // With a budget, a long command would run out of retries.
      },
    },
    pacer: Pacer.new(rate),
  }
}

type CompoundName = Text where not it.is_blank(), "can't be blank"
data CompoundJson is Json { name: CompoundName, index: F64 }
data ReplyJson is Json { phase: Text, compounds: List<CompoundJson> }

fn Query.path(self) -> Url { "/compounds?phase={@phase}&min={@min}&max={@max}" }

spec fn is_read_from(compounds: [Compound], sent: [CompoundJson]) -> Bool {
  compounds.size == sent.size and every i, compound in compounds {
    compound.name == sent[i].name and retention.nearest_index(sent[i].index) == compound.index
  }
}

// A reply needn't have a length, since JSON shows where it ends. `ReplyAdapter` undoes the gzip.
const get_json = web.Request {
  headers: [("accept", "application/json"), ("accept-encoding", "gzip")],
  allow_close_delimited: true,
}

// Returns the body of the server's answer.
fn Server.fetch(edit self, query: Query) -> List<u8> {
  if @pacer.time_until_ready() > time_limit { fail LookupFailure.paused }

  // The client's time limit starts with its call, so the wait for the first try comes before that.
  // Each try still makes sure of its own turn, so it doesn't matter how this wait ends.
  _ = @pacer.wait_until_ready()

  // Each try goes from the client through the adapter, and then through the pacer.
  sent = with web.Http = edit @pacer, web.Http = ReplyAdapter {} {
    @api.send(query.path(), get_json)
  }

  if sent.status() == 404 { fail LookupFailure.unknown_phase }
  if sent.status() is some(status) and 300 <= status <= 399 {
    fail LookupFailure.redirected(status)
  }

  response = sent.require_success(get_json) catch e { fail LookupFailure.call_failed(e) }
  if response.status != 200 { fail LookupFailure.not_an_answer(response.status) }
  response.full_body() catch e { fail LookupFailure.call_failed(e) }
}

pub fn Server.ask(edit self, query: Query) -> Reply {
  claim if succeeds { result.query == query }

  // The reply is what the server sent for this query, with a 200 and labelled with this phase, with
  // nothing added or left out.
  claim if succeeds {
    any web.Client.send(_, path, _) returned :response(response) {
      path == query.path()
        and response.status == 200
        and any json.decode<ReplyJson>(source, _) returned sent {
          source == response.body
            and sent.phase == query.phase
            and is_read_from(result.compounds, sent.compounds)
        }
    }
  }

  // Every request is made by the client.
  claim never uses network except [web.Client.send]

  // The wait before a try is for this server's rate.
  claim before Pacer.send(used, _, _, _) { used.rate == old @pacer.rate }
  claim @pacer.rate == old @pacer.rate

  // `Response.parse_json` would refuse a byte-order mark in a reply that has no length.
  bytes = @fetch(query)
  body = json.decode<ReplyJson>(bytes) catch e { fail LookupFailure.wrong_form(e) }

  // A proxy that ignores the query, or a server that falls back to a default phase, would
  // otherwise give believable but wrong candidates.
  if body.phase != query.phase { fail LookupFailure.other_phase(body.phase) }

  compounds = body.compounds.map(compound => Compound {
    name: compound.name,
    index: retention.nearest_index(compound.index)
      else fail LookupFailure.bad_compound(compound.name),
  })

  Reply { query, compounds }
}
