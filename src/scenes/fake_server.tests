// The reference server that the scenes call. It keeps to its API, unless a test makes it misbehave.
import json
import server/scenarios { FakeResponse, PeerRequest, Peers }

// A compound that the server knows, with its index in thousandths.
pub data Entry { phase: Text, name: Text, thousandths: Int }

pub fn Entry.new(phase: Str, name: Str, index: Int) -> Entry {
  Entry { phase, name, thousandths: index * 1000 }
}

// Which requests a fault is for. The hundred 10 stands for the indices from 1000 to 1099.99.
pub type Requests = next | all | on_phase(Text) | in_hundred(phase: Text, hundred: Int)

fn Requests.include(self, phase: Str, low: Int, high: Int) -> Bool {
  match self {
    :next | :all => true
    :on_phase(name) => name == phase
    :in_hundred(name, hundred) => name == phase and low <= hundred * 100 + 50 <= high
  }
}

data Fault { requests: Requests, response: FakeResponse }

pub shared type Library {
  pub entries: List<Entry> = [],
  pub faults: List<Fault> = [],
  pub asked_at: List<Moment> = [],
  pub asked_for: List<Text> = [],
}

pub fn Library.serve(edit self, take entries: List<Entry>) { @entries = entries }

// A request gets the first response that's been set for it. One for `:next` is used just once.
pub fn Library.misbehave(edit self, take requests: Requests, take response: FakeResponse) {
  @faults.push(Fault { requests, response })
}

pub fn Library.answer_first(edit self, responses: [FakeResponse]) {
  for response in responses { @misbehave(:next, response) }
}

pub Library is Peers {
  fn respond(edit self, request: PeerRequest) -> FakeResponse {
    expect request.route == ["GET", "compounds"]
    phase = request.query["phase"]
    low = request.query["min"].to_int() else panic("min is a number")
    high = request.query["max"].to_int() else panic("max is a number")
    @asked_at.push(request.at)
    @asked_for.push("{phase} {low} to {high}")

    if @faults.find_where(fault => fault.requests.include(phase, low, high)) is some(at) {
      if @faults[at].requests is :next { return @faults.remove(at).response }
      return @faults[at].response
    }

    if not ["DB-5", "DB-1", "DB-17", "WAX"].has(phase) { return FakeResponse { status: 404 } }

    compounds = @entries
      .filter(entry => entry.phase == phase and low * 1000 <= entry.thousandths <= high * 1000)
      .map(entry => "\{\"name\":{json.quote(entry.name)},\"index\":{decimal(entry.thousandths)}\}")
    FakeResponse {
      body: json.object().put("phase", phase).raw_list("compounds", compounds).finish(),
    }
  }
}

fn decimal(thousandths: Int) -> Text { "{thousandths / 1000}.{(thousandths % 1000).zero_pad(3)}" }
