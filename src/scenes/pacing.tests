// When the command sends its requests: the rate, and the pauses that the server asks for.
import server/scenarios { CommandResult, FakeResponse, Peers, run_command, write_file }
import ../main {
  camphor_row, header, keep_going, ladders, limonene_row, peaks_named, plain, run_header, run_on,
  with_tool,
}
import ./fake_server { Library }

with scenarios, Peers = Library {}

// ## The rate

test "it sends five requests a second by default" {
  with_tool(() => {
    write_file("l.csv", ladders + "A,DB-5,nonpolar,30,28\n")
    peaks = List.filled_by(12, i => "A,u,{10 + i}\n")
    expect run_on(run_header + peaks.join("")).exit_code == 0
    times = Peers.asked_at
    expect times.size == 12 and times[4] - times[0] < 1s
    for i in 5..12 { expect times[i] - times[i - 5] >= 1s }
  })
}

test "--rate spaces the requests" {
  with_tool(() => {
    expect run_on(run_header + "A,u1,6.6\nA,u2,8.9\nB,u3,2.5\n", "{plain} --rate 1").exit_code == 0
    times = Peers.asked_at
    expect times[1] - times[0] >= 1s and times[2] - times[1] >= 1s
  })
}

test "commands that run one after another keep to the rate between them" {
  with_tool(() => {
    for _ in 0..2 {
      expect run_on(run_header + "B,u1,2.5\n", "{plain} --rate 1").exit_code == 0
    }

    expect Peers.asked_at[1] - Peers.asked_at[0] >= 1s
  })
}

// ## Pauses

const u1_failed = "r.csv,u1,DB-5,6.6,1030.00,lookup failed,,,,\n"
const u2_failed = "r.csv,u2,DB-5,8.9,1145.00,lookup failed,,,,\n"

fn pause(status: Int, seconds: Int) -> FakeResponse {
  FakeResponse { status, headers: [("retry-after", "{seconds}")] }
}

test "after a 502 or 504 that asks for a long pause, the next lookup fails unsent" {
  with_tool(() => {
    Peers.answer_first(List.filled(2, pause(each(502, 504), 600)))
    start = Clock.monotonic()
    run = run_command(keep_going)
    expect Peers.asked_at.size == 1 and Clock.monotonic() - start < 1s
    expect run.exit_code == 3 and run.stdout == header + u1_failed + u2_failed
  })
}

test "a pause that came with the last 504 holds back the next lookup" {
  with_tool(() => {
    Peers.answer_first(List.filled(3, pause(504, 3)))
    run = run_command(keep_going)
    expect run.exit_code == 3 and peaks_named(run) == ["u1"]
    expect run.stdout == header + u1_failed + camphor_row and Peers.asked_at.size == 4
    for i in 1..4 { expect Peers.asked_at[i] - Peers.asked_at[i - 1] >= 3s }
  })
}

test "after a pause of just 2 minutes, the next lookup is sent and answered" {
  with_tool(() => {
    Peers.answer_first([pause(each(503, 504), 120)])
    run = run_command(keep_going + each("", " --rate 1", " --rate 1000000"))
    expect run.exit_code == 3 and peaks_named(run) == ["u1"]
    expect run.stdout == header + u1_failed + camphor_row
    expect Peers.asked_at.size == 2 and Peers.asked_at[1] - Peers.asked_at[0] >= 120s
  })
}

fn mislabelled_page(status: Int, seconds: Int) -> FakeResponse {
  FakeResponse {
    status,
    headers: [("retry-after", "{seconds}"), ("content-encoding", "gzip")],
    body: "<html>Busy</html>",
  }
}

test "a busy server is tried again after its pause, though its page isn't the gzip that it says" {
  with_tool(() => {
    Peers.answer_first([mislabelled_page(each(503, 429), 5)])
    expect run_command(plain) == CommandResult { stdout: header + limonene_row + camphor_row }
    expect Peers.asked_at.size == 3 and Peers.asked_at[1] - Peers.asked_at[0] >= 5s
  })
}

test "a long pause that comes with such a page holds back the next lookup" {
  with_tool(() => {
    Peers.answer_first([mislabelled_page(each(503, 429), 600)])
    run = run_command(keep_going)
    expect run.exit_code == 3 and run.stdout == header + u1_failed + u2_failed
    expect Peers.asked_at.size == 1
  })
}

table Refusal | status: Int | can_pause: Bool {
  too_many    | 429         | true
  bad_gateway | 502         | true
  unavailable | 503         | true
  timeout     | 504         | true
  broken      | 500         | false
  full        | 507         | false
}

table Wait | seconds: Int {
  zero     | 0
  short    | 3
  long     | 70
  limit    | 120
  too_long | 600
}

test "nothing is sent during a pause, whichever try it came with" (replies: [(Refusal, Wait); 6]) {
  with_tool(() => {
    write_file(
      "r.csv",
      "column,peak,time\nA,u1,6\nA,u2,8\nB,u3,2\nB,u4,3\nB,u5,4\nB,u6,5\nB,u7,6\n",
    )
    for (refusal, wait) in replies { Peers.answer_first([pause(refusal.status, wait.seconds)]) }

    expect run_command(keep_going).stdout.lines().size == 8
    for i, (refusal, wait) in replies {
      next = Peers.asked_at.get(i + 1) else break
      if refusal.can_pause { expect next - Peers.asked_at[i] >= wait.seconds * 1s }
    }
  })
}

test "during a long pause, a reply that's cached is still used" {
  with_tool(() => {
    write_file("r.csv", run_header + "A,u1,6.6\nA,u2,8.9\nB,u3,4.06\nA,u4,7.3\n")
    Peers.answer_first([
      FakeResponse { body: `{"phase":"DB-5","compounds":[]}` },
      FakeResponse { status: each(429, 503), headers: [("retry-after", "3600")] },
    ])
    run = run_command(keep_going)
    expect run.stdout == header + """
      r.csv,u1,DB-5,6.6,1030.00,no candidates,,,,
      r.csv,u2,DB-5,8.9,1145.00,lookup failed,,,,
      r.csv,u3,WAX,4.06,1206.00,lookup failed,,,,
      r.csv,u4,DB-5,7.3,1065.00,no candidates,,,,

      """
    expect run.exit_code == 3 and peaks_named(run) == ["u2", "u3"] and Peers.asked_at.size == 2
  })
}
