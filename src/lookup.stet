// Looks up a peak, from its time to its ranked candidates, and decides what a failure leads to.
import ./cache { Cache }
import ./failure { Failure }
import ./inputs { Column, Peak }
import ./ranking { Compound }
import ./reference { LookupFailure, Server }
import ./retention { Index, Time }

// A peak outside the ladder has nowhere to keep an index or a candidate. One whose lookup failed
// has no list, so it can't be taken for one whose list is empty.
pub type Finding =
  | outside_ladder
  | indexed(index: Index, candidates: List<Compound>)
  | lookup_failed(index: Index)

// A report has a row for each candidate, or one for a peak that has none.
pub fn Finding.row_count(self) -> Int {
  if self is :indexed(_, candidates) { max(candidates.size, 1) } else { 1 }
}

// A peak that the server didn't answer for. Of those that share a request, only the one that made
// it has the reason.
pub data Unanswered { index: Index, reason: LookupFailure? }

pub fn identify(column: Column, time: Time, edit replies: Cache) -> Finding {
  claim if not column.ladder.covers(time) { succeeds and result is :outside_ladder }
  claim fails == (Cache.reply_to failed _)
  claim if fails Unanswered(unanswered) {
    column.ladder.index_at(time) == unanswered.index
      and (unanswered.reason is not none) == (Server.ask failed _)
  }

  claim if succeeds { result is not :lookup_failed(_) }
  claim if succeeds and result is :outside_ladder { not column.ladder.covers(time) }
  claim if succeeds and result is :indexed(index, candidates) {
    column.ladder.index_at(time) == index
      and ranking.is_ranked(candidates, index)
      and every candidate in candidates { candidate.is_in_window(index, column.polarity) }
  }

  // The candidates come from a reply for this column's phase, so a failure can't become "none".
  // If the server kept to its API, they're all that it knows of in the window.
  claim if succeeds and result is :indexed(index, candidates) {
    any Cache.reply_to returned reply {
      reply.query == cache.query_for(column.phase, column.polarity, index)
        and reply.query.phase == column.phase
        and candidates == ranking.rank(reply.compounds, index, column.polarity)
        and every library: List<Compound> {
          if reply.is_true_to(library) {
            ranking.is_selection(candidates, library, index, column.polarity)
          }
        }
    }
  }

  index = column.ladder.index_at(time) else return :outside_ladder
  reply = replies.reply_to(cache.query_for(column.phase, column.polarity, index)) catch e {
    fail match e {
      LookupFailure(reason) => Unanswered { index, reason }
      cache.AlreadyFailed(_) => Unanswered { index, reason: none }
    }
  }

  :indexed(index, ranking.rank(reply.compounds, index, column.polarity))
}

// One command's lookups. The first that fails ends the command, unless it's to keep going.
pub type Lookups { replies: Cache, keep_going: Bool }

pub fn Lookups.new(take replies: Cache, keep_going: Bool) -> Lookups {
  Lookups { replies, keep_going }
}

pub fn Lookups.all_answered(self) -> Bool { @replies.failed.is_empty() }

// Whether the requests that are kept as failed are those of `earlier`, and those that have failed
// since.
pub spec fn Lookups.follows_from(self, earlier: Lookups) -> Bool {
  @keep_going == earlier.keep_going
    and @replies.keeps_failures(earlier.replies.failed)
    and @all_answered() == (earlier.all_answered() and Server.ask never failed)
}

pub spec fn Lookups.must_stop(self) -> Bool { not @keep_going and Server.ask failed _ }

// Returns what a report says of one peak of `run`.
pub fn Lookups.look_up(edit self, run: Text, peak: Peak, column: Column) -> Finding {
  // The finding is what was found at the peak's own time, or says that this lookup failed.
  claim identify.calls.size == 1
  claim before identify(on, time, _) { on == column and time == peak.time }
  claim if succeeds {
    if result is :lookup_failed(index) {
      identify failed _ and column.ladder.index_at(peak.time) == index
    } else {
      identify returned result
    }
  }

  // It says so exactly when the request for its own phase and range has failed.
  claim if succeeds and column.ladder.index_at(peak.time) is some(index) {
    (result is :lookup_failed(_))
      == @replies.failed.has(cache.query_for(column.phase, column.polarity, index))
  }

  // Only a request that fails is kept as failed. It isn't made again, and may end the command.
  claim @follows_from(old self)
  claim before Server.ask(_, query) { cache.has_not_failed(query, old @replies.failed) }
  claim fails == @must_stop()

  // There's a message for a request that fails, and none for the later peaks that share it.
  claim Log.line.calls.size == if @keep_going and Server.ask failed _ { 1 } else { 0 }

  identify(column, peak.time, edit @replies) catch unanswered {
    if unanswered.reason is some(reason) {
      message: LogLine = "can't look up {peak.name} of {run} on {column.phase}: {reason}"
      if not @keep_going { fail Failure.lookup_failed(message) }
      Log.line("peak-lookup: {message}")
    }

    :lookup_failed(unanswered.index)
  }
}
