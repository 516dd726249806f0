// Looks up one peak, from its time to its ranked candidates.
import ./cache { Cache }
import ./inputs { Column }
import ./ranking { Compound }
import ./reference { LookupFailure }
import ./retention { Index, Time }

// A peak outside the ladder has nowhere to keep an index or a candidate. One whose lookup failed
// has no list, so it can't be taken for one whose list is empty.
pub type Finding =
  | outside_ladder
  | indexed(index: Index, candidates: List<Compound>)
  | lookup_failed(index: Index)

// A report has a row for each candidate, or one for a peak that has none.
pub fn Finding.row_count(self) -> Int {
  if self is :indexed(_, candidates) { max(candidates.size, 1) } else { 1 }
}

// A peak that the server didn't answer for. Of those that share a request, only the one that made
// it has the reason.
pub data Unanswered { index: Index, reason: LookupFailure? }

pub fn identify(column: Column, time: Time, edit replies: Cache) -> Finding {
  claim if not column.ladder.covers(time) { succeeds and result is :outside_ladder }
  claim fails == (Cache.reply_to failed _)
  claim if fails Unanswered(unanswered) {
    column.ladder.index_at(time) == unanswered.index
      and (unanswered.reason is not none) == (reference.Server.ask failed _)
  }

  claim if succeeds { result is not :lookup_failed(_) }
  claim if succeeds and result is :outside_ladder { not column.ladder.covers(time) }
  claim if succeeds and result is :indexed(index, candidates) {
    column.ladder.index_at(time) == index
      and ranking.is_ranked(candidates, index)
      and every candidate in candidates { candidate.is_in_window(index, column.polarity) }
  }

  // The candidates come from a reply for this column's phase, so a failure can't become "none".
  // If the server kept to its API, they're all that it knows of in the window.
  claim if succeeds and result is :indexed(index, candidates) {
    any Cache.reply_to returned reply {
      reply.query == cache.query_for(column.phase, column.polarity, index)
        and reply.query.phase == column.phase
        and candidates == ranking.rank(reply.compounds, index, column.polarity)
        and every library: List<Compound> {
          if reply.is_true_to(library) {
            ranking.is_selection(candidates, library, index, column.polarity)
          }
        }
    }
  }

  index = column.ladder.index_at(time) else return :outside_ladder
  reply = replies.reply_to(cache.query_for(column.phase, column.polarity, index)) catch e {
    fail match e {
      LookupFailure(reason) => Unanswered { index, reason }
      cache.AlreadyFailed(_) => Unanswered { index, reason: none }
    }
  }

  :indexed(index, ranking.rank(reply.compounds, index, column.polarity))
}
