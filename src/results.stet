// What a row of the report says under the heading `result`.
import ./lookup { Finding }
import ./retention { Hundredths }

// Only `--confirm` turns a `candidate` into `confirmed` or `unconfirmed`.
pub type Result =
  | outside_ladder
  | lookup_failed
  | no_candidates
  | candidate
  | unconfirmed
  | confirmed(overall: Int, score: Hundredths)

pub table text_of(result: Result) -> Str {
  :outside_ladder  => "outside ladder"
  :lookup_failed   => "lookup failed"
  :no_candidates   => "no candidates"
  :candidate       => "candidate"
  :unconfirmed     => "unconfirmed"
  :confirmed(_, _) => "confirmed"
}

// Returns the result of each of a finding's rows in the plain report.
pub fn plain_result(finding: Finding) -> Result {
  match finding {
    :outside_ladder => :outside_ladder
    :lookup_failed(_) => :lookup_failed
    :indexed(_, []) => :no_candidates
    :indexed(_, _) => :candidate
  }
}
