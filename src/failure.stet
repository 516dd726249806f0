// The ways that the command can fail, and their exit codes.

// Each case holds the message for the user.
pub type Failure = bad_input(LogLine) | bad_setting(LogLine) | lookup_failed(LogLine)

pub const lookup_failed_code: u8 = 3

pub table exit_code(failure: Failure) -> u8 {
  :bad_input(_)     => 1
  :bad_setting(_)   => 2
  :lookup_failed(_) => lookup_failed_code
}
