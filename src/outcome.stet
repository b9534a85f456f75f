// How a run ended, and how the tether passes that on to the script.
import unix

// The tether's own exit codes. They follow timeout(1) and the shells.
pub const own_failure_code: u8 = 125
pub const cannot_run_code: u8 = 126
pub const not_found_code: u8 = 127

// How a process ended.
pub type Status = exited(u8) | killed(unix.SignalNumber)

// The tether couldn't start the command.
pub data Refusal { code: u8, message: Text }

pub fn Refusal.new(take message: Text) -> Refusal { Refusal { code: own_failure_code, message } }
