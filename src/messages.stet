// What the library and its caller tell each other.

import ./addresses { Family }
import ./attempts { LostAttempt }
import ./lanes { LookupState }
import ./routes { Route, Via }

// Races are numbered from 1, and no number is used twice.
pub type RaceId = Int

// A race's attempts are numbered from 0, in the order that they're dialed.
pub data AttemptId { race: RaceId, number: Int }

// Keep a copy of this, and pass it back with the lookup's answer. The round is the number of times
// that the network had changed since the race began.
pub data LookupId { race: RaceId, round: Int, via: Via, family: Family }

// Asks for the host's addresses in `id.family`. The host has no zero byte after it.
pub data Query { id: LookupId, host: List<u8> }

pub data Connection { attempt: AttemptId, route: Route }

// `exhausted` means that every lookup has ended or is overdue, and every address has been tried.
pub type Reason = exhausted | timed_out | canceled

pub data LookupResult { via: Via, family: Family, state: LookupState }

pub data Failure {
  race: RaceId,
  reason: Reason,
  // Every attempt of the race, with its number as its index.
  attempts: List<LostAttempt>,
  // The lookups on the latest network. They explain a failure that has few attempts, or none.
  lookups: List<LookupResult>,
}

pub type Instruction =
  // No race is running or queued, so there's nothing to wake up for.
  | idle
  // Ask again at this time, or after your next report. This replaces any earlier wake-up.
  | wake_at(Moment)
  // Start a lookup, and report its answer.
  | look_up(Query)
  // Open a socket, start to connect, and report how that goes.
  | dial(Connection)
  // Close this attempt's socket. An attempt that you reported as failed gets this too.
  | close(AttemptId)
  // The race is over, and this socket is yours to keep. Its other attempts have been closed.
  | won(Connection)
  // The race is over, and all of its attempts have been closed.
  | failed(Failure)

// What became of a report. Only one that's `accepted` changes anything. `stale` is normal, and
// means that the lookup, the attempt or the race no longer matters. `unknown` is a bug in the
// caller, which passed an id that it was never given.
pub type Receipt = accepted | stale | unknown

// News of an attempt. The numbers are the caller's own error codes.
pub type Progress = connected | connect_failed(Int) | handshake_succeeded | handshake_failed(Int)
