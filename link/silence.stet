// How long the sender has been handing things out without accepting a report.
import ../coding/block { Serial }
import ./pending { Timer }

// How many timeouts a silence lasts before the sender goes quiet.
const patience = 3

pub type Silence {
  // When the first installment or poll was handed out, of those since a report was last accepted.
  pub readonly since: Duration? = none,
  // During a silence: the frame that began it, the timer of what was handed out last, and the
  // latest time that the caller has given since then.
  pub readonly first_serial: ProofOnly<Serial> = proof_only(0),
  pub readonly last_timer: ProofOnly<Timer> = proof_only(Timer { serial: 0, deadline: 0s }),
  pub readonly clock: ProofOnly<Duration> = proof_only(0s),
}

pub fn Silence.new() -> Silence { Silence {} }

pub fn Silence.note_time(edit self, now: Duration) { @clock = proof_only(max(now, @clock)) }

// An installment or a poll has been handed out, with this timer.
pub fn Silence.note_sent(edit self, timer: Timer, now: Duration) {
  if @since is none {
    @since = now
    @first_serial = proof_only(timer.serial)
  }

  @last_timer = proof_only(timer)
  @clock = proof_only(now)
}

pub fn Silence.end(edit self) { @since = none }

pub fn Silence.is_quiet(self, now: Duration, timeout: Duration) -> Bool {
  @since is some(start) and now - start >= timeout * patience
}
