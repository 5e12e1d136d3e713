// What the sender knows of one frame, until it hears that the frame was delivered.
import ../coding/block { Serial }
import ./outgoing { Outgoing }
import ./pace { Pace }
import ./wire { Held, Outcome, max_held }

pub data Pending {
  outgoing: Outgoing,
  attempt: u8 = 0,
  stage: Stage = :unsent,
  // How many rows the receiver will hold, if it gets the latest installment and keeps its buffer.
  // Follow-ups are sized by this, since unlike a report's count it goes on past `max_held`.
  rows_expected: Size = 0,
  // Whether that has always been all that were sent.
  is_intact: Bool = true,
  // Whether the latest installment builds on evidence in the receiver's pool.
  uses_buffer: Bool = false,
  // The Learner's lead at this frame's start, once there's been a report on the frame.
  lead_at_start: Int? = none,
}

// A frame is in the air from each installment or poll until its report comes or is overdue.
pub type Stage = unsent | in_air_until(Duration) | overdue | needs_more(Held)

// When the report on a frame in the air is due.
pub data Timer { serial: Serial, deadline: Duration }

// Moves on to the frame's next installment or poll, and returns how many rows that has.
pub fn Pending.plan_installment(edit self, pace: Pace) -> Size {
  rows = match @stage {
    :unsent => pace.first_rows()
    :needs_more(held) => {
      @attempt +%= 1
      @uses_buffer = held.rows > 0
      pace.further_rows(@rows_expected, held.has_data)
    }
    // It may be only the report that was lost, and a poll is the cheapest way to find out.
    :overdue => 0
    :in_air_until(_) => panic("a frame that's in the air isn't in the queue")
  }

  @rows_expected += rows
  rows
}

// Whether the outcome shows that some of the frame went missing before it could be tried.
pub fn Pending.has_lost_rows(self, outcome: Outcome) -> Bool {
  outcome is :needs_more(held) and held.rows != min(@rows_expected, max_held)
}

// Takes the receiver's word for what it holds, if that isn't what was expected.
pub fn Pending.correct_rows_expected(edit self, outcome: Outcome) {
  @rows_expected = match outcome {
    :needs_more(held) if @has_lost_rows(outcome) => held.rows
    :pool_full => 0
    else => return
  }

  @is_intact = false
}
