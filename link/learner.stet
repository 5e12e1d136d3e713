// Decides which outcomes the sender's Pace learns from. Those of frames that were only unlucky
// would make all the rest dearer.
import ./pace { Pace }
import ./pending { Pending }
import ./wire { Held, Outcome }

pub data Learner {
  pace: Pace,
  // How many more first installments have decoded than have failed.
  lead: Int = 0,
}

// Teaches the pace the outcome of a frame's latest installment, if that shows what the channel
// needs.
pub fn Learner.learn(edit self, frame: Pending, outcome: Outcome) {
  if frame.has_lost_rows(outcome) { return }

  // Follow-ups are what show how deep a fade is. But if most first installments have decoded since
  // this frame's start, the fade is over, and what the frame still needs says nothing of the rest.
  if frame.lead_at_start is some(before) and @lead > before { return }

  // A storm can cost every frame in the air an installment or its buffer. No new frame starts until
  // those are through, so the sender has to learn of the storm from them.
  if frame.is_intact or @pace.is_telling_despite_loss(frame.rows_expected, outcome) {
    @pace.learn(frame.rows_expected, outcome)
  }
}

// Counts a first installment toward the lead, and marks where the lead stands at the frame's start.
// A frame starts with the first report on it, and again whenever the receiver holds none of it.
pub fn Learner.count_lead(edit self, edit frame: Pending, outcome: Outcome) {
  is_first = frame.lead_at_start is none
  if is_first and not frame.has_lost_rows(outcome) {
    @lead += if outcome is :decoded(_) | :delivered_earlier { 1 } else { -1 }
  }

  if is_first or outcome is :pool_full | :needs_more(Held { rows: 0, .. }) {
    frame.lead_at_start = @lead
  }
}
