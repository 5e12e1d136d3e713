// How sure the receiver is of one bit. It's the log-likelihood ratio ln(P(0) / P(1)) in quarters,
// so a positive number favors 0, a negative one favors 1, and 0 means that nothing is known.
// Confidences from separate receptions of a bit add up.
pub type Confidence = i8

pub const units_per_nat = 4.0

// Stored evidence stops at odds of about 2,300 to 1. That leaves room for the decoder's sums in a
// byte, and lets later receptions outweigh a burst of interference that looked certain.
pub const max_confidence: i8 = 31

pub spec fn is_capped(evidence: [Confidence]) -> Bool {
  every c in evidence { -max_confidence <= c <= max_confidence }
}

// What's known of a bit after one more reception of it.
pub spec fn combined(known: Int, heard: Int) -> Int {
  max(-31, min(known + max(-31, min(heard, 31)), 31))
}

// Converts a demodulator's log-likelihood ratio, in natural units. A NaN counts as no evidence.
pub fn confidence_of(log_ratio: F64) -> Confidence {
  if log_ratio.is_nan() { return 0 }
  i8((log_ratio * units_per_nat).round().to_int_clamped(-max_confidence, max_confidence))
}

// Adds a reception of some bits to what's known of them.
pub simd fn accumulate(edit known: [Confidence], heard: [Confidence]) {
  require known.size == heard.size
  claim every i, c in known { c == combined((old known)[i], heard[i]) }

  for i in 0..known.size {
    sum = known[i].saturating_add(heard[i].clamp(-max_confidence, max_confidence))
    known[i] = sum.clamp(-max_confidence, max_confidence)
  }
}
