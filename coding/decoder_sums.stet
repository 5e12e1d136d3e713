// Why the decoder's sums fit in a byte, after any number of rounds.
//
// A belief is always the channel's evidence, which is at most 31, plus one piece of advice from
// each of the four passes, which is at most 24. A pass takes its own advice out before it puts new
// advice in. It has to find the same bit each time, though every pass rotates the row differently.

part of decoder

const max_advice: Int = damped(max_strength)

// The most that a belief can be, without one pass's advice.
const max_without_one: Int = Int(max_confidence) + (passes - 1) * max_advice

spec fn is_within(confidences: [Confidence], limit: Int) -> Bool {
  every c in confidences { -limit <= c <= limit }
}

spec fn is_just_evidence(belief: Doubled, evidence: [Confidence], row: Int) -> Bool {
  every k, c in belief { evidence.get(row * row_bits + k % row_bits) == c }
}

// The step at which a pass takes in a data row.
spec fn step_of(code: Code, pass: Int, row: Int) -> Int {
  opaque

  claim 0 <= result < code.steps.size
  claim if 0 <= pass < passes and 0 <= row < code.data_rows {
    pass * code.data_rows <= result < (pass + 1) * code.data_rows
      and code.steps[result].source == row
      and every at in pass * code.data_rows..(pass + 1) * code.data_rows {
        if code.steps[at].source == row { at == result }
      }
  }

  if not (0 <= pass < passes) { return 0 }
  steps = code.steps[pass * code.data_rows..(pass + 1) * code.data_rows]
  pass * code.data_rows + (steps.find_where(step => step.source == row) else 0)
}

// How far a row's belief is rotated, once this many passes of a round are done.
spec fn rotation_after(code: Code, done: Int, row: Int) -> Int {
  if done == 0 { 0 } else { code.steps[step_of(code, done - 1, row)].rotation }
}

// The same, just before one step of the round.
spec fn rotation_before(code: Code, at: Int, row: Int) -> Int {
  if step_of(code, 3, row) < at { return rotation_after(code, 4, row) }
  if step_of(code, 2, row) < at { return rotation_after(code, 3, row) }
  if step_of(code, 1, row) < at { return rotation_after(code, 2, row) }
  if step_of(code, 0, row) < at { return rotation_after(code, 1, row) }
  0
}

// Whether each edge turns its row from where it was left to where its step wants it.
spec fn follows(code: Code, edges: [Edge]) -> Bool {
  edges.size <= code.steps.size and every at, edge in edges {
    (edge.source, edge.place) == (code.steps[at].source, code.steps[at].place)
      and (rotation_before(code, at, edge.source) + edge.turn) % row_bits == code.steps[at].rotation
  }
}

// What a pass last said about one bit of a data row, counted from the row's unrotated start.
spec fn advice_on(code: Code, advice: [Row], pass: Int, row: Int, bit: Int) -> Int {
  at = step_of(code, pass, row)
  if at < advice.size {
    advice[at][(bit - code.steps[at].rotation).floor_mod(row_bits)]
  } else {
    0
  }
}

spec fn all_advice_on(code: Code, advice: [Row], row: Int, bit: Int) -> Int {
  advice_on(code, advice, 0, row, bit)
    + advice_on(code, advice, 1, row, bit)
    + advice_on(code, advice, 2, row, bit)
    + advice_on(code, advice, 3, row, bit)
}

// Whether what's left of a belief without the four passes' advice is no more than a channel can
// say.
spec fn is_explained(code: Code, belief: Int, advice: [Row], done: Int, row: Int, k: Int) -> Bool {
  bit = (k + rotation_after(code, done, row)) % row_bits
  (belief - all_advice_on(code, advice, row, bit)).abs() <= max_confidence
}

// Whether that's so of every belief, once this many passes of a round are done.
spec fn adds_up(code: Code, beliefs: [Doubled], advice: [Row], done: Int) -> Bool {
  beliefs.size == code.data_rows
    and advice.size == code.steps.size
    and (every said in advice { is_within(said, max_advice) })
    and every row in 0..beliefs.size {
      every k in 0..2 * row_bits { is_explained(code, beliefs[row][k], advice, done, row, k) }
    }
}

spec fn Decoder.is_between_rounds(self) -> Bool {
  adds_up(@code, @beliefs, @advice, 0) and every row in @from_later { is_within(row, max_strength) }
}

// The belief in bit k of a step's data row, without what that step said about it.
spec fn without(beliefs: [Doubled], edge: Edge, said: Row, k: Int) -> Int {
  if edge.source >= beliefs.size or not (0 <= k < row_bits) { return 0 }
  beliefs[edge.source][edge.turn + k] - said[k]
}

// Whether the belief in a step's data row is `data`, plus what that step now says.
spec fn is_advised(beliefs: [Doubled], edge: Edge, data: Row, said: Row) -> Bool {
  is_within(said, max_advice) and edge.source < beliefs.size and every k in 0..2 * row_bits {
    beliefs[edge.source][k] == data[k % row_bits] + said[k % row_bits]
  }
}

// A step finds its row as the pass before left it.
proof fn edge_of_pass(code: Code, edges: [Edge], pass: Int, at: Int) {
  require follows(code, edges), edges.size == code.steps.size
  require 0 <= pass < passes, pass * code.data_rows <= at < (pass + 1) * code.data_rows

  claim edges[at].source < code.data_rows and step_of(code, pass, edges[at].source) == at
  claim (rotation_after(code, pass, edges[at].source) + edges[at].turn) % row_bits
    == code.steps[at].rotation
}

// Taking out a pass's advice leaves only the channel's evidence and the advice of the other three.
proof fn pass_has_headroom(
  code: Code,
  edges: [Edge],
  beliefs: [Doubled],
  advice: [Row],
  pass: Int,
) {
  require follows(code, edges), edges.size == code.steps.size
  require 0 <= pass < passes, adds_up(code, beliefs, advice, pass)

  claim every at in pass * code.data_rows..(pass + 1) * code.data_rows {
    every k in 0..row_bits {
      without(beliefs, edges[at], advice[at], k).abs() <= max_without_one
    }
  } by {
    edge_of_pass(code, edges, pass, at)
    row = edges[at].source
    bit = (edges[at].turn + k + rotation_after(code, pass, row)) % row_bits
    prove is_explained(
      code,
      beliefs[row][edges[at].turn + k],
      advice,
      pass,
      row,
      edges[at].turn + k,
    )
    prove advice_on(code, advice, pass, row, bit) == advice[at][k]
  }
}

// A pass that swaps its old advice for new leaves the beliefs adding up.
proof fn pass_keeps_sums(
  code: Code,
  edges: [Edge],
  old_beliefs: [Doubled],
  old_advice: [Row],
  beliefs: [Doubled],
  advice: [Row],
  pass: Int,
) {
  require follows(code, edges), edges.size == code.steps.size
  require 0 <= pass < passes, adds_up(code, old_beliefs, old_advice, pass)
  require beliefs.size == old_beliefs.size, advice.size == old_advice.size
  require every at in 0..advice.size {
    if pass * code.data_rows <= at < (pass + 1) * code.data_rows {
      is_within(advice[at], max_advice)
        and edges[at].source < beliefs.size
        and every k in 0..2 * row_bits {
          beliefs[edges[at].source][k]
            == without(old_beliefs, edges[at], old_advice[at], k % row_bits)
              + advice[at][k % row_bits]
        }
    } else {
      advice[at] == old_advice[at]
    }
  }

  claim adds_up(code, beliefs, advice, pass + 1)

  prove every row in 0..beliefs.size {
    every k in 0..2 * row_bits {
      is_explained(code, beliefs[row][k], advice, pass + 1, row, k)
    }
  } by {
    at = step_of(code, pass, row)
    edge_of_pass(code, edges, pass, at)
    bit = (k + code.steps[at].rotation) % row_bits
    prove all_advice_on(code, advice, row, bit) - advice[at][k % row_bits]
      == all_advice_on(code, old_advice, row, bit) - old_advice[at][k % row_bits]
  }
}
