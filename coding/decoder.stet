// The iterative decoder (min-sum belief propagation).
//
// A round goes over the accumulator's four passes. In each it runs forward and then backward along
// the chain of parity bits, and works out what that chain says about each data bit. The 64 bits of
// a row are 64 separate chains, so every operation here is on a whole vector of bytes.

part decoder_sums

import ./block { FrameId, passes_checksum, payload_size }
import ./code { Code, Rotation, passes, row_bits, row_bytes }
import ./confidence { Confidence, is_capped, max_confidence }

pub const max_rounds = 24

// How many rounds a frame took. It's 0 if the data arrived with no errors.
pub type Rounds = Int where 0 <= it <= max_rounds

pub data Decoded { size: Size, rounds: Rounds }

type Row = [Confidence; row_bits]

// A row written out twice, so that any rotation of it is one load.
type Doubled = [Confidence; 2 * row_bits]

// A step of the accumulator, as the decoder needs it. A belief is left as the last pass rotated it,
// so `turn` is the difference between that rotation and this step's.
data Edge { source: u16, turn: Rotation, place: u16 }

// All the memory that decoding needs, which is allocated once.
pub type Decoder {
  code: ProofOnly<Code>,
  edges: List<Edge>,
  // For each data row, the channel's evidence plus the advice of all four passes.
  beliefs: List<Doubled>,
  // For each step, what its pass last said about its data row.
  advice: List<Row>,
  // For each step of the current pass, what the forward run leaves for the backward one.
  trail: List<Trail>,
  // For each pass, what the later ones last said about its final parity row.
  from_later: [Row; passes],
  // The latest guess at the block.
  pub readonly guess: List<u8>,
}
  claim @beliefs.size == @code.data_rows and @trail.size == @code.data_rows
  claim @edges.size == @code.steps.size and @advice.size == @code.steps.size
  claim @guess.size == @code.data_rows * row_bytes
  claim follows(@code, @edges)
  claim every method { @codeword_rows() == (old self).codeword_rows() }

pub spec fn Decoder.codeword_rows(self) -> Int { @beliefs.size + @edges.size }

// What's known of a step's data row without this pass, and of the parity row before the step.
data Trail { data: Row, parity: Row }

const unknown: Row = [0; row_bits]

// Stands for certainty, and is more than any sum along a chain.
const known_zeros: Row = [127; row_bits]

// The most that a chain is told about a data bit, and that it's believed about one. With this, no
// sum along a chain can pass 32 + 31, and no belief can pass 31 + 4 * 24. Both fit in a byte.
const max_strength: i8 = 32

pub fn Decoder.new(code: Code) -> Decoder {
  claim result.codeword_rows() == code.rows()

  var rotations = List.filled(code.data_rows, 0), edges = List<Edge>()
  for at, step in code.steps {
    invariant every row, rotation in rotations { rotation == rotation_before(code, at, row) }

    previous = replace(edit rotations[step.source], step.rotation)
    turn = u8((Int(step.rotation) - previous).floor_mod(row_bits))
    edges.push(Edge { source: step.source, turn, place: step.place })
  }

  Decoder {
    code: proof_only(code),
    edges,
    beliefs: List.filled(code.data_rows, [i8(0); 2 * row_bits]),
    advice: List.filled(edges.size, unknown),
    trail: List.filled(code.data_rows, Trail { data: unknown, parity: unknown }),
    from_later: [unknown; passes],
    guess: List.filled(code.data_rows * row_bytes, u8(0)),
  }
}

// Looks for this frame's block, given a confidence for each bit of its codeword. If it's found, the
// payload is at the start of `guess`.
pub fn Decoder.decode(edit self, id: FrameId, evidence: [Confidence]) -> Decoded? {
  require evidence.size == (@beliefs.size + @edges.size) * row_bits
  proved require is_capped(evidence)
  claim if result is some(found) { passes_checksum(id, @guess, found.size) }
  claim never allocates
  claim never panics

  @start(evidence)
  for rounds in 0..=max_rounds {
    invariant @is_between_rounds()

    if rounds > 0 { @run_round(evidence) }
    write_guess(@beliefs, edit @guess)
    if payload_size(id, @guess) is some(size) { return Decoded { size, rounds } }
  }

  none
}

// Forgets the last frame, and believes just what the channel said.
simd fn Decoder.start(edit self, evidence: [Confidence]) {
  proved require is_capped(evidence)
  claim @is_between_rounds()

  // Nothing is left of the last frame.
  claim every row, belief in @beliefs { is_just_evidence(belief, evidence, row) }
  claim (every row in @advice { is_within(row, 0) })
    and every row in @from_later { is_within(row, 0) }

  for row in 0..@beliefs.size {
    invariant every done in 0..row { is_just_evidence(@beliefs[done], evidence, done) }

    @beliefs[row] = doubled(row_at(evidence, row * row_bits))
  }

  @advice.fill(unknown)
  @from_later.fill(unknown)
}

fn Decoder.run_round(edit self, evidence: [Confidence]) {
  proved require is_capped(evidence), @is_between_rounds()
  claim @is_between_rounds()

  rows = @beliefs.size
  var parity = known_zeros
  for pass in 0..passes {
    invariant adds_up(@code, @beliefs, @advice, pass)
    invariant every row in @from_later { is_within(row, max_strength) }

    spec old_beliefs = @beliefs
    spec old_advice = @advice
    proof pass_has_headroom(@code, @edges, @beliefs, @advice, pass)
    edges = @edges[pass * rows..(pass + 1) * rows]
    edit advice = @advice[pass * rows..(pass + 1) * rows]
    parity = run_forward(edges, evidence, @beliefs, advice, parity, edit @trail)
    first = run_backward(edges, evidence, @trail, @from_later[pass], edit @beliefs, edit advice)
    if pass > 0 { @from_later[pass - 1] = first }
    proof pass_keeps_sums(@code, @edges, old_beliefs, old_advice, @beliefs, @advice, pass)
  }
}

// Takes what's known of the parity row before a pass, and returns what's known of its last one.
simd fn run_forward(
  edges: [Edge],
  evidence: [Confidence],
  beliefs: [Doubled],
  advice: [Row],
  before: Row,
  edit trail: [Trail],
) -> Row {
  require advice.size == edges.size, trail.size == edges.size
  proved require is_capped(evidence)
  proved require every at, edge in edges {
    every k in 0..row_bits {
      without(beliefs, edge, advice[at], k).abs() <= max_without_one
    }
  }

  claim every at, edge in edges {
    every k in 0..row_bits { trail[at].data[k] == without(beliefs, edge, advice[at], k) }
  }

  var parity = before
  for at, edge in edges {
    invariant every done in 0..at {
      every k in 0..row_bits {
        trail[done].data[k] == without(beliefs, edges[done], advice[done], k)
      }
    }

    heard = row_at(evidence, Int(edge.place) * row_bits)
    var data = row_at(beliefs[edge.source], edge.turn)
    for k in 0..row_bits { data[k] = minus(data[k], advice[at][k]) }
    trail[at] = Trail { data, parity }
    for k in 0..row_bits {
      parity[k] = plus(of_xor(parity[k], limited(data[k])), heard[k])
    }
  }

  parity
}

// Takes what later passes say of this one's last parity row, and returns what this one says of the
// row before it. On the way it replaces its advice, and updates the beliefs.
simd fn run_backward(
  edges: [Edge],
  evidence: [Confidence],
  trail: [Trail],
  after: Row,
  edit beliefs: [Doubled],
  edit advice: [Row],
) -> Row {
  require advice.size == edges.size, trail.size == edges.size
  proved require is_capped(evidence), is_within(after, max_strength)
  proved require edges.all_distinct(edge => edge.source)
  proved require every step in trail { is_within(step.data, max_without_one) }
  claim is_within(result, max_strength)
  claim every at, edge in edges { is_advised(beliefs, edge, trail[at].data, advice[at]) }

  var parity = after
  for at, edge in reverse edges {
    invariant is_within(parity, max_strength)
    invariant every done in at..edges.size {
      is_advised(beliefs, edges[done], trail[done].data, advice[done])
    }

    heard = row_at(evidence, Int(edge.place) * row_bits)
    Trail { data, parity: previous } = trail[at]
    var said = unknown, belief = unknown
    for k in 0..row_bits {
      invariant is_within(parity, max_strength) and is_within(said, max_advice)
      invariant every done in 0..k { belief[done] == data[done] + said[done] }

      both = plus(parity[k], heard[k])
      said[k] = damped(limited(of_xor(previous[k], both)))
      belief[k] = plus(data[k], said[k])
      parity[k] = of_xor(both, limited(data[k]))
    }

    advice[at] = said
    beliefs[edge.source] = doubled(belief)
  }

  parity
}

// These two save the overflow guards, and every caller has to prove that they don't wrap.
inline fn plus(a: Confidence, b: Confidence) -> Confidence {
  proved require -128 <= a + b <= 127

  a +% b
}

inline fn minus(a: Confidence, b: Confidence) -> Confidence {
  proved require -128 <= a - b <= 127

  a -% b
}

// The confidence in the XOR of two bits: the weaker of the two, with the product of their signs.
inline fn of_xor(a: Confidence, b: Confidence) -> Confidence { max(min(a, b), minus(0, max(a, b))) }

inline fn limited(c: Confidence) -> Confidence { c.clamp(-max_strength, max_strength) }

// `of_xor` overstates a confidence, which taking three quarters makes up for.
inline fn damped(c: Confidence) -> Confidence { c - c / 4 }

simd fn write_guess(beliefs: [Doubled], edit guess: [u8]) {
  require guess.size == beliefs.size * row_bytes

  for row, belief in beliefs {
    var bits: u64 = 0
    for k in 0..row_bits {
      bits |= if belief[k] < 0 { u64(1) << k } else { 0 }
    }

    guess.store_le64(row * row_bytes, bits)
  }
}

inline fn row_at(confidences: [Confidence], at: Size) -> Row {
  require at + row_bits <= confidences.size
  claim every k in 0..row_bits { result[k] == confidences[at + k] }

  var row = unknown
  for k in 0..row_bits { row[k] = confidences[at + k] }
  row
}

inline fn doubled(row: Row) -> Doubled {
  claim every k in 0..2 * row_bits { result[k] == row[k % row_bits] }

  var twice = [i8(0); 2 * row_bits]
  for k in 0..row_bits { twice[k] = row[k] }
  for k in 0..row_bits { twice[row_bits + k] = row[k] }
  twice
}
