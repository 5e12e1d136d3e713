import random
import ../channel { Channel }
import ./block { seal }

const id = FrameId { session: 5, serial: 9 }

type FewRows = Int where 2 <= it <= 5

// Returns what's heard of the first `rows` rows of a payload's codeword.
fn hear(code: Code, payload: [u8], rows: Int, snr_db: F64, seed: Int) -> List<Confidence> {
  var block = List.filled(code.data_rows * 8, u8(0)), codeword = List.filled(code.rows() * 8, u8(0))
  seal(id, payload, edit block)
  code.encode(block, edit codeword)

  var channel = Channel.new(seed)
  var evidence = channel.carry(codeword[..rows * 8], snr_db)
  evidence.grow_to(code.rows() * 64, 0)
  evidence
}

fn some_bytes(count: Size) -> List<u8> { List.filled_by(count, i => u8(i * 37 % 251)) }

test "clean data needs no rounds" {
  code = Code.new(3)
  var decoder = Decoder.new(code)
  expect decoder.decode(id, hear(code, "aurora", 3, 20.0, 1)) == Decoded { size: 6, rounds: 0 }
  expect decoder.guess.starts_with("aurora")
}

test "a frame decodes about 2 dB from Shannon's limit, whatever part of it is sent" {
  (rows, snr_db) = each((37, 4.8), (66, -0.8), (99, -3.3), (165, -6.0))
  code = Code.new(33)
  var decoder = Decoder.new(code)
  found = decoder.decode(id, hear(code, some_bytes(256), rows, snr_db, 1))
  expect found is some(decoded) and decoded.rounds > 0 and decoded.size == 256
  expect decoder.guess.starts_with(some_bytes(256))
}

test "a frame decodes from its parity alone" {
  code = Code.new(9)
  var decoder = Decoder.new(code), evidence = hear(code, some_bytes(64), 36, 3.0, 1)
  evidence[..9 * 64].fill(0)
  expect decoder.decode(id, evidence)?.size == 64 and decoder.guess.starts_with(some_bytes(64))
}

test "nothing is found with too little evidence, or under another frame's name" {
  code = Code.new(3)
  var decoder = Decoder.new(code)
  expect decoder.decode(id, hear(code, "aurora", 4, -5.0, 1)) is none
  expect decoder.decode(FrameId { ..id, serial: 10 }, hear(code, "aurora", 15, 20.0, 1)) is none

  // The decoder had that block a moment ago, and mustn't remember it.
  expect decoder.decode(id, [i8(0); 15 * 64]) is none
}

// The slow model: a bit at a time, in Ints that can't overflow, and with no rotated storage.

fn model_xor(a: Int, b: Int) -> Int { a.sign() * b.sign() * min(a.abs(), b.abs()) }

// Returns the belief in each data bit after each round.
fn model_beliefs(code: Code, evidence: [Confidence], rounds: Int) -> List<List<Int>> {
  rows = code.data_rows
  var beliefs = evidence[..rows * 64].map(c => Int(c)), history = List<List<Int>>()

  // These have an item for each link of each chain. Link t comes just before step t.
  var forward = List.filled(64, List.filled(4 * rows + 1, 1_000_000))
  var backward = List.filled(64, List.filled(4 * rows + 1, 0))
  var advice = List.filled(64, List.filled(4 * rows, 0))
  for turn in 0..4 * rounds {
    first = turn % 4 * rows
    for lane in 0..64 {
      bits = code.steps.map(step => Int(step.source) * 64 + (lane + step.rotation) % 64)
      heard = code.steps.map(step => Int(evidence[Int(step.place) * 64 + lane]))
      for t in first..first + rows {
        beliefs[bits[t]] -= advice[lane][t]
        forward[lane][t + 1] =
          model_xor(forward[lane][t], beliefs[bits[t]].clamp(-32, 32)) + heard[t]
      }

      for t in reverse first..first + rows {
        after = backward[lane][t + 1] + heard[t]
        backward[lane][t] = model_xor(after, beliefs[bits[t]].clamp(-32, 32))
        said = model_xor(forward[lane][t], after).clamp(-32, 32)
        advice[lane][t] = said.sign() * (3 * said.abs()).ceil_div(4)
        beliefs[bits[t]] += advice[lane][t]
      }
    }

    if turn % 4 == 3 { history.push(beliefs) }
  }

  history
}

// Compares them after each of the rounds that a decode may take.
fn expect_agreement(code: Code, evidence: [Confidence]) {
  // Another frame goes first, and mustn't leave anything behind.
  var decoder = Decoder.new(code)
  _ = decoder.decode(FrameId { ..id, serial: 10 }, hear(code, "earlier", code.rows(), 20.0, 1))

  decoder.start(evidence)
  for expected in model_beliefs(code, evidence, max_rounds) {
    decoder.run_round(evidence)
    expect decoder.beliefs.flat_map(row => row[..64].map(c => Int(c))) == expected

    write_guess(decoder.beliefs, edit decoder.guess)
    for at, belief in expected {
      expect ((decoder.guess[at / 8] >> (at % 8)) & 1 == 1) == (belief < 0)
    }
  }
}

test "the decoder agrees with a slow model on a noisy frame" (rows: FewRows, seed: u8) {
  var rng = random.new(seed)
  code = Code.new(rows)
  sent = rng.between(rows, code.rows())
  expect_agreement(code, hear(code, rng.bytes(8), sent, rng.float() * 20.0 - 8.0, seed))
}

test "it also agrees on the strongest evidence, true or not, so no sum wraps" (
  rows: FewRows,
  seed: u8,
) {
  var rng = random.new(seed)
  code = Code.new(rows)
  var evidence = hear(code, rng.bytes(8), code.rows(), 20.0, seed)
  lies = rng.float().powi(3)
  for edit confidence in evidence {
    if rng.chance(lies) { confidence = -confidence }
  }

  expect_agreement(code, evidence)
}

test "it also agrees on evidence that never settles on a codeword" (rows: FewRows, seed: u8) {
  var rng = random.new(seed)
  code = Code.new(rows)
  expect_agreement(code, List.filled_by(code.rows() * 64, _ => i8(rng.between(-31, 31))))
}
