// Prints the code's error rate and the decoder's speed, for 1,024-byte frames at several code
// rates.
import random
import ../channel { Channel }
import ../coding/block { FrameId, rows_for, seal }
import ../coding/code { Code, row_bits, row_bytes }
import ../coding/decoder { Decoder }

const payload_bytes = 1024
const frames = 1000

// How many rows are sent, and the SNR at which Shannon's limit for BPSK allows that rate.
const trials = [(144, 2.7), (172, 0.4), (258, -2.8), (387, -5.3), (645, -8.0)]

fn print_trial(code: Code, rows: Int, snr_db: F64) {
  var rng = random.new(1), channel = Channel.new(2), decoder = Decoder.new(code)
  var block = List.filled(code.data_rows * row_bytes, u8(0))
  var codeword = List.filled(code.rows() * row_bytes, u8(0))
  var failures = 0, rounds = 0, spent = 0s
  for serial in 0..frames {
    id = FrameId { session: 0, serial }
    seal(id, rng.bytes(payload_bytes), edit block)
    code.encode(block, edit codeword)
    var evidence = channel.carry(codeword[..rows * row_bytes], snr_db)
    evidence.grow_to(code.rows() * row_bits, 0)

    start = Clock.monotonic()
    outcome = decoder.decode(id, evidence)
    spent += Clock.monotonic() - start
    if outcome is some(found) { rounds += found.rounds } else { failures += 1 }
  }

  rate = F64(code.data_rows) / F64(rows)
  mean_rounds = F64(rounds) / F64(max(frames - failures, 1))
  speed = F64(frames * payload_bytes * 8) / spent.float_seconds() / 1e6
  cells = [
    rate.to_fixed(2),
    snr_db.to_fixed(1),
    "{failures}",
    mean_rounds.to_fixed(1),
    speed.to_fixed(0),
  ]
  Console.print(cells.map(cell => cell.pad_start(9)).join(""))
}

fn main() {
  code = Code.new(rows_for(payload_bytes))
  Console.print("     rate   SNR dB   failed   rounds   Mbit/s   (of {frames} frames)")
  for (rows, limit_db) in trials {
    for margin_db in [1.0, 1.5, 2.0, 3.0] { print_trial(code, rows, limit_db + margin_db) }
  }
}
