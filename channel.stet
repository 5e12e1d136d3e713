// A simulated radio channel: one bit to a symbol (BPSK), with white Gaussian noise.

pub module

import random
import ./coding/confidence { Confidence, confidence_of, is_capped }

pub type Channel { rng: random.Rng }

// The same seed gives the same noise.
pub fn Channel.new(seed: Int) -> Channel { Channel { rng: random.new(seed) } }

// Sends the bits, the lowest of each byte first, and returns a demodulator's confidence in each.
// `snr_db` is the ratio of a symbol's energy to the noise density (Es/N0), in decibels.
pub fn Channel.carry(edit self, bits: [u8], snr_db: F64) -> List<Confidence> {
  claim is_capped(result)

  // The noise has a deviation of 1, so a noisy symbol's log-likelihood ratio is its value times
  // twice the amplitude.
  amplitude = (2.0 * F64(10).pow(snr_db / 10.0)).sqrt()
  scale = 2.0 * amplitude

  var heard = List<Confidence>()
  heard.reserve(bits.size * 8)
  for byte in bits {
    for at in 0..8 by 2 {
      (first, second) = @rng.normal32_pair()
      heard.push(confidence_of(scale * (symbol(byte >> at) * amplitude + F64(first))))
      heard.push(confidence_of(scale * (symbol(byte >> (at + 1)) * amplitude + F64(second))))
    }
  }

  heard
}

// The symbol for the lowest of these bits.
fn symbol(bits: u8) -> F64 { 1.0 - 2.0 * F64(bits & 1) }
