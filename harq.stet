// Hybrid retransmission for a slow, noisy link.
//
// A Sender encodes each frame with a repeat-accumulate code, and transmits only part of the result.
// If the Receiver can't decode that, it keeps its confidence in each bit, and the sender follows up
// with parity that it hasn't sent yet. Neither does any input or output, so you carry their
// messages.
//
// A PacketSender and a PacketReceiver do the same for packets of any size, which they pack into
// frames and bring out in order.

pub module

import ./coding/block
import ./coding/confidence
import ./link/backlog
import ./link/packet_receiver
import ./link/packet_sender
import ./link/pool
import ./link/receiver
import ./link/sender
import ./link/settings
import ./link/stream
import ./link/unpacker
import ./link/wire

pub type Settings = settings.Settings
pub type MaxPayload = block.MaxPayload
pub type Window = settings.Window
pub type Serial = block.Serial

// A header or a report, which is always 11 bytes.
pub type Message = wire.Message

pub type Sender = sender.Sender
pub type Timeout = sender.Timeout
pub type Installment = sender.Installment
pub type Refused = sender.Refused
pub type BadReport = sender.BadReport

pub type Receiver = receiver.Receiver
pub type Capacity = pool.Capacity
pub type Reception = receiver.Reception
pub type Frame = receiver.Frame
pub type Rejected = receiver.Rejected

pub type PacketSender = packet_sender.PacketSender
pub type HoldTime = packet_sender.HoldTime
pub type PacketNumber = stream.PacketNumber
pub type PacketRefused = backlog.PacketRefused
pub type LimitRefused = backlog.LimitRefused

pub type PacketReceiver = packet_receiver.PacketReceiver
pub type PacketReception = packet_receiver.PacketReception
pub type Packet = unpacker.Packet

// The log-likelihood ratio ln(P(0) / P(1)) of one bit, in quarters. It's capped at ±31 when used.
pub type Confidence = confidence.Confidence

// Converts a demodulator's log-likelihood ratio, in natural units. A NaN counts as no evidence.
pub fn confidence_of(log_ratio: F64) -> Confidence { confidence.confidence_of(log_ratio) }
