# Notes

## Rules that must always hold
1. No frame is delivered twice.
2. No frame is delivered unless its checksum passes.
3. Evidence from different frames is never combined, even when frame numbers wrap.
4. No bit of a frame is repeated while any of its parity is unsent.
5. The pool of confidence buffers never grows.
6. No frame is given up on, however long an outage lasts. The sender keeps it until it hears that it was delivered, and the oldest frame can always get a buffer.
7. A quiet sender hands out at most one poll in each timeout, and no bits.
8. Every accepted packet comes out exactly once, unchanged and in order, however messages are lost, duplicated, delayed or reordered.
9. No packet is confirmed before it has come out.
10. The backlog never passes its limit.
11. A receiver of packets never keeps more than a window of decoded frames and one unfinished packet.
12. Every rule for frames, above or below, also holds on a link that carries packets.
13. The sender's memory for frames is bounded by its window and frame size, whatever its timeout and however much it has sent.

## Other rules
These are the ones that neither SPEC.md nor README.md gives.

### Frames
- **First installments.** One has at least 256 bits of parity, but never all of it. A new sender starts at a code rate of one half, or lower if `max_payload` is 16 or less.
- **Follow-ups.** One makes up what the receiver lacks, and adds at least an eighth to what it holds, rounded down to rows, up to one codeword. A frame whose first installment was lost, or found no buffer, is rebuilt from parity, and its follow-up aims at no less than twice the data's size. A report only counts to 65,535 rows. Past that, the sender takes all that it has sent since the last exact count to be held.
- **Learning.** The sender learns from whether a frame decoded, from how many rows, and in how many rounds, except in three cases:
  - The report shows a loss.
  - The frame has lost an installment or its buffer, and it failed with less than twice the data's size in rows, or decoded with no more than that. So few rows can fail in clear sky.
  - Of the first installments that the sender has learned from since the frame's start, more decoded than failed. A frame starts again whenever a report shows that the receiver holds none of it.
- **Order.** The oldest frame that has something to send goes first.
- **Frames in the air.** A frame is in the air from each installment or poll until its report comes or is overdue, and the sender limits how many are, so even a poll may have to wait its turn. The limit rises by one for each frame that's delivered without needing a buffer. When a report says that the pool was full, the limit falls by one if that frame was still in the air, and is cut to the demand, but never below one. The demand is the number of frames that were in the air, overdue or holding a buffer when the sender was last asked for something to send, less one for each that has since found the pool full, and plus one for each that was delivered without a buffer.
- **Silence.** A silence starts with the first installment or poll that the sender hands out after it was made or last accepted a report, so time spent idle is no silence. The sender polls once in each timeout for each frame whose report is overdue, until the moment that the silence has lasted three timeouts. From then on it's quiet, and each poll is due one timeout after whatever it last handed out. Any accepted report ends the silence at once, even a copy or one on a frame that's already settled.
- **A full pool.** The newest undecoded frame loses its evidence.
- **Copies.** A copy of an installment that's already in its frame's buffer adds nothing, if it's one of that frame's latest 128. A poll only shows how far the frame's attempt numbers have got.
- **Serials.** A frame can't start until the one a window before it has been reported as delivered. A message is rejected if its frame is more than 32,767 from the newest that its reader knows of. A session has at most 2^48 - 1 frames, after which `send` panics.

### Packets
- **Layout.** The payloads of a link's frames, in order, are its packets with no gaps, each after its size in two little-endian bytes. Those two bytes count as the packet's, and may be split across frames too. A link of packets flips a fixed set of its session's bits, to tell its messages from those of a link of frames.
- **The backlog's limit.** An offer is judged by the limit at that moment. The packet is too large if it's over 65,535 bytes or wouldn't fit an empty backlog, and only otherwise can it be refused as having no room.
- **Starting a frame.** A frame is due when the backlog would fill it, or when the oldest packet with bytes in the backlog was accepted at least the hold time ago. So the rest of a split packet doesn't start its wait again, and a backlog that's at a limit below the frame size still waits. A frame that's due starts as soon as one that was queued then by `send` could, so follow-ups and polls go first and never wait for the hold time. While no frame could start, the sender's deadline leaves out the hold time.
- **Confirming.** A packet is confirmed once the frame with its last byte, and every earlier frame, has been reported as delivered.
- **Early frames.** A frame that decodes early is reported as delivered at once, and waits its turn without a buffer. One that's a window or more past the first that the receiver lacks is rejected. No sender starts such a frame, unless a forged report has fooled it.
