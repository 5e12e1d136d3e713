# Notes

## Open questions
- **Should a whole wrap of old polls be taken for new ones?** If a frame has had over 240 tries, and its polls from that long ago arrive together and in order, they're the same bytes as polls for new installments that were lost. The receiver takes them for those, so after about 120 a copy of a recent installment can count again. If it ignored polls, it would drop new installments as copies after a long run of losses. Only a wider attempt number could tell the two apart.

## Rules that must always hold
1. No frame is delivered twice.
2. No frame is delivered unless its checksum passes.
3. Evidence from different frames is never combined, even when frame numbers wrap.
4. No bit of a frame is repeated while any of its parity is unsent.
5. The pool of confidence buffers never grows.
6. No frame is given up on, however long an outage lasts. The sender keeps it until it hears that it was delivered, and the oldest frame can always get a buffer.
7. A quiet sender hands out at most one poll in each timeout, and no bits.
8. Every accepted packet comes out exactly once, unchanged and in order, however messages are lost, duplicated, delayed or reordered.
9. No packet is confirmed before it has come out.
10. The backlog never passes its limit.
11. A receiver of packets never keeps more than a window of decoded frames and one unfinished packet.
12. Every rule for frames, above or below, also holds on a link that carries packets.
13. The sender's memory for frames is bounded by its window and frame size, whatever its timeout and however much it has sent.

## Other rules
- A first installment has all of the data and at least 256 bits of parity, but never all of the parity. A new sender starts at a code rate of one half, or lower if `max_payload` is 16 or less.
- The sender learns from whether frames decoded, from how many rows, and in how many rounds. A report that shows a loss teaches it nothing.
- A frame that has lost an installment or its buffer only teaches by failing with at least twice the data's size in rows, or by decoding with more than that. Less can fail in clear sky.
- A follow-up teaches the sender nothing if, of the first installments that it has learned from since that frame's start, more decoded than failed. A frame starts again whenever a report shows that the receiver holds none of it. So a brief fade only makes the frames that met it dear.
- A follow-up makes up what the receiver lacks, and adds at least an eighth to what it holds, rounded down to 64-bit rows, up to one codeword. For a frame with no data, it aims at no less than twice the data's size. After the last parity row, the codeword starts again.
- A report only counts to 65,535 rows. Past that, the sender takes all that it has sent since the last exact count to be held.
- A frame whose first installment was lost, or found no buffer, is rebuilt from parity. Its data isn't sent again while any parity is unsent.
- A copy of an installment that's already in its frame's buffer adds nothing, if it's one of that frame's latest 128. Attempt numbers wrap at 256, so a copy that's nearly that old is counted again, and can cost one extra try.
- A poll changes neither a frame's evidence nor its count of rows, however late it is. It only shows how far the frame's attempt numbers have got.
- The oldest frame that has something to send goes first.
- If a report is overdue, the sender polls with a bare header, once in each timeout, until it goes quiet. A poll counts as a frame in the air, so it may have to wait its turn.
- A silence starts with the first installment or poll that the sender hands out after it last accepted a report, or after it was made. So time spent idle is no silence.
- From the moment that a silence has lasted three timeouts, the sender is quiet. It hands out only polls for its oldest pending frame, each due one timeout after whatever it last handed out, for as long as it takes. It still queues frames while its window has room.
- Any accepted report ends a silence at once, even a copy or one on a frame that's already settled. A rejected one doesn't.
- When the pool is full, the newest undecoded frame loses its evidence. When the sender hears of that, it lowers its limit on frames in the air by one if that frame was still in the air, and cuts it to the demand, but never below one. It adds one back for each frame that's delivered without needing a buffer.
- The demand is the number of frames that were in the air, overdue or holding a buffer when the sender was last asked for something to send. It's one less for each that has since found no room, and one more for each that was delivered without a buffer. So a batch of reports sets much the same limit as it would one at a time.
- A frame can't start until the one a window before it has been reported as delivered. A window is at most 32,767 frames, and a session at most 2^48 - 1, after which `send` panics.
- A message is rejected if its frame is more than 32,767 from the newest that its reader knows of.

### Packets
- The payloads of a link's frames, in order, are its packets with no gaps, each after its size in two little-endian bytes. Those two bytes count as the packet's, and may be split across frames too.
- A packet is refused as too large if it's over 65,535 bytes or wouldn't fit an empty backlog, and otherwise as having no room if it would take the backlog over its limit. A refusal changes nothing.
- The limit can be changed at any time, to any size that's at least the backlog's, and later offers are judged by it. A lower one is refused, and the old limit stays. Bytes that a frame has taken don't count, even if it's still pending.
- A change of limit changes nothing else, so it neither makes a frame due nor restarts a wait, and the receiver isn't told.
- A frame is filled when its first installment is handed out. It starts once it's due, as soon as a plain frame that was queued then could, so follow-ups and polls go first and never wait for the hold time.
- A frame is due when the backlog would fill it, or when the oldest packet with bytes in the backlog was accepted at least the hold time ago. So the rest of a split packet doesn't start its wait again, and a backlog that's at a limit below the frame size still waits.
- While no frame could start, the sender's deadline leaves out the hold time, since only a report or a timeout can change that.
- A packet is confirmed once the frame with its last byte, and every earlier frame, has been reported as delivered.
- A frame that decodes early is reported as delivered at once, and waits its turn without a buffer.
- A receiver of packets rejects a frame that's a window or more past the first that it lacks. No sender starts one, unless a forged report has fooled it.
- An end that carries packets and one that carries plain frames reject each other's messages, as ends with different settings do. For that, a link of packets flips a fixed set of its session's bits.
