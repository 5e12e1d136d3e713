# Notes

## Open questions
- **May a lost first installment be sent again straight away?** SPEC.md says that unsent parity always goes out before any bit is repeated, and makes no exception. So a frame whose data bits were lost, or found no buffer, is rebuilt from parity, which takes more symbols than repeating the data would.
- **Do frames have to come out in order?** SPEC.md doesn't say. Each is delivered as soon as it decodes, with its serial number, so that one slow frame holds up no other.

## Rules that must always hold
1. No frame is delivered twice.
2. No frame is delivered unless its checksum passes.
3. Evidence from different frames is never combined, even when frame numbers wrap.
4. No bit of a frame is repeated while any of its parity is unsent.
5. The pool of confidence buffers never grows.
6. No frame is given up on. The sender keeps it until it hears that it was delivered, and the oldest frame can always get a buffer.
