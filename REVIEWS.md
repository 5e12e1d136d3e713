# Reviews

## 2027-01-07, of d4fe7a8

Three bugs, all in cost or timing. Nothing that I tried lost, repeated or changed a frame or a packet within a session, or caused a panic.

### Bugs, worst first

**1. If a storm begins with a short outage, `code_rate()` goes on showing clear sky for minutes.**
- *Input.* A `PacketSender` with 1,500-byte frames, the default window and a timeout of 625 ms, and a receiver with 8 buffers. The link carries a million symbols a second, with 280 ms each way and 352 symbols for a header. Keep the backlog full of 1,498-byte packets, by README.md's lines for a storm, with `is_storm = sender.code_rate() < 0.4`. Run 20 s at 6 dB and then stay at -7 dB, and lose every message in the storm's first 3 s.
- *Right answer.* The rate falls within seconds of the link coming back. README.md says that it "falls as the weather worsens, so it can tell you of a storm", and that those lines hold waits to about 4 s.
- *What it did.* It still read 0.96 two minutes into the storm, though reports had been arriving since the outage ended. So the limit stayed at 500,000, and packets were accepted and came out a minute late. Three seeds agreed. With 2 buffers it still read 0.96 after five minutes.

  | Outage | Rate is below 0.4 after | Longest wait of a packet accepted after the storm's first 5 s | Packets out in the first 2 minutes |
  |-|-|-|-|
  | none | 4.6 s | 4 s | 690 |
  | 1 s | 88 s | 63 s | 292 |
  | 3 s | 152 s | 63 s | 160 |

  NOTES.md does say that a frame that lost an installment teaches the sender nothing, so the program keeps that rule while it breaks README.md's promise.

**2. Follow-ups of large frames stop growing in a long fade.** This is minor, and costs round trips.
- *Input.* `max_payload: 65_535`, a window of 1 and one buffer. Send a frame, give the receiver each installment with every confidence 0, and hand back each report.
- *Right answer.* NOTES.md says that a follow-up adds at least an eighth to what the receiver holds, up to one codeword, which here is 40,965 rows. So with 83,717 rows held it's at least 10,464, and with 182,009 at least 22,751.
- *What it did.* Both had 8,191 rows.

**3. After a very late poll, a copy of the newest installment is counted twice.** This is minor, and needs a poll that's over a minute late.
- *Input.* `max_payload: 8` and a timeout of 1 s. Send a frame, take its first installment at 0 s and a poll at 1 s, and keep the poll back. Deliver the first installment and 128 follow-ups, 600 ms apart and with every confidence 0, and hand back each report. Then deliver the poll, and then the last follow-up again.
- *Right answer.* The report still says that 1,111 rows are held, as it does for a copy that comes before the poll. NOTES.md says that a copy adds nothing if it's one of its frame's latest 128.
- *What it did.* It said 1,121.

### For the owner to decide
- **A limit below the backlog is refused,** though the ticket allows any size. This is the open question in NOTES.md. With a limit of 1,000 and a backlog of 152, a change to 100 fails, and a packet of 500 bytes is then accepted. README.md's way around it worked.
- **Lowering the limit early doesn't keep waits to 4 s.** README.md's 4 s comes from a run that refuses every offer in about the storm's first minute. On the same hop, with the limit already at 20,000 when -7 dB began, packets accepted in the storm waited up to 18 s. With only 3,000 bytes offered a second they waited up to 12 s, and on a full link with a limit of 9,000, up to 14 s. The limit doesn't count frames that have started. Should README.md's rule for choosing `wanted` allow for those?
- **A sender that restarts without a new session loses packets silently.** Its packet 0 was confirmed, and it went idle, but nothing came out. README.md does ask for a new session, but nothing detects the mistake.
- **A fade that lets headers through never makes the sender quiet.** On the default hop, 300 s at -60 dB cost 159 million symbols and delivered nothing, since each report ends the silence. The ticket on outages only covered a link where nothing arrives.

### What I tried
All of it was by callers that aren't committed, in optimized builds.
- README.md's two examples, from another project through `stet add`, and the storm demo.
- 1,500 random links of packets, with frames of 1 to 9,000 bytes, windows of 1 to 32,767, 1 to 70 buffers, and timeouts both far under and over the round trip. They had up to total loss in either direction, copies, delays of up to a minute, 30 to -50 dB, changes of limit and negative clocks. Every packet came out once and in order, and none was confirmed early.
- 17 frame sizes from 1 to 65,535 bytes, from 30 down to -12 dB and back.
- Deep fades with messages out of order, which README.md says its tests leave out. That cost about what the added delay would. With one buffer at -10 dB, a link that had lost 10% or 30% of its messages often still carried half as much 400 s after the losses ended. That may be bug 1 again.
- 5 million empty packets, and the largest packets in 1-byte frames, with each batch of frames arriving backward. Each took under a second.
- The longest timeout and hold time, an SNR that's infinite or NaN, and a hop of one symbol a second.

I didn't measure README.md's figures for memory or for the decoder's speed again.
