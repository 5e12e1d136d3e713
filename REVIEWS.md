# Reviews

The bugs in these two reviews have since been fixed, and the owner has settled their questions.

## 2027-01-07, of d4fe7a8

Three bugs, all in cost or timing. Nothing that I tried lost, repeated or changed a frame or a packet within a session, or caused a panic.

### Bugs, worst first

**1. If a storm begins with a short outage, `code_rate()` goes on showing clear sky for minutes.**
- *Input.* A `PacketSender` with 1,500-byte frames, the default window and a timeout of 625 ms, and a receiver with 8 buffers. The link carries a million symbols a second, with 280 ms each way and 352 symbols for a header. Keep the backlog full of 1,498-byte packets, by README.md's lines for a storm, with `is_storm = sender.code_rate() < 0.4`. Run 20 s at 6 dB and then stay at -7 dB, and lose every message in the storm's first 3 s.
- *Right answer.* The rate falls within seconds of the link coming back. README.md says that it "falls as the weather worsens, so it can tell you of a storm", and that those lines hold waits to about 4 s.
- *What it did.* It still read 0.96 two minutes into the storm, though reports had been arriving since the outage ended. So the limit stayed at 500,000, and packets were accepted and came out a minute late. Three seeds agreed. With 2 buffers it still read 0.96 after five minutes.

  | Outage | Rate is below 0.4 after | Longest wait of a packet accepted after the storm's first 5 s | Packets out in the first 2 minutes |
  |-|-|-|-|
  | none | 4.6 s | 4 s | 690 |
  | 1 s | 88 s | 63 s | 292 |
  | 3 s | 152 s | 63 s | 160 |

  NOTES.md does say that a frame that lost an installment teaches the sender nothing, so the program keeps that rule while it breaks README.md's promise.

**2. Follow-ups of large frames stop growing in a long fade.** This is minor, and costs round trips.
- *Input.* `max_payload: 65_535`, a window of 1 and one buffer. Send a frame, give the receiver each installment with every confidence 0, and hand back each report.
- *Right answer.* NOTES.md says that a follow-up adds at least an eighth to what the receiver holds, up to one codeword, which here is 40,965 rows. So with 83,717 rows held it's at least 10,464, and with 182,009 at least 22,751.
- *What it did.* Both had 8,191 rows.

**3. After a very late poll, a copy of the newest installment is counted twice.** This is minor, and needs a poll that's over a minute late.
- *Input.* `max_payload: 8` and a timeout of 1 s. Send a frame, take its first installment at 0 s and a poll at 1 s, and keep the poll back. Deliver the first installment and 128 follow-ups, 600 ms apart and with every confidence 0, and hand back each report. Then deliver the poll, and then the last follow-up again.
- *Right answer.* The report still says that 1,111 rows are held, as it does for a copy that comes before the poll. NOTES.md says that a copy adds nothing if it's one of its frame's latest 128.
- *What it did.* It said 1,121.

### For the owner to decide
- **A limit below the backlog is refused,** though the ticket allows any size. This is the open question in NOTES.md. With a limit of 1,000 and a backlog of 152, a change to 100 fails, and a packet of 500 bytes is then accepted. README.md's way around it worked.
- **Lowering the limit early doesn't keep waits to 4 s.** README.md's 4 s comes from a run that refuses every offer in about the storm's first minute. On the same hop, with the limit already at 20,000 when -7 dB began, packets accepted in the storm waited up to 18 s. With only 3,000 bytes offered a second they waited up to 12 s, and on a full link with a limit of 9,000, up to 14 s. The limit doesn't count frames that have started. Should README.md's rule for choosing `wanted` allow for those?
- **A sender that restarts without a new session loses packets silently.** Its packet 0 was confirmed, and it went idle, but nothing came out. README.md does ask for a new session, but nothing detects the mistake.
- **A fade that lets headers through never makes the sender quiet.** On the default hop, 300 s at -60 dB cost 159 million symbols and delivered nothing, since each report ends the silence. The ticket on outages only covered a link where nothing arrives.

### What I tried
All of it was by callers that aren't committed, in optimized builds.
- README.md's two examples, from another project through `stet add`, and the storm demo.
- 1,500 random links of packets, with frames of 1 to 9,000 bytes, windows of 1 to 32,767, 1 to 70 buffers, and timeouts both far under and over the round trip. They had up to total loss in either direction, copies, delays of up to a minute, 30 to -50 dB, changes of limit and negative clocks. Every packet came out once and in order, and none was confirmed early.
- 17 frame sizes from 1 to 65,535 bytes, from 30 down to -12 dB and back.
- Deep fades with messages out of order, which README.md says its tests leave out. That cost about what the added delay would. With one buffer at -10 dB, a link that had lost 10% or 30% of its messages often still carried half as much 400 s after the losses ended. That may be bug 1 again.
- 5 million empty packets, and the largest packets in 1-byte frames, with each batch of frames arriving backward. Each took under a second.
- The longest timeout and hold time, an SNR that's infinite or NaN, and a hop of one symbol a second.

I didn't measure README.md's figures for memory or for the decoder's speed again.

## 2027-01-07, of 7013f75

A second review of the same code, which looked where the first didn't. One bug, in cost and timing. Again nothing lost, repeated or changed a frame or a packet, or caused a panic.

### Bugs

**1. If a storm takes a few seconds to arrive, the link all but stops, and `code_rate()` goes on showing clear sky.** This looks like bug 1 above, but it needs no outage and no lost message, and it happens on the default hop. So check any cure for that one against these inputs too.
- *Input.* A `PacketHop` with the default options, 1,500-byte frames and a limit of 500,000. Every 10 ms, fill the backlog with 1,498-byte packets, by README.md's lines for a storm, with `is_storm = code_rate() < 0.4`. Run 20 s at 6 dB, lower the SNR evenly to -7 dB in steps of 10 ms, and stay there.
- *Right answer.* The rate falls within seconds of the weather, and waits stay near 4 s, as they do when the same storm comes all at once. SPEC.md says that the sender learns from recent outcomes, and README.md that the rate "can tell you of a storm". A gentler storm shouldn't be the worse one.
- *What it did,* with seeds 1 to 3. After a fall of 1 s, the rate still read 0.87 or more at 30 s, and packets that were accepted meanwhile came out a minute late.

  | The fall takes | Rate is below 0.4, from the fall's start | Longest wait of a packet accepted 5 s or more after the fall's end | Packets out from 10 to 20 s |
  |-|-|-|-|
  | no time | 4.5 s | 4 s | 60 to 68 |
  | 1 s | 34 to 35 s | 62 to 64 s | 16 |
  | 5 s | 7, 30 and 7 s | 4, 60 and 4 s | 16 to 24 |
  | 10 s | 23 to 29 s | 61 s | 13 to 15 |
  | 20 s | 14 to 18 s | 4 s | 65 to 132 |

- *Plain frames stall too, and for minutes if the pool is small.* These are on a `Hop` whose window is kept full, after 20 s at 6 dB, with seeds 1 to 3. In the last row, `code_rate()` stayed at 0.53 with seed 1, and settles at 0.41.

  | Frames | Buffers | Weather | Stalls for | Frames in each 10 s of the stall | Once it has settled |
  |-|-|-|-|-|-|
  | 1,024 bytes | 8 | to -4 dB in 1 s | 27 s | 24 | 359 |
  | 1,024 bytes | 2 | to -4 dB in 1 s | 97 s | 6 to 8 | 359 |
  | 1,024 bytes | 1 | to -4 dB in 1 s | 3 minutes | 3 or 4 | 359 |
  | 64 bytes | 1 | to -2 dB at once | 10 minutes | about 8 | about 5,600 |

  A new link can start that way too. With 1,024-byte frames, one buffer and a steady -4 dB, it carried 9 frames in each 10 s until it was about 45 s old.

### For the owner to decide
- **Is a fade of one second "brief"?** NOTES.md says that a brief fade only makes the frames that met it dear. On the default hop at 6 dB, that held for 200 ms at -30 dB. After 500 ms the rate fell to 0.58. After 1 s it fell to 0.37, and was below 0.4 from 3.6 to 6.8 s after the sky had cleared, which is a false alarm of a storm. Installments then cost 22,800 symbols in place of 8,860, and the rate took 13 s to get back to 0.9. Over 30 s, the link carried 2,388 frames in place of about 3,385.
- **A very long timeout makes the sender's memory grow.** It keeps about 29 bytes for each installment until that one's timeout has passed, even if its frame was delivered. With a timeout of a million seconds, 5 million frames took 145 MB, against 0.06 MB with 1 s. That only hurts a caller who sets a huge timeout to turn polls off, but README.md's account of memory leaves it out.

### What I tried
All of it was by callers that aren't committed, in optimized builds. Apart from the above, it found nothing.
- Sudden and gradual changes of weather, with frames of 16 to 1,500 bytes and 1 to 8 buffers. Sudden ones also at ten million symbols a second, and back to clear sky.
- Steady loss of up to 30%, and outages of both ways or of reports alone, at SNRs from 6 to -7 dB. The link was back at its usual speed within 10 s of each outage.
- Payloads of zeros, of ones and of random bytes, since the benchmark in soak/costs.stet sends frames that are mostly padding. They cost the same.
- All 8,192 sizes of the code, with the first installment clean, lost or blank, at confidences of -128 and 127. Each frame came out once and unchanged, and a lost first installment always took just one follow-up.
- 1,000 random links of plain frames, with losses, copies, reordering and inverted bits. Headers were also damaged or cut short, and headers and reports were given to the wrong end, to an end for packets, and to ends with another session, frame size or window. All of those were rejected.
- A modem that only gives hard decisions. That works with confidences of ±1 or ±4. With ±31, which overstates them, it carried about a twentieth as much at 0 dB, and nothing at -8 dB.
- Whether cutting the CRC-64 to 48 bits misses any one or two flipped bits of the largest block, in a separate model of it. It misses none.
- README.md's figures for memory, which held, to within about 10%, for the backlog, for waiting frames and for one reception's packets. A buffer for 8-byte frames takes 1 KB, and not 320 bytes. I didn't try the largest settings' 2.2 GB.
- bench/decoder.stet. Its error rates fit README.md's. At 2 dB from the limit it decoded 180 to 580 Mbit/s on this machine, against README.md's 250 to 700.
