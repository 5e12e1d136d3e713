// Tells a copy of an installment from a new one, though a frame's attempt numbers wrap at 256.
//
// Picture the numbers on a ring, each with a mark that says that its installment has been added. An
// installment whose number is marked is a copy. A mark has to be wiped before the sender comes
// round to that number again, but as late as possible, so that old copies are still known. So a
// wiper runs a little ahead of the newest attempt, and `last_free` is how far it has got:
//
//     … 98  99  100 | 101  102 … 108 | 109  110 …
//     recent, to the  free, for the    still marked from
//     newest          next attempts    the last time round
//
// Only an attempt in the free stretch is progress. Hearing 102 here wipes 109 and 110. Any other
// number is taken for a late message, and wipes nothing.

// How many numbers are kept free ahead of the newest. One would nearly do, since the sender only
// moves on after a report on its latest attempt, which shows that the installment or its poll was
// heard. But a report that's a whole wrap late has that number too, and makes the sender move on
// from an attempt that the receiver never heard. This allows for seven of those in a row.
const lookahead: u8 = 8

pub type Attempts { pub readonly is_added: [Bool; 256], last_free: u8 }

// The first attempt that's heard may be a straggler, far behind the newest. So the wiper starts
// half a turn ahead, and stays there until the attempts catch up.
pub fn Attempts.starting_at(attempt: u8) -> Attempts {
  claim every is_added in result.is_added { not is_added }

  Attempts { is_added: [false; 256], last_free: attempt +% 128 }
}

// Follows the frame's progress, from the attempt number of an installment or a poll.
pub fn Attempts.hear(edit self, attempt: u8) {
  // However late a message is, it can only free the few numbers that were last used longest ago.
  claim @last_free
    == if old @last_free -% attempt < lookahead { attempt +% lookahead } else { old @last_free }
  claim every number: u8 {
    is_freed = number -% old @last_free -% 1 < @last_free -% old @last_free
    @is_added[number] == ((old @is_added)[number] and not is_freed)
  }

  // This is how far it is round the ring, going forward from the attempt to the wiper.
  free_ahead = @last_free -% attempt
  if free_ahead >= lookahead { return }
  for _ in 0..lookahead - free_ahead {
    @last_free +%= 1
    @is_added[@last_free] = false
  }
}

// Marks an installment as added. Returns false if it's a copy of one that already was.
pub fn Attempts.add(edit self, attempt: u8) -> Bool {
  claim result == not (old @is_added)[attempt] and @is_added[attempt]

  @hear(attempt)
  not replace(edit @is_added[attempt], true)
}
