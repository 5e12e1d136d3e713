// The receiver's fixed pool of confidence buffers.
//
// One buffer is always left free, so every installment can be tried, and a frame that decodes at
// once costs no other frame its evidence. When too many need keeping, the newest loses its buffer.
// The oldest holds up the sender's window, so it must be able to gather evidence until it decodes.
import ../coding/block { Serial }
import ../coding/confidence { Confidence }
import ./buffer { Buffer, nothing_held }
import ./wire { Header, Held }

// How many frames' evidence can be kept.
pub type Capacity = Size where it >= 1

pub type Pool { pub readonly buffers: List<Buffer> } where buffers.size >= 2
  claim every method { @is_same_size_as(old self) }

  // A frame's evidence is never split between two buffers.
  claim every i, a in @buffers {
    every j, b in @buffers { i == j or a.owner is none or a.owner != b.owner }
  }

pub spec fn Pool.has_free_buffer(self) -> Bool {
  any buffer in @buffers { buffer.owner is none }
}

pub spec fn Pool.holds(self, serial: Serial) -> Bool {
  any buffer in @buffers { buffer.owner == serial }
}

// Whether every buffer but one holds a frame that's older than this one.
pub spec fn Pool.is_full_of_older_frames_than(self, serial: Serial) -> Bool {
  any spare in 0..@buffers.size {
    @buffers[spare].owner is none and every i, buffer in @buffers {
      i == spare or (buffer.owner is some(rival) and rival < serial)
    }
  }
}

// Whether `sum` is just the installment, and all that the pool has of the same frame.
pub spec fn Pool.adds_up_to(self, header: Header, heard: [Confidence], sum: [Confidence]) -> Bool {
  any buffer in @buffers {
    (buffer.owner == header.serial or not @holds(header.serial))
      and buffer.adds_up_to(header, heard, sum)
  }
}

// Whether two pools have the same number of buffers, of the same sizes.
pub spec fn Pool.is_same_size_as(self, other: Pool) -> Bool {
  @buffers.size == other.buffers.size
    and every i, buffer in @buffers { buffer.evidence.size == other.buffers[i].evidence.size }
}

pub fn Pool.new(capacity: Capacity, codeword_rows: u16) -> Pool {
  claim result.buffers.size == capacity + 1
  claim result.has_free_buffer() and every buffer in result.buffers { buffer.owner is none }

  Pool { buffers: List.filled(capacity + 1, Buffer.new(codeword_rows)) }
}

// Adds an installment to its frame's buffer, or to a free one, and returns that buffer's position.
// The caller then has to `release` the frame or `ration` the pool.
pub fn Pool.add(edit self, header: Header, heard: [Confidence]) -> Size {
  proved require @has_free_buffer()
  claim result < @buffers.size and @buffers[result].owner == header.serial
  claim (old @buffers)[result].owner is none or (old @buffers)[result].owner == header.serial
  claim (old self).adds_up_to(header, heard, @buffers[result].evidence)
  claim every i in 0..@buffers.size { i == result or identical(@buffers[i], (old @buffers)[i]) }
  claim never allocates

  at = @find(header.serial) else @find(none) else panic("a buffer is always left free")
  edit buffer = @buffers[at]
  if buffer.owner is none { buffer.assign(header.serial, header.attempt) }
  buffer.add(header, heard)
  at
}

// A poll has no evidence, and only shows which attempt its frame has reached.
pub fn Pool.hear_poll(edit self, header: Header) {
  claim every i, before in old @buffers {
    if before.owner == header.serial {
      @buffers[i].owner == before.owner
        and @buffers[i].evidence == before.evidence
        and @buffers[i].held == before.held
    } else {
      identical(@buffers[i], before)
    }
  }

  if @find(header.serial) is some(at) { @buffers[at].hear_attempt(header.attempt) }
}

pub fn Pool.release(edit self, serial: Serial) {
  claim every i, before in old @buffers {
    if before.owner == serial { @buffers[i].owner is none } else { identical(@buffers[i], before) }
  }

  if @find(serial) is some(at) { @buffers[at].release() }
}

// If no buffer is free, frees the newest frame's.
pub fn Pool.ration(edit self) {
  claim @has_free_buffer()
  claim every i, buffer in @buffers { buffer.owner is none or identical(buffer, (old @buffers)[i]) }

  // A frame only loses its evidence if every buffer is in use, and none by a newer frame.
  claim every i, before in old @buffers {
    identical(@buffers[i], before) or every other in old @buffers {
      other.owner is some(rival) and before.owner is some(loser) and rival <= loser
    }
  }

  var newest = 0, newest_serial = -1
  for at, buffer in @buffers {
    invariant if at == 0 { newest_serial == -1 } else { @buffers[newest].owner == newest_serial }

    serial = buffer.owner else return
    if serial > newest_serial { (newest, newest_serial) = (at, serial) }
  }

  @buffers[newest].release()
}

pub fn Pool.held(self, serial: Serial) -> Held {
  if @find(serial) is some(at) { @buffers[at].held } else { nothing_held }
}

pub fn Pool.in_use(self) -> Size { @buffers.count(buffer => buffer.owner is not none) }

fn Pool.find(self, owner: Serial?) -> Size? { @buffers.find_where(buffer => buffer.owner == owner) }
