// Remembers which frames have been delivered, in a fixed amount of memory.
//
// The sender doesn't start a frame until the one a window before it has been delivered. So frames
// that are a whole number of windows apart come in order, and one count stands for all of them.
import ../coding/block { Serial }
import ./settings { Window }

pub type Ledger { counts: List<Int> } where counts.size >= 1
  claim every count in @counts { count >= 0 }
  claim every method { @counts.size == old @counts.size }

pub spec fn Ledger.window(self) -> Int { @counts.size }

pub fn Ledger.new(window: Window) -> Ledger {
  claim every serial: Serial { not result.has(serial) }

  Ledger { counts: List.filled(window, 0) }
}

pub fn Ledger.has(self, serial: Serial) -> Bool {
  serial / @counts.size < @counts[serial % @counts.size]
}

// Whether the frame is undelivered, and is one that the sender could have started.
pub fn Ledger.awaits(self, serial: Serial) -> Bool {
  claim if result { not @has(serial) }
  claim result == (not @has(serial) and (serial < @window() or @has(serial - @window())))

  serial / @counts.size == @counts[serial % @counts.size]
}

pub fn Ledger.record(edit self, serial: Serial) {
  proved require @awaits(serial)
  claim every other: Serial { @has(other) == (other == serial or (old self).has(other)) }

  @counts[serial % @counts.size] += 1
}
