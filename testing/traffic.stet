// Keeps a simulated hop busy, and counts what it carries. The tests and soak/ share this.
import harq { Settings }
import harq/hop { Hop, Options, Totals }

pub const tick = 10ms
pub const clear_db = 6.0

// What a link did in some stretch of time. The symbols include headers.
pub data Tally { frames: Int = 0, installments: Int = 0, symbols: Int = 0 }

pub fn Tally.between(before: Totals, after: Totals) -> Tally {
  Tally {
    frames: after.frames - before.frames,
    installments: after.installments - before.installments,
    symbols: after.symbols - before.symbols,
  }
}

// The symbols for each frame.
pub fn Tally.cost(self) -> Int { @symbols.ceil_div(@frames) }

// Runs the hop for some time, and fills its window before each step.
pub fn run_full(
  edit hop: Hop,
  time: Duration,
  snr_db: F64,
  step: Duration = tick,
  payload: Str = "traffic",
) -> Tally {
  before = hop.totals
  end = hop.now + time
  while hop.now < end {
    while hop.sender.has_room() { _ = hop.send(payload) }
    _ = hop.run(step, snr_db)
  }

  Tally.between(before, hop.totals)
}

// A hop that has been kept full through 20 s of clear sky.
pub fn settled_hop(max_payload: Int = 1024, options: Options = Options {}) -> Hop {
  var hop = Hop.new(Settings { session: 1, max_payload }, options)
  _ = run_full(edit hop, 20s, clear_db)
  hop
}
