// Limits how many frames are in the air. In a fade so deep that every frame needs a buffer, symbols
// that are spent on more frames than the receiver's pool holds are wasted.
//
// The limit starts at the window. It falls with each report of a full pool, and rises with each
// frame that's delivered without needing a buffer.
import ./pending { Pending, Stage }
import ./settings { Window }
import ./wire { Held }

pub type Throttle {
  pub readonly window: Window,
  pub readonly limit: Size,
  pub readonly in_air: Size = 0,
  // How many frames may have a buffer or be about to need one, whether or not they're in the air.
  pub readonly contenders: Size = 0,
  // How many there would be, had the sender been asked for more after each report. The limit is cut
  // down to this, so it doesn't matter how many reports the caller hands over before it asks.
  demand: Size = 0,
}
  claim 1 <= @limit <= @window

pub table contends(stage: Stage) -> Bool {
  :unsent                           => false
  :in_air_until(_) or :overdue      => true
  :needs_more(Held { rows: 0, .. }) => false
  :needs_more(_)                    => true
}

pub fn Throttle.new(window: Window) -> Throttle { Throttle { window, limit: window } }

// Every change of a frame's stage goes through here, which keeps the counts right. Inlined, it only
// does the counting that each caller's stage needs.
pub inline fn Throttle.move(edit self, edit frame: Pending, stage: Stage) {
  @count(frame.stage, -1)
  @count(stage, 1)
  frame.stage = stage
}

// The sender has just been asked for something to send, and has answered.
pub fn Throttle.measure_demand(edit self) { @demand = @contenders }

// The frame was delivered, and is about to be forgotten.
pub fn Throttle.note_delivery(edit self, frame: Pending) {
  @count(frame.stage, -1)
  if not frame.uses_buffer {
    @limit = min(@limit + 1, @window)
    @demand = min(@demand + 1, @window)
  }
}

// A frame found the pool full. If it was overdue, it had given up its place in the air already, and
// another may have taken it.
pub fn Throttle.note_full_pool(edit self, was_in_air: Bool) {
  @demand = max(@demand - 1, 1)
  places = if was_in_air { @limit - 1 } else { @limit }
  @limit = max(min(places, @demand), 1)
}

fn Throttle.count(edit self, stage: Stage, change: Int) {
  if stage is :in_air_until(_) { @in_air += change }
  if contends(stage) { @contenders += change }
}
