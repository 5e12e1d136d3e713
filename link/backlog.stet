// The bytes of accepted packets that no frame has taken yet.
//
// Packets follow one another with no gaps, each after its size in two little-endian bytes. A frame
// takes the next bytes of that stream, wherever they start and end.

pub const max_packet = 65_535
pub const prefix_size = 2

// Counts a link's packets from 0.
pub type PacketNumber = Int where it >= 0

pub type Backlog {
  limit: Size,
  bytes: Deque<u8> = Deque(),
  // One for each packet that has bytes here, oldest first.
  arrivals: Deque<Arrival> = Deque(),
  // How many bytes frames have taken, and how many packets have had their last byte taken.
  taken: Int = 0,
  pub readonly packed: PacketNumber = 0,
}

// `end` is how many bytes the stream has, up to and including this packet.
type Arrival { time: Duration, end: Int }

pub type PacketRefused = too_large | no_room

PacketRefused is Shown {
  fn text(self) -> Text {
    match self {
      :too_large => "the packet is over 65,535 bytes, or wouldn't fit an empty backlog"
      :no_room => "the packet would take the backlog over its limit"
    }
  }
}

pub fn Backlog.new(limit: Size) -> Backlog { Backlog { limit } }

pub fn Backlog.size(self) -> Size { @bytes.size }

// When the oldest packet that has bytes here was accepted.
pub fn Backlog.waiting_since(self) -> Duration? { @arrivals.first()?.time }

// Accepts the whole packet and returns its number, or else changes nothing.
pub fn Backlog.add(edit self, packet: [u8], now: Duration) -> PacketNumber fails PacketRefused {
  needed = prefix_size + packet.size
  if packet.size > max_packet or needed > @limit { fail :too_large }
  if @bytes.size + needed > @limit { fail :no_room }

  number = @packed + @arrivals.size
  for byte in u16(packet.size).le_bytes() { @bytes.push_back(byte) }
  for byte in packet { @bytes.push_back(byte) }
  @arrivals.push_back(Arrival { time: now, end: @taken + @bytes.size })
  number
}

// Removes and returns as many of the oldest bytes as fit in a frame.
pub fn Backlog.fill_frame(edit self, max_payload: Size) -> List<u8> {
  var payload = List<u8>()
  while payload.size < max_payload and @bytes.pop_front() is some(byte) { payload.push(byte) }

  @taken += payload.size
  while @arrivals.first() is some(oldest) and oldest.end <= @taken {
    _ = @arrivals.pop_front()
    @packed += 1
  }

  payload
}
