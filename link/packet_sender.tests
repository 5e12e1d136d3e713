import ./buffer { nothing_held }
import ./wire { Outcome, Report, write_report }

const link = Settings { session: 3, max_payload: 100, window: 8 }

fn bytes(size: Size) -> List<u8> { List.filled(size, u8(7)) }

fn PacketSender.tell(edit self, settings: Settings, serial: Serial, outcome: Outcome) {
  @hear_report(write_report(for_packets(settings), Report { serial, attempt: 0, outcome }))
}

// Transmits all that it can, and returns the serials.
fn PacketSender.flush(edit self, now: Duration) -> List<Serial> {
  var serials = List<Serial>()
  while @next_installment(now) is some(installment) { serials.push(installment.serial) }
  serials
}

test "the backlog takes packets up to its limit, and a first installment makes room" {
  var sender = PacketSender.new(link, 1s, backlog_limit: 200)
  expect sender.offer(bytes(199), 0s) fails :too_large
  expect sender.offer(bytes(150), 0s) == 0
  expect sender.offer(bytes(47), 0s) fails :no_room
  expect sender.offer(bytes(46), 0s) == 1 and sender.backlog_size() == 200
  expect sender.next_installment(0s)?.serial == 0 and sender.backlog_size() == 100
  expect sender.offer(bytes(98), 0s) == 2
}

test "a higher limit makes room at once" {
  var sender = PacketSender.new(link, 1s, backlog_limit: 200)
  expect sender.backlog_limit() == 200 and sender.offer(bytes(150), 0s) == 0
  expect sender.offer(bytes(47), 0s) fails :no_room

  sender.set_backlog_limit(300)
  expect sender.backlog_limit() == 300 and sender.offer(bytes(47), 0s) == 1
  expect sender.offer(bytes(98), 0s) fails :no_room
  expect sender.offer(bytes(97), 0s) == 2 and sender.backlog_size() == 300
}

test "the limit can be zero, or far above the largest packet" {
  var sender = PacketSender.new(link, 1s, backlog_limit: 1000)
  sender.set_backlog_limit(0)
  expect sender.offer("", 0s) fails :too_large
  sender.set_backlog_limit(2)
  expect sender.offer("", 0s) == 0

  sender.set_backlog_limit(each(1_000_000, 1 << 56))
  expect sender.offer(bytes(65_536), 0s) fails :too_large
  expect sender.offer(bytes(65_535), 0s) == 1
}

test "a change of limit leaves the hold time running" {
  var sender = PacketSender.new(link, 1s, 1000, hold: 50ms)
  _ = sender.offer(bytes(10), 0s)
  limit = each(500, 12)
  for _ in 0..2 { sender.set_backlog_limit(limit) }
  expect sender.flush(20ms).is_empty() and sender.backlog_size() == 12
  expect sender.next_deadline() == 50ms and sender.flush(50ms) == [0]
}

test "a limit below the backlog is refused, until frames have taken enough" {
  var sender = PacketSender.new(link, 1s, backlog_limit: 1000)
  _ = sender.offer(bytes(148), 0s)
  expect sender.set_backlog_limit(each(0, 50, 149)) fails :below_backlog
  expect sender.backlog_limit() == 1000 and sender.backlog_size() == 150

  sender.set_backlog_limit(150)
  expect sender.offer("", 0s) fails :no_room
  expect sender.next_installment(0s)?.serial == 0
  sender.set_backlog_limit(50)
  expect sender.backlog_limit() == 50 and sender.backlog_size() == 50
}

test "a frame that's exactly full doesn't wait, and one that's a byte short does" {
  var sender = PacketSender.new(link, 1s, 1000, hold: 50ms)
  for size in [98, 97] { _ = sender.offer(bytes(size), 0s) }
  expect sender.flush(0s) == [0] and sender.flush(49_999us).is_empty()
  expect sender.next_deadline() == 50ms and sender.flush(50ms) == [1]

  _ = sender.offer(bytes(98), 60ms)
  expect sender.flush(60ms) == [2] and sender.next_deadline() == 1s
}

test "polls and follow-ups don't wait for the hold time" {
  var sender = PacketSender.new(link, 1s, 1000, hold: 1h)
  _ = sender.offer(bytes(120), 0s)
  expect sender.flush(0s) == [0] and sender.next_deadline() == 1s
  expect sender.flush(1s) == [0]
  sender.tell(link, 0, :needs_more(nothing_held))
  expect sender.flush(1500ms) == [0] and sender.backlog_size() == 22
}

test "packets that wait for a full window share a frame, and leave no deadline in the past" {
  narrow = Settings { ..link, window: 1 }
  var sender = PacketSender.new(narrow, 1s, 1000, hold: 50ms)
  _ = sender.offer(bytes(98), 0s)
  expect sender.flush(0s) == [0]
  for now in [100ms, 200ms, 300ms] {
    _ = sender.offer(bytes(10), now)
    expect sender.flush(now).is_empty() and sender.next_deadline() == 1s
  }

  sender.tell(narrow, 0, :decoded(1))
  expect sender.flush(600ms) == [1] and sender.backlog_size() == 0
}

test "a packet is confirmed once its last frame and all before it are reported as delivered" {
  var sender = PacketSender.new(link, 1s, 1000)
  for size in [10, 186, 0, 150] { _ = sender.offer(bytes(size), 0s) }
  expect sender.flush(0s) == [0, 1, 2, 3]
  for (serial, confirmed) in [(1, 0), (3, 0), (0, 2), (0, 2), (2, 4)] {
    expect not sender.is_idle()
    sender.tell(link, serial, :delivered_earlier)
    expect sender.confirmed() == confirmed
  }

  expect sender.is_idle()
}
