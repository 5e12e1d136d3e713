import ../channel { Channel }
import ../coding/block { seal }
import ./wire { Held, read_report, write_header }

// A block has 5 rows, and a codeword has 25.
const link = Settings { session: 3, max_payload: 32, window: 8 }

// At this SNR the data alone is full of errors, and a whole codeword decodes easily.
const faint_db = -2.0
const clear_db = 20.0

data Answer { outcome: Outcome, payload: Text? }

// What's heard of one installment of the frame whose payload is "frame {serial}".
fn noisy_rows(serial: Serial, first_row: u16, rows: u16, snr_db: F64) -> List<Confidence> {
  var block = [u8(0); 5 * 8], codeword = [u8(0); 25 * 8], channel = Channel.new(serial + first_row)
  seal(FrameId { session: 3, serial }, "frame {serial}", edit block)
  Code.new(5).encode(block, edit codeword)
  channel.carry(codeword[Int(first_row) * 8..Int(first_row + rows) * 8], snr_db)
}

// Plays the sender's part for that installment.
fn Receiver.hear(edit self, serial: Serial, first_row: u16, rows: u16, snr_db: F64) -> Answer {
  heard = noisy_rows(serial, first_row, rows, snr_db)
  header = Header { serial, attempt: u8(first_row), first_row, rows }
  reception = @receive(write_header(link, header), heard)
  report = read_report(link, reception.report, serial) else panic("the report doesn't read back")
  expect report.serial == serial and report.attempt == header.attempt
  Answer { outcome: report.outcome, payload: reception.frame.map(f => f.payload.utf8_lossy()) }
}

test "a frame is delivered once, however often it comes" {
  var receiver = Receiver.new(link, 1)
  expect receiver.hear(2, 0, 5, clear_db) == Answer { outcome: :decoded(0), payload: "frame 2" }
  expect receiver.hear(10, 0, 5, clear_db).payload == "frame 10"
  expect receiver.hear(2, 0, each(0, 5), clear_db)
    == Answer { outcome: :delivered_earlier, payload: none }
  expect receiver.has_delivered(2) and not receiver.has_delivered(1)
}

test "two installments that fail alone decode together" {
  var receiver = Receiver.new(link, 1), forgetful = Receiver.new(link, 1)
  expect receiver.hear(0, 0, 7, faint_db).outcome == :needs_more(Held { rows: 7, has_data: true })
  expect forgetful.hear(0, 7, 7, faint_db).outcome == :needs_more(Held { rows: 7, has_data: false })
  expect receiver.hear(0, 7, 7, faint_db).payload == "frame 0"
  expect receiver.buffers_in_use() == 0
}

test "a poll is told what's held, and takes no buffer" {
  var receiver = Receiver.new(link, 2)
  _ = receiver.hear(0, 0, 6, faint_db)
  expect receiver.hear(0, 6, 0, faint_db).outcome == :needs_more(Held { rows: 6, has_data: true })
  expect receiver.hear(1, 6, 0, faint_db).outcome == :needs_more(Held { rows: 0, has_data: false })
  expect receiver.buffers_in_use() == 1
}

test "a full pool turns away a newer frame, makes room for an older one, and still decodes" {
  var receiver = Receiver.new(link, 1)
  expect receiver.hear(1, 0, 6, faint_db).outcome is :needs_more(_)
  expect receiver.hear(2, 0, 6, faint_db).outcome == :pool_full
  expect receiver.hear(0, 0, 6, faint_db).outcome is :needs_more(_)
  expect receiver.hear(1, 6, 0, faint_db).outcome == :needs_more(Held { rows: 0, has_data: false })
  expect receiver.hear(3, 0, 5, clear_db).payload == "frame 3"
  expect receiver.hear(0, 6, 9, faint_db).payload == "frame 0"
}

test "an installment that makes no sense is rejected" {
  var receiver = Receiver.new(link, 1)
  header = Header { serial: 0, attempt: 0, first_row: 0, rows: 1 }
  row = [i8(9); 64]
  expect receiver.receive("not a header", row) fails :bad_header
  expect receiver.receive(
    write_header(link, Header { ..header, first_row: 25 }),
    row,
  ) fails :bad_header
  expect receiver.receive(write_header(link, Header { ..header, rows: 26 }), row) fails :bad_header
  expect receiver.receive(write_header(link, header), row[1..]) fails :wrong_size
  expect receiver.receive(write_header(link, header), [i8(9); 65]) fails :wrong_size
  expect receiver.receive(
    write_header(link, Header { ..header, serial: 8 }),
    row,
  ) fails :outside_window
  expect receiver.buffers_in_use() == 0
}

// The sender learns from these.
test "a report gives the rounds that its frame took, even when that's many" {
  var receiver = Receiver.new(link, 8), decoder = Decoder.new(Code.new(5)), most_rounds = 0
  for serial in 0..8 {
    heard = noisy_rows(serial, 0, 25, -6.5)
    found = decoder.decode(FrameId { session: 3, serial }, heard) else continue
    expect receiver.hear(serial, 0, 25, -6.5).outcome == :decoded(found.rounds)
    most_rounds = max(most_rounds, found.rounds)
  }

  expect most_rounds == 8
}

test "a straggler doesn't put the next window's frames out of reach" {
  wide = Settings { ..link, window: 32_767 }
  var receiver = Receiver.new(wide, 1)
  for serial in [32_766, 0] {
    _ = receiver.receive(
      write_header(wide, Header { serial, attempt: 0, first_row: 0, rows: 0 }),
      [],
    )
  }

  expect receiver.newest == 32_766
}
