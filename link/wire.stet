// The two control messages: the header of an installment, and the receiver's report on it.
//
// Each is 11 bytes, with its numbers in little-endian order:
//
//     frame number (2) | attempt (1) | two fields (2 + 2) | check (4)
//
// The frame number is the low 16 bits of the serial, so it wraps. The check is a CRC-32C of the
// first 7 bytes and then of how many times it has wrapped, which isn't sent. A reader takes the
// number to mean the serial that's nearest to the one it expects. So at no extra cost, a message
// that was delayed through a wrap fails its check, just as a damaged one does.
import crc
import ../coding/block { Serial }
import ../coding/decoder { Rounds }
import ./crc_words { last_word_shows }
import ./settings { Settings, max_window }

pub const message_size = 11
pub type Message = [u8; message_size]

const check_at = 7

pub data Header {
  serial: Serial,
  // Counts the frame's installments from 0, and wraps.
  attempt: u8,
  // The rows of the codeword that follow, which go on from row 0 if they pass its end. With no
  // rows, this is a poll, which only asks for a report.
  first_row: u16,
  rows: u16,
}

pub const max_held = 65_535

// How much evidence the receiver has for a frame. A count of `max_held` means at least that many.
pub data Held { rows: u16, has_data: Bool }

pub type Outcome =
  | decoded(Rounds)
  | delivered_earlier
  | needs_more(Held)
  // It didn't decode, and its evidence was dropped because older frames have all the buffers.
  | pool_full

pub data Report { serial: Serial, attempt: u8, outcome: Outcome }

pub fn write_header(settings: Settings, header: Header) -> Message {
  Header { serial, attempt, first_row, rows } = header
  write(key(settings, 'H'), Fields { serial, attempt, first: first_row, second: rows })
}

// Returns none if the message is damaged, is from another link, or is too far from `near`.
pub fn read_header(settings: Settings, message: [u8], near: Serial) -> Header? {
  Fields { serial, attempt, first, second } = try read(key(settings, 'H'), message, near)
  Header { serial, attempt, first_row: first, rows: second }
}

pub fn write_report(settings: Settings, report: Report) -> Message {
  (kind, value): (u16, u16) = match report.outcome {
    :decoded(rounds) => (0, u16(rounds))
    :delivered_earlier => (1, 0)
    :needs_more(held) => (if held.has_data { 2 } else { 3 }, held.rows)
    :pool_full => (4, 0)
  }

  fields = Fields { serial: report.serial, attempt: report.attempt, first: kind, second: value }
  write(key(settings, 'R'), fields)
}

// Returns none in the same cases as `read_header`.
pub fn read_report(settings: Settings, message: [u8], near: Serial) -> Report? {
  Fields { serial, attempt, first: kind, second: value } =
    try read(key(settings, 'R'), message, near)
  outcome: Outcome = match kind {
    0 => :decoded(try Rounds.of(value))
    1 => :delivered_earlier
    2 | 3 => :needs_more(Held { rows: value, has_data: kind == 2 })
    4 => :pool_full
    else => return none
  }

  Report { serial, attempt, outcome }
}

// However long a message is delayed, it's read as what was written, or not at all.
pub proof fn messages_keep_their_frames(
  settings: Settings,
  header: Header,
  report: Report,
  near: Serial,
) {
  claim read_header(settings, write_header(settings, header), near)
    == if (header.serial - near).abs() <= 32_767 { some(header) } else { none }
  claim read_report(settings, write_report(settings, report), near)
    == if (report.serial - near).abs() <= 32_767 { some(report) } else { none }
}

data Fields { serial: Serial, attempt: u8, first: u16, second: u16 }

// Where a check starts from, so that it fails for the other kind of message or for other settings.
fn key(settings: Settings, kind: u8) -> u32 {
  var bytes = [kind; 9]
  bytes.store_le32(1, settings.session)
  bytes.store_le16(5, u16(settings.max_payload))
  bytes.store_le16(7, u16(settings.window))
  crc.crc32c(0, bytes)
}

fn write(key: u32, fields: Fields) -> Message {
  claim fields_in(result, fields.serial) == fields and result.load_le16(0) == fields.serial % 65_536
  claim every serial: Serial {
    is_intact(key, result, serial) == (serial / 65_536 == fields.serial / 65_536)
  }

  var body = [u8(0); check_at]
  body.store_le16(0, u16(fields.serial % 65_536))
  body[2] = fields.attempt
  body.store_le16(3, fields.first)
  body.store_le16(5, fields.second)

  var message = [u8(0); message_size]
  message[..check_at].copy_from(body)
  message.store_le32(check_at, check_of(key, body, fields.serial))
  prove every serial: Serial {
    (check_of(key, body, serial) == check_of(key, body, fields.serial))
      == (serial / 65_536 == fields.serial / 65_536)
  } by {
    last_word_shows(crc.crc32c(key, body), u32(serial / 65_536), u32(fields.serial / 65_536))
  }

  message
}

fn read(key: u32, message: [u8], near: Serial) -> Fields? {
  if message.size != message_size { return none }

  lowest = near - max_window
  serial = try Serial.of(lowest + (message.load_le16(0) - lowest).floor_mod(65_536))
  if serial > near + max_window or not is_intact(key, message, serial) { return none }
  fields_in(message, serial)
}

fn fields_in(message: [u8], serial: Serial) -> Fields {
  require message.size == message_size

  Fields { serial, attempt: message[2], first: message.load_le16(3), second: message.load_le16(5) }
}

fn is_intact(key: u32, message: [u8], serial: Serial) -> Bool {
  require message.size == message_size

  message.load_le32(check_at) == check_of(key, message[..check_at], serial)
}

fn check_of(key: u32, body: [u8], serial: Serial) -> u32 {
  crc.crc32c(crc.crc32c(key, body), u32(serial / 65_536).le_bytes())
}
