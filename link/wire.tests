const link = Settings { session: 7 }
const sample = Header { serial: 65_536 + 258, attempt: 3, first_row: 140, rows: 18 }

test "messages read back" (settings: Settings, header: Header, report: Report) {
  expect read_header(settings, write_header(settings, header), header.serial) == header
  expect read_report(settings, write_report(settings, report), report.serial) == report
}

// The check here was worked out by another implementation of CRC-32C.
test "the format hasn't changed" {
  expect write_header(link, sample) == [2, 1, 3, 140, 0, 18, 0, 0x3c, 0xa2, 0x43, 0x37]
}

test "a header isn't taken for the frame that has its number after a wrap" {
  message = write_header(link, sample)
  expect read_header(link, message, sample.serial + each(-32_767, 32_767)) == sample
  expect read_header(link, message, sample.serial + each(-65_536, 32_768, 65_536, 1 << 32)) is none
}

test "any one or two flipped bits are caught" {
  for first in 0..88 {
    for second in first..88 {
      var message = write_header(link, sample)
      message[first / 8] ^= u8(1) << (first % 8)
      if second != first { message[second / 8] ^= u8(1) << (second % 8) }
      expect read_header(link, message, sample.serial) is none
    }
  }
}

// Flips up to two bits, where bit 88 stands for none.
fn damaged(take message: Message, first: Int, second: Int) -> Message {
  for bit in [first, second] {
    if bit < 88 { message[bit / 8] ^= u8(1) << (bit % 8) }
  }

  message
}

test "damage is caught however many wraps late the message is" {
  serial = each(0, 65_535, 7 * 65_536 + 258, 255 * 65_536 + 40_000)
  header = write_header(link, Header { ..sample, serial })
  report = write_report(link, Report { serial, attempt: 3, outcome: :delivered_earlier })
  for first in 0..88 {
    for second in first + 1..=88 {
      for wraps in [0, 1, 2, 3, 4, 256, 65_536] {
        near = serial + wraps * 65_536
        expect read_header(link, damaged(header, first, second), near) is none
        expect read_report(link, damaged(report, first, second), near) is none
      }
    }
  }
}

test "a message of another link, kind or size is rejected" {
  message = write_header(link, Header { ..sample, first_row: 1 })
  other = each(
    Settings { session: 8 },
    Settings { ..link, max_payload: 9 },
    Settings { ..link, window: 9 },
  )
  expect read_header(other, message, sample.serial) is none
  expect read_report(link, message, sample.serial) is none
  expect read_header(link, message[..10], sample.serial) is none
}

test "a report that no receiver would write is rejected" {
  (first, second) = each((u16(5), u16(0)), (u16(0), u16(25)))
  expect read_report(
    link,
    write(key(link, 'R'), Fields { serial: 0, attempt: 0, first, second }),
    0,
  ) is none
}
