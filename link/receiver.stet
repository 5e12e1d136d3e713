// The receiving end of a link.
import ../coding/block { FrameId, Serial, passes_checksum, rows_for }
import ../coding/code { Code, passes, row_bits }
import ../coding/confidence { Confidence }
import ../coding/decoder { Decoder }
import ./ledger { Ledger }
import ./pool { Capacity, Pool }
import ./settings { Settings }
import ./wire { Header, Message, Outcome, Report, read_header, read_report, write_report }

pub type Receiver {
  settings: Settings,
  codeword_rows: u16,
  decoder: Decoder,
  pool: Pool,
  ledger: Ledger,
  // The highest serial that's been heard. Every frame in play is within a window of it.
  newest: Serial,
}
  // A frame that has been delivered stays so.
  claim every pub method {
    every serial: Serial {
      if (old self).has_delivered(serial) { @has_delivered(serial) }
    }
  }

  claim every serial: Serial {
    if @has_delivered(serial) { serial <= @newest }
  }
  claim every pub method { @pool.is_same_size_as(old @pool) }
  claim @decoder.codeword_rows() == @codeword_rows
  claim every buffer in @pool.buffers { buffer.evidence.size == @codeword_rows * row_bits }

  // Any installment can be tried, and a frame that's been delivered never ties up a buffer.
  claim @pool.has_free_buffer()
  claim every buffer in @pool.buffers {
    if buffer.owner is some(serial) { not @ledger.has(serial) }
  }

pub data Frame { serial: Serial, payload: List<u8> }

// Always send the report back. There's a frame if this installment completed one.
pub data Reception { report: Message, frame: Frame? }

pub type Rejected = bad_header | wrong_size | outside_window

Rejected is Shown {
  fn text(self) -> Text {
    match self {
      :bad_header => "the header is damaged, long out of date or from another link"
      :wrong_size => "the number of confidences doesn't match the header"
      :outside_window => "the sender can't have started this frame yet"
    }
  }
}

// `buffers` is how many undecoded frames' evidence can be kept. The receiver never grows after
// this.
pub fn Receiver.new(settings: Settings, buffers: Capacity) -> Receiver {
  claim every serial: Serial { not result.has_delivered(serial) }

  code = Code.new(rows_for(settings.max_payload))
  codeword_rows = u16(code.rows())
  Receiver {
    settings,
    codeword_rows,
    decoder: Decoder.new(code),
    pool: Pool.new(buffers, codeword_rows),
    ledger: Ledger.new(settings.window),
    newest: 0,
  }
}

pub spec fn Receiver.is_for(self, settings: Settings) -> Bool {
  @settings == settings
    and @ledger.window() == settings.window
    and @codeword_rows == rows_for(settings.max_payload) * (passes + 1)
}

pub spec fn Receiver.newest_heard(self) -> Serial { @newest }

pub fn Receiver.has_delivered(self, serial: Serial) -> Bool { @ledger.has(serial) }

// How many frames have evidence in the pool.
pub fn Receiver.buffers_in_use(self) -> Size { @pool.in_use() }

// Takes an installment's header, and a confidence for each of its bits. Installments may be lost,
// duplicated, delayed or reordered. If one is rejected, carry on as if it had been lost.
pub fn Receiver.receive(edit self, message: [u8], heard: [Confidence]) -> Reception fails Rejected {
  spec incoming = (old self).header_in(message)

  // A frame is delivered only once, and is only recorded as delivered when it's handed over.
  claim if succeeds and result.frame is some(frame) { not (old self).has_delivered(frame.serial) }
  claim if succeeds {
    every serial: Serial {
      @has_delivered(serial) == ((old self).has_delivered(serial) or result.frame?.serial == serial)
    }
  }

  // What's delivered is the payload of a block whose checksum passes for that very frame.
  claim if succeeds and result.frame is some(frame) {
    @decoder.guess.starts_with(frame.payload)
      and passes_checksum(@id_of(frame.serial), @decoder.guess, frame.payload.size)
  }

  // The report is on this installment, and says that its frame was delivered just if it has been.
  claim if succeeds {
    incoming is some(its)
      and read_report(@settings, result.report, its.serial) is some(report)
      and (report.serial, report.attempt) == (its.serial, its.attempt)
      and (report.outcome is :decoded(_) | :delivered_earlier) == @has_delivered(its.serial)
      and (report.outcome is :decoded(_)) == (result.frame is not none)
  }

  claim if succeeds { @stands_by(result.report) }
  claim if succeeds and result.frame is some(frame) { incoming?.serial == frame.serial }

  // What's decoded, and what's kept, is this installment added to its own frame's evidence.
  claim before Decoder.decode(_, id, evidence) {
    incoming is some(its)
      and id.serial == its.serial
      and (old @pool).adds_up_to(its, heard, evidence)
  }

  claim every i, buffer in @pool.buffers {
    if buffer.owner is some(serial) {
      before = (old @pool).buffers[i]
      if incoming is some(its) and its.serial == serial and succeeds {
        if heard.is_empty() {
          buffer.owner == before.owner
            and buffer.evidence == before.evidence
            and buffer.held == before.held
        } else {
          (old @pool).adds_up_to(its, heard, buffer.evidence)
        }
      } else {
        identical(buffer, before)
      }
    }
  }

  // Every installment of an undelivered frame is tried, and a frame that decodes is handed over.
  claim if succeeds and not heard.is_empty() and incoming is some(its) {
    (old self).has_delivered(its.serial)
      or any Decoder.decode(_, _, _) returned found { (found is none) == (result.frame is none) }
  }

  // An undecoded frame only goes without a buffer if all but the spare one hold older frames.
  claim every serial: Serial {
    had_evidence = (old @pool).holds(serial)
      or (succeeds and not heard.is_empty() and incoming?.serial == serial)
    if had_evidence and not @has_delivered(serial) {
      @pool.holds(serial) or @pool.is_full_of_older_frames_than(serial)
    }
  }

  // Nothing is turned away that fits the codeword and is within the window.
  claim succeeds
    == (incoming is some(its)
      and its.first_row < @codeword_rows
      and its.rows <= @codeword_rows
      and heard.size == its.rows * row_bits
      and ((old self).has_delivered(its.serial)
        or its.serial < @ledger.window()
        or (old self).has_delivered(its.serial - @ledger.window())))
  claim @newest == old @newest or incoming?.serial == @newest
  claim if fails { identical(self, old self) }
  claim never panics

  header = @header_in(message) else fail :bad_header
  if header.first_row >= @codeword_rows or header.rows > @codeword_rows { fail :bad_header }
  if heard.size != Int(header.rows) * row_bits { fail :wrong_size }

  serial = header.serial
  if @ledger.has(serial) { return @reply(header, :delivered_earlier) }
  if not @ledger.awaits(serial) { fail :outside_window }

  @newest = max(@newest, serial)
  if header.rows == 0 {
    @pool.hear_poll(header)
    return @reply(header, :needs_more(@pool.held(serial)))
  }

  id = @id_of(serial)
  at = @pool.add(header, heard)
  found = @decoder.decode(id, @pool.buffers[at].evidence) else {
    @pool.ration()
    held = @pool.held(serial)
    return @reply(header, if held.rows == 0 { :pool_full } else { :needs_more(held) })
  }

  @pool.release(serial)
  @ledger.record(serial)
  frame = Frame { serial, payload: @decoder.guess[..found.size] }
  Reception { ..@reply(header, :decoded(found.rounds)), frame }
}

// However late the report is read, it only says that a frame was delivered if it has been.
internal spec fn Receiver.stands_by(self, message: Message) -> Bool {
  every near: Serial {
    if read_report(@settings, message, near) is some(report)
        and report.outcome is :decoded(_) | :delivered_earlier {
      @has_delivered(report.serial)
    }
  }
}

internal fn Receiver.header_in(self, message: [u8]) -> Header? {
  read_header(@settings, message, @newest)
}

fn Receiver.id_of(self, serial: Serial) -> FrameId {
  FrameId { session: @settings.session, serial }
}

fn Receiver.reply(self, header: Header, outcome: Outcome) -> Reception {
  report = Report { serial: header.serial, attempt: header.attempt, outcome }
  Reception { report: write_report(@settings, report), frame: none }
}
