// Sends frames over a simulated satellite hop while a snowstorm passes, and shows the link
// adapting.
import harq { Settings }
import harq/hop { Hop, Options }

const frame_bytes = 1024

// The SNR in dB at the end of each period. It changes smoothly in between.
const storm = [6.0, 6.0, 6.0, 4.0, 1.0, -2.0, -4.0, -4.0, -4.0, -1.0, 2.0, 5.0, 6.0, 6.0]
const period = 5s
const ticks = 50

fn payload_of(serial: Int) -> Text { "frame {serial} ".pad_end(frame_bytes, '.') }

// Runs one period with the sender's window kept full, and checks what arrives.
fn run_period(edit hop: Hop, edit queued: Int, from_db: F64, to_db: F64) {
  for tick in 0..ticks {
    while hop.sender.has_room() {
      _ = hop.send(payload_of(queued))
      queued += 1
    }

    for frame in hop.run(period / ticks, from_db + (to_db - from_db) * F64(tick) / F64(ticks)) {
      if frame.payload != payload_of(frame.serial).bytes { panic("a frame was damaged") }
    }
  }
}

fn print_row(cells: [Text], bar: Str = "") {
  Console.print("{cells.map(cell => cell.pad_start(11)).join("")}  {bar}".trim_end())
}

fn main() {
  var hop = Hop.new(Settings { session: 1, max_payload: frame_bytes }, Options { loss: 0.005 })
  var queued = 0
  print_row(
    ["time", "SNR dB", "code rate", "frames", "sent", "buffers", "bit/symbol"].map(t => "{t}")
  )
  for at, snr_db in storm {
    before = hop.totals
    run_period(edit hop, edit queued, storm[max(at - 1, 0)], snr_db)

    after = hop.totals
    efficiency =
      F64(8 * (after.payload_bytes - before.payload_bytes)) / F64(after.symbols - before.symbols)
    print_row(
      [
        "{hop.now}",
        snr_db.to_fixed(1),
        hop.sender.code_rate().to_fixed(2),
        "{after.frames - before.frames}",
        "{after.installments - before.installments}",
        "{hop.receiver.buffers_in_use()}",
        efficiency.to_fixed(2),
      ],
      "#".repeat((efficiency * 24.0).to_int_clamped(0, 24)),
    )
  }

  totals = hop.totals
  Console.print(
    "{totals.frames} frames arrived intact, for {totals.symbols.with_commas()} symbols."
  )
}
