// A storm that arrives after a spell of clear sky.
import ./traffic { clear_db }

pub const onset = 20s

// The SNR falls evenly to `snr_db`, and stays there.
pub data Storm { snr_db: F64, fall: Duration = 0s }

pub fn Storm.snr_at(self, now: Duration) -> F64 {
  if now < onset { return clear_db }
  if now >= onset + @fall { return @snr_db }
  clear_db + (@snr_db - clear_db) * (now - onset).float_seconds() / @fall.float_seconds()
}
