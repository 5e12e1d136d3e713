// What the two ends of a link have to agree on.
import ../coding/block { MaxPayload }

// Less than half of the 65,536 frame numbers, so no two frames that are in play share a number.
pub const max_window = 32_767
pub type Window = Int where 1 <= it <= max_window

pub data Settings {
  // Tells this run of the link from earlier ones, whose messages are then rejected. If either end
  // restarts, both need a new session.
  session: u32,
  // The most bytes in a frame. A shorter payload is padded, and costs as many symbols as a full
  // one.
  max_payload: MaxPayload = 1024,
  // How many frames may be under way at once. To keep the link busy, cover a few round trips.
  window: Window = 1024,
}

// The settings of the frames that carry a link's packets. With a session apart, an end for packets
// and one for frames reject each other's messages, and never misread each other's payloads.
pub fn for_packets(settings: Settings) -> Settings {
  Settings { ..settings, session: settings.session ^ 0x9e37_79b9 }
}
