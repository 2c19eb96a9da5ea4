// What a carrier has declared that it can do, and how patient to be with it.

pub type Seconds = Int where 1 <= it <= 366 * 86_400

pub data Carrier {
  takes_inquiries: Bool = false,
  takes_reversals: Bool = false,

  // For this long, the carrier acts on a reference once, and gives each repeat the first answer.
  dedup_seconds: Seconds? = none,

  timeout_seconds: Seconds = 60,  // How long a connector has to answer a job.
  pause_seconds: Seconds = 30,    // The time between two jobs for one order.

  // It may have forgotten any reference that was sent before this time, since an earlier
  // declaration let it, or since our clock has gone back and the reference's age is unknown.
  forgotten_before: Moment? = none,
}

// This declaration, as it stands when it takes the place of an earlier one.
pub fn Carrier.replacing(self, earlier: Carrier, now: Moment) -> Carrier {
  oldest_covered = now - Duration.from_seconds(earlier.dedup_seconds else 0)
  forgotten_before = max(oldest_covered, earlier.forgotten_before else oldest_covered)
  Carrier { ..self, forgotten_before }
}

pub fn Carrier.timeout(self) -> Duration { Duration.from_seconds(@timeout_seconds) }

pub fn Carrier.pause(self) -> Duration { Duration.from_seconds(@pause_seconds) }

// The settings, as the CARRIER command takes them.
pub fn Carrier.describe(self) -> Text {
  var words = List<Text>()
  if @takes_inquiries { words.push("inquiry") }
  if @takes_reversals { words.push("reversal") }
  if @dedup_seconds is some(seconds) { words.push("dedup={seconds}") }
  words.push("timeout={@timeout_seconds} pause={@pause_seconds}")
  words.join(" ")
}
