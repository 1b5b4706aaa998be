// What a tended day and an untended one share: how a day ends, and what it counts.
import ./controller { Stop }
import ./queue { Progress }
import ./weather { Minute, day_minutes }

pub type Ending =
  | never_stored(Stop)         // There was too little margin at dawn.
  | intact(List<u8>)           // This is the last reading.
  | damaged(Minute, List<u8>)  // This is the first reading that was wrong.

pub data Outcome {
  ending: Ending,
  sweeps: Size = 0,
  readings: Size = 0,
  skipped: Size = 0,
  requests: Progress = Progress {},
}

// A reading ends the day if it's wrong, or if it's the closing dawn's.
pub fn ending_after(minute: Minute, take reading: List<u8>, poem: [u8]) -> Ending? {
  if reading != poem { return :damaged(minute, reading) }
  if minute == day_minutes { return :intact(reading) }
  none
}
