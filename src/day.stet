// What a tended day and an untended one share: how a day ends, and what it counts.
import ./controller { Stop }
import ./queue { Progress }
import ./weather { Minute, day_minutes }

pub type Ending =
  | never_stored(Stop)         // There was too little margin at dawn.
  | out_of_reach(Stop)         // The last reading was refused. No day ends this way.
  | intact(List<u8>)           // This is the last reading.
  | damaged(Minute, List<u8>)  // This is the first reading that was wrong.

pub data Outcome {
  ending: Ending,
  sweeps: Size = 0,
  readings: Size = 0,
  skipped: Size = 0,
  requests: Progress = Progress {},
}

pub fn Outcome.record(edit self, minute: Minute, take reading: List<u8>, poem: [u8]) {
  require @readings <= day_minutes

  @readings += 1
  @ending = if reading == poem { :intact(reading) } else { :damaged(minute, reading) }
}
