// Runs a day in the attic. The poem is stored at dawn, and read back every minute, after any
// requests.
import ./controller { Allowance, Controller, Stop, cool_limit, has_allowance, has_margin }
import ./loom { Weave, stands_for }
import ./memory { holds }
import ./plane { Drive, Plane, Temperature }
import ./queue { Event, Progress, Queue, is_done_until, is_none_early }
import ./requests { Request, all_fit, in_order, revised }
import ./weather { Minute, Weather, day_minutes }

pub type Ending =
  | never_stored(Stop)         // There was too little margin at dawn.
  | out_of_reach(Stop)         // The last reading was refused. `run` never ends this way.
  | intact(List<u8>)           // This is the last reading.
  | damaged(Minute, List<u8>)  // This is the first reading that was wrong.

pub data Outcome {
  ending: Ending,
  sweeps: Size = 0,
  readings: Size = 0,
  skipped: Size = 0,
  requests: Progress = Progress {},
}

pub fn run(
  poem: [u8],
  requests: [Request],
  edit tender: Controller,
  weather: Weather,
  on_event: fn(Minute, Temperature, Event),
) -> Outcome {
  require tender.store.bits.size >= 8 * poem.size, tender.state is :stopped(:not_swept)
  proved require in_order(requests) and all_fit(requests, poem, tender.store.bits.size / 8)

  // Whatever the weather, every request and every reading finds the poem with all earlier writes.
  claim before queue.carry_out(asked, _) {
    holds(asked.store.bits, 0, revised(poem, requests, queue.carry_out.calls.size))
  }

  claim before read_whole(reader, size) {
    so_far = revised(poem, requests, queue.carry_out.calls.size)
    size == so_far.size and holds(reader.store.bits, 0, so_far)
  }

  spec final = revised(poem, requests, requests.size)
  claim result.ending is not :damaged(_, _)
  claim if result.ending is :intact(reading) { reading == final }

  // Once it's stored, the cores still hold it when the day ends.
  claim result.ending is :never_stored(_) or holds(tender.store.bits, 0, final)

  // Requests are carried out in order, each just once, and none before its time.
  claim before queue.carry_out(_, request) {
    done = queue.carry_out.calls.size
    done < requests.size
      and request == requests[done]
      and request.minute < Controller.tick.calls.size
  }

  // None is put off. A controller that's driving has carried out all that are due by the reading.
  claim before read_whole(reader, _) {
    if reader.state is :driving(_) {
      is_done_until(requests, queue.carry_out.calls.size, Controller.tick.calls.size)
    }
  }

  // So none is lost, unless the poem was never stored.
  claim result.requests.done == queue.carry_out.calls.size
  claim result.requests.done == if result.ending is :never_stored(_) { 0 } else { requests.size }

  // It can't keep the poem safe just by refusing. Only real heat keeps the poem from being stored,
  // or from being read each minute.
  claim if weather.dawn < cool_limit(tender.allowance) { result.ending is not :never_stored(_) }
  claim if weather.peak < cool_limit(tender.allowance) {
    result.ending is :intact(_) and result.skipped == 0
  }

  // The poem is stored exactly if the patch has the allowance at dawn.
  claim (result.ending is :never_stored(_))
    == not has_allowance(old tender.patch, weather.dawn, tender.allowance)

  // A poem that was stored comes back at the closing dawn, whatever the afternoon and the schedule.
  claim result.ending is :never_stored(_) | :intact(_)

  // The cores have to keep the poem by themselves. It's stored once, before any request or reading.
  // After that only requests write, and nothing pulses the cores behind the controller's back.
  claim before store_poem(_, stored) {
    stored == poem
      and store_poem never called
      and queue.carry_out never called
      and read_whole never called
  }

  claim never uses Controller.write except [store_poem, queue.carry_out]
  claim never uses Controller.read except [read_whole, queue.carry_out]
  claim never uses Plane.pulse except [Controller.tick, Controller.read, Controller.write]
  claim never uses memory.write except [Controller.write]
  claim tender.store.grades == old tender.store.grades and tender.allowance == old tender.allowance

  // What's reported is what the cores gave.
  claim if result.ending is :intact(reading) { last read_whole returned reading }

  // The cores meet each minute's weather in turn, and then that minute's requests and reading.
  claim before Controller.tick(_, minute, temperature) {
    minute == Controller.tick.calls.size and temperature == weather.at(minute)
  }

  claim before queue.carry_out { Controller.tick.calls.size == read_whole.calls.size + 1 }
  claim before read_whole { Controller.tick.calls.size == read_whole.calls.size + 1 }

  // The poem is stored unless the controller refuses it. After that a reading is tried each
  // minute, and the tally counts those that were made and those that the controller refused.
  claim (result.ending is :never_stored(_)) == (store_poem failed _)
  claim if result.ending is not :never_stored(_) {
    Controller.tick.calls.size == day_minutes + 1
      and read_whole.calls.size == day_minutes + 1
      and result.readings + result.skipped == day_minutes + 1
      and result.readings == read_whole.calls.count(call => call.result is not none)
  }

  // The day ends without the poem exactly when the controller is stopped, and for its reason.
  claim match result.ending {
    :never_stored(reason) | :out_of_reach(reason) => tender.state == :stopped(reason)
    :intact(_) | :damaged(_, _) => tender.state is :driving(_)
  }

  var outcome = Outcome { ending: :never_stored(:not_swept) }
  var pending = Queue(poem, requests, proof_only(tender.store.bits.size / 8))
  for minute in 0..day_minutes + 1 {
    invariant tender.store.bits.size >= 8 * poem.size
    invariant tender.store.bits.size / 8 == pending.capacity
    invariant pending.requests == requests and pending.original == poem
    invariant minute == 0 or holds(tender.store.bits, 0, pending.poem)
    invariant pending.progress.done == queue.carry_out.calls.size
      and outcome.requests == pending.progress
    invariant is_none_early(requests, pending.progress.done, minute)
    invariant minute > 0 or (pending.progress.done == 0 and store_poem never called)
    invariant store_poem never failed _
    invariant Controller.tick.calls.size == minute and read_whole.calls.size == minute
    invariant outcome.readings + outcome.skipped == minute
    invariant outcome.readings == read_whole.calls.count(call => call.result is not none)
    invariant minute > 0 or tender.state is :stopped(:not_swept)
    invariant minute == 0 or tender.state is not :stopped(:not_swept)
    invariant minute == 0 or tender.store.temperature == weather.at(minute - 1)
    invariant if weather.peak < cool_limit(tender.allowance) {
      outcome.skipped == 0 and (minute == 0 or tender.state is :driving(_))
    }

    // The closing dawn has the first one's temperature, so a sweep then finds the allowance again.
    invariant minute == 0 or has_allowance(tender.patch, weather.dawn, tender.allowance)
    invariant if minute > day_minutes {
      pending.progress.done == requests.size
        and outcome.ending is :intact(reading)
        and reading == pending.poem
    }

    temperature = weather.at(minute)
    if tender.tick(minute, temperature) is some(sweep) {
      outcome.sweeps += 1
      on_event(minute, temperature, :swept(sweep))
    }

    if minute == 0 {
      store_poem(edit tender, poem) catch reason {
        return Outcome { ..outcome, ending: :never_stored(reason) }
      }
    }

    pending.serve(edit tender, minute, event => on_event(minute, temperature, event))
    outcome.requests = pending.progress
    reading = read_whole(edit tender, pending.poem.size) catch reason {
      outcome.skipped += 1
      outcome.ending = :out_of_reach(reason)
      continue
    }

    outcome.record(minute, reading, pending.poem)
    if outcome.ending is :damaged(_, _) { break }
  }

  outcome
}

fn store_poem(edit tender: Controller, poem: [u8]) fails Stop {
  require 8 * poem.size <= tender.store.bits.size
  claim Controller.write.calls.size == 1 and fails == (Controller.write failed _)
  claim before Controller.write(_, address, bytes) { address == 0 and bytes == poem }

  tender.write(0, poem)
}

// The minute's usual reading, as opposed to a read that was requested.
fn read_whole(edit tender: Controller, size: Size) -> List<u8> fails Stop {
  require 8 * size <= tender.store.bits.size
  claim Controller.read.calls.size == 1 and fails == (Controller.read failed _)
  claim if succeeds { last Controller.read returned result }
  claim if succeeds {
    result.size == size and holds(old tender.store.bits, 0, result)
  }

  tender.read(0, size)
}

// Whether these are the currents that the day's only sweep chose.
spec fn is_dawn_drive(drive: Drive) -> Bool {
  Controller.tick.calls.size == 1
    and any Controller.tick returned some(sweep) {
      sweep.after is :driving(middle) and drive == middle.setting.drive()
    }
}

// Whether the cores are as warm as this minute's weather, and the currents are still the dawn's.
spec fn is_as_asked(cores: Plane, weather: Weather, drive: Drive) -> Bool {
  read_untended.calls.size <= day_minutes
    and cores.temperature == weather.at(read_untended.calls.size)
    and is_dawn_drive(drive)
}

// Whether nothing but the temperature has changed since the last reading, or since the poem was
// stored if there's been none.
spec fn is_as_left(cores: Plane) -> Bool {
  if memory.read called {
    last memory.read(left, _, _, _) returned _
      and left.bits == cores.bits
      and left.grades == cores.grades
  } else {
    any memory.write(left, _, _, _) returned _ {
      left.bits == cores.bits and left.grades == cores.grades
    }
  }
}

// The same day without the controller's care, to show what it's for. The currents are chosen at
// dawn and never changed, and the day ends at the first wrong reading.
pub fn run_untended(
  poem: [u8],
  requests: [Request],
  take weave: Weave,
  allowance: Allowance,
  weather: Weather,
  on_event: fn(Minute, Temperature, Event),
) -> Outcome {
  require weave.store.bits.size >= 8 * poem.size
  proved require stands_for(weave.patch, weave.store)
  proved require in_order(requests) and all_fit(requests, poem, weave.store.bits.size / 8)

  // Here too the poem is stored on any cool morning, just once, and before any request or reading.
  claim if weather.dawn < cool_limit(allowance) { result.ending is not :never_stored(_) }
  claim before store_untended { memory.write never called and memory.read never called }
  claim before Queue.serve_untended { store_untended(_, poem, _) returned _ }
  claim never uses memory.write except [store_untended, queue.carry_out_untended]
  claim never uses memory.read except [read_untended, queue.carry_out_untended]
  claim never uses Plane.pulse except [Controller.tick, memory.read, memory.write]

  // On a hotter one, it's refused exactly if the patch lacks the allowance at dawn, and the day
  // gives that sweep's reason.
  claim (result.ending is :never_stored(_))
    == not has_allowance(old weave.patch, weather.dawn, allowance)
  claim before Controller.tick(_, _, temperature) { temperature == weather.dawn }
  claim if result.ending is :never_stored(reason) {
    any Controller.tick returned some(sweep) { sweep.after == :stopped(reason) }
  }

  // The cores meet each minute's weather in turn, and are always driven with the dawn's currents.
  claim before memory.read(cores, _, _, drive) { is_as_asked(cores, weather, drive) }
  claim before memory.write(cores, _, _, drive) { is_as_asked(cores, weather, drive) }

  // They're the woven cores, left as the last call left them.
  claim before store_untended(cores, _, _) { cores.grades == old weave.store.grades }
  claim before Queue.serve_untended(_, cores, _, _, _) { is_as_left(cores) }
  claim before read_untended(cores, _, _) {
    Queue.serve_untended.calls.size == read_untended.calls.size + 1
      and last Queue.serve_untended(_, left, _, _, _) returned _
      and identical(left, cores)
  }

  // Each request is made once, in order, and in its own minute, until the day ends.
  claim before queue.carry_out_untended(_, request, _) {
    done = queue.carry_out_untended.calls.size
    done < requests.size
      and request == requests[done]
      and request.minute == read_untended.calls.size
  }

  claim result.requests.done == queue.carry_out_untended.calls.size
  claim is_done_until(requests, result.requests.done, result.readings)

  claim result.readings == read_untended.calls.size
  claim if result.ending is :intact(_) { result.readings == day_minutes + 1 }
  claim if result.ending is :damaged(minute, _) { result.readings == minute + 1 }

  // Nothing stops it. The verdict is true of the reading that it shows, which the cores gave.
  claim result.ending is not :out_of_reach(_)
  spec final = revised(poem, requests, result.requests.done)
  claim if result.ending is :intact(reading) { reading == final }
  claim if result.ending is :damaged(_, reading) { reading != final and reading.size == final.size }
  claim if result.ending is :intact(reading) | :damaged(_, reading) {
    last read_untended returned reading
  }

  // No wrong reading is passed over, and only real heat causes one. The allowance alone covers
  // 1 °C of warming for each 4 mA.
  claim before Queue.serve_untended {
    read_untended never called
      or (last read_untended returned reading
        and reading == revised(poem, requests, queue.carry_out_untended.calls.size))
  }

  spec is_mild = 4 * (weather.peak - weather.dawn) <= 10 * allowance
  claim if is_mild { result.ending is not :damaged(_, _) }

  var tender = Controller(weave, day_minutes, allowance)
  sweep = tender.tick(0, weather.at(0)) else panic("a sweep is always due at dawn")
  on_event(0, weather.at(0), :swept(sweep))
  drive = match sweep.after {
    :driving(middle) => middle.setting.drive()
    :stopped(reason) => return Outcome { ending: :never_stored(reason), sweeps: 1 }
  }

  var store = copy tender.store
  store_untended(edit store, poem, drive)
  var outcome = Outcome { ending: :never_stored(:not_swept), sweeps: 1 }
  var pending = Queue(poem, requests, proof_only(store.bits.size / 8))
  for minute in 0..day_minutes + 1 {
    invariant read_untended.calls.size == minute and outcome.readings == minute
    invariant Queue.serve_untended.calls.size == minute
    invariant store.bits.size / 8 == pending.capacity
    invariant pending.requests == requests and pending.original == poem
    invariant pending.progress.done == queue.carry_out_untended.calls.size
    invariant outcome.requests == pending.progress
    invariant is_done_until(requests, pending.progress.done, minute)
    invariant is_as_left(store)
    invariant if minute > 0 {
      outcome.ending is :intact(reading)
        and reading == pending.poem
        and last read_untended returned reading
    }

    invariant has_margin(store, weather.dawn, drive, allowance)
    invariant if is_mild {
      holds(store.bits, 0, pending.poem) and outcome.ending is not :damaged(_, _)
    }

    temperature = weather.at(minute)
    store.set_temperature(temperature)
    prove if is_mild { store.works_with(drive) }
    pending.serve_untended(edit store, drive, minute, event => on_event(minute, temperature, event))
    outcome.requests = pending.progress
    outcome.record(minute, read_untended(edit store, pending.poem.size, drive), pending.poem)
    if outcome.ending is :damaged(_, _) { break }
  }

  outcome
}

fn store_untended(edit cores: Plane, poem: [u8], drive: Drive) {
  require 8 * poem.size <= cores.bits.size
  claim memory.write.calls.size == 1
  claim before memory.write(given, address, bytes, _) {
    identical(given, old cores) and address == 0 and bytes == poem
  }

  memory.write(edit cores, 0, poem, drive)
}

fn read_untended(edit cores: Plane, size: Size, drive: Drive) -> List<u8> {
  require 8 * size <= cores.bits.size
  claim memory.read.calls.size == 1 and last memory.read returned result
  claim before memory.read(given, address, count, _) {
    identical(given, old cores) and address == 0 and count == size
  }

  memory.read(edit cores, 0, size, drive)
}

fn Outcome.record(edit self, minute: Minute, take reading: List<u8>, poem: [u8]) {
  require @readings <= day_minutes

  @readings += 1
  @ending = if reading == poem { :intact(reading) } else { :damaged(minute, reading) }
}
