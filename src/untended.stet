// A day without the controller's care, to show what it's for. The currents are chosen at dawn and
// never changed, and the day ends at the first wrong reading.
import ./controller { Controller }
import ./day { Outcome, ending_after }
import ./loom { Weave, stands_for }
import ./margin { Allowance, cool_limit, has_allowance, has_margin }
import ./memory { holds }
import ./plane { Drive, Plane, Temperature }
import ./queue { Event, Queue, is_done_until }
import ./requests { Request, all_fit, in_order, revised }
import ./weather { Minute, Weather, day_minutes }

// Whether these are the currents that the day's only sweep chose.
spec fn is_dawn_drive(drive: Drive) -> Bool {
  Controller.tick.calls.size == 1
    and any Controller.tick returned some(sweep) {
      sweep.after is :driving(middle) and drive == middle.setting.drive()
    }
}

// Whether the cores are as warm as this minute's weather.
spec fn has_met_weather(cores: Plane, weather: Weather) -> Bool {
  read_whole.calls.size <= day_minutes and cores.temperature == weather.at(read_whole.calls.size)
}

// Whether nothing but the temperature has changed since the last reading, or since the poem was
// stored if there's been none.
spec fn is_untouched_since_reading(cores: Plane) -> Bool {
  if memory.read called {
    last memory.read(left, _, _, _) returned _
      and left.bits == cores.bits
      and left.grades == cores.grades
  } else {
    any memory.write(left, _, _, _) returned _ {
      left.bits == cores.bits and left.grades == cores.grades
    }
  }
}

pub fn run(
  poem: [u8],
  requests: [Request],
  take weave: Weave,
  allowance: Allowance,
  weather: Weather,
  on_event: fn(Minute, Temperature, Event),
) -> Outcome {
  require weave.store.bits.size >= 8 * poem.size
  proved require stands_for(weave.patch, weave.store)
  proved require in_order(requests) and all_fit(requests, poem, weave.store.capacity())

  // The poem is stored on any cool morning, just once, and before any request or reading.
  claim if weather.dawn < cool_limit(allowance) { result.ending is not :never_stored(_) }
  claim before store_poem { memory.write never called and memory.read never called }
  claim before Queue.serve_untended { store_poem(_, poem, _) returned _ }
  claim never uses memory.write except [store_poem, queue.carry_out_untended]
  claim never uses memory.read except [read_whole, queue.carry_out_untended]
  claim never uses Plane.pulse except [Controller.tick, memory.read, memory.write]

  // On a hotter one, it's refused exactly if the patch lacks the allowance at dawn, and the day
  // gives that sweep's reason.
  claim (result.ending is :never_stored(_))
    == not has_allowance(old weave.patch, weather.dawn, allowance)
  claim before Controller.tick(_, _, temperature) { temperature == weather.dawn }
  claim if result.ending is :never_stored(reason) {
    any Controller.tick returned some(sweep) { sweep.after == :stopped(reason) }
  }

  // The cores meet each minute's weather in turn, and are always driven with the dawn's currents.
  claim before memory.read(cores, _, _, drive) {
    has_met_weather(cores, weather) and is_dawn_drive(drive)
  }

  claim before memory.write(cores, _, _, drive) {
    has_met_weather(cores, weather) and is_dawn_drive(drive)
  }

  // They're the woven cores, left as the last call left them.
  claim before store_poem(cores, _, _) { cores.grades == old weave.store.grades }
  claim before Queue.serve_untended(_, cores, _, _, _) { is_untouched_since_reading(cores) }
  claim before read_whole(cores, _, _) {
    Queue.serve_untended.calls.size == read_whole.calls.size + 1
      and last Queue.serve_untended(_, left, _, _, _) returned _
      and identical(left, cores)
  }

  // Each request is made once, in order, and in its own minute, until the day ends.
  claim before queue.carry_out_untended(_, request, _) {
    done = queue.carry_out_untended.calls.size
    done < requests.size and request == requests[done] and request.minute == read_whole.calls.size
  }

  claim result.requests.done == queue.carry_out_untended.calls.size
  claim is_done_until(requests, result.requests.done, result.readings)

  claim result.readings == read_whole.calls.size
  claim if result.ending is :intact(_) { result.readings == day_minutes + 1 }
  claim if result.ending is :damaged(minute, _) { result.readings == minute + 1 }

  // The verdict is true of the reading that it shows, which the cores gave.
  spec final = revised(poem, requests, result.requests.done)
  claim if result.ending is :intact(reading) { reading == final }
  claim if result.ending is :damaged(_, reading) { reading != final and reading.size == final.size }
  claim if result.ending is :intact(reading) | :damaged(_, reading) {
    last read_whole returned reading
  }

  // No wrong reading is passed over, and only real heat causes one. The allowance alone covers
  // 1 °C of warming for each 4 mA.
  claim before Queue.serve_untended {
    read_whole never called
      or (last read_whole returned reading
        and reading == revised(poem, requests, queue.carry_out_untended.calls.size))
  }

  spec is_mild = 4 * (weather.peak - weather.dawn) <= 10 * allowance
  claim if is_mild { result.ending is not :damaged(_, _) }

  var controller = Controller(weave, day_minutes, allowance)
  sweep = controller.tick(0, weather.at(0)) else panic("a sweep is always due at dawn")
  on_event(0, weather.at(0), :swept(sweep))
  drive = match sweep.after {
    :driving(middle) => middle.setting.drive()
    :stopped(reason) => return Outcome { ending: :never_stored(reason), sweeps: 1 }
  }

  var store = copy controller.store
  store_poem(edit store, poem, drive)
  var pending = Queue(poem, requests, proof_only(store.capacity()))
  for minute in 0..day_minutes + 1 {
    invariant read_whole.calls.size == minute and minute <= day_minutes
    invariant Queue.serve_untended.calls.size == minute
    invariant store.capacity() == pending.capacity
    invariant pending.requests == requests and pending.original == poem
    invariant pending.progress.done == queue.carry_out_untended.calls.size
    invariant is_done_until(requests, pending.progress.done, minute)
    invariant is_untouched_since_reading(store)
    invariant minute == 0 or (last read_whole returned reading and reading == pending.poem)
    invariant has_margin(store, weather.dawn, drive, allowance)
    invariant if is_mild { holds(store.bits, 0, pending.poem) }

    temperature = weather.at(minute)
    store.set_temperature(temperature)
    prove if is_mild { store.works_with(drive) }
    pending.serve_untended(edit store, drive, minute, event => on_event(minute, temperature, event))
    reading = read_whole(edit store, pending.poem.size, drive)
    if ending_after(minute, reading, pending.poem) is some(ending) {
      return Outcome { ending, sweeps: 1, readings: minute + 1, requests: pending.progress }
    }
  }

  panic("the closing dawn's reading ends the day")
}

fn store_poem(edit cores: Plane, poem: [u8], drive: Drive) {
  require 8 * poem.size <= cores.bits.size
  claim memory.write.calls.size == 1
  claim before memory.write(given, address, bytes, _) {
    identical(given, old cores) and address == 0 and bytes == poem
  }

  memory.write(edit cores, 0, poem, drive)
}

fn read_whole(edit cores: Plane, size: Size, drive: Drive) -> List<u8> {
  require 8 * size <= cores.bits.size
  claim memory.read.calls.size == 1 and last memory.read returned result
  claim before memory.read(given, address, count, _) {
    identical(given, old cores) and address == 0 and count == size
  }

  memory.read(edit cores, 0, size, drive)
}
