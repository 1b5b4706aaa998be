// A day under the controller's care. The poem is stored at dawn, and read back every minute that
// the controller is driving, after any requests.
import ./controller { Controller, Stop }
import ./day { Outcome, ending_after }
import ./margin { cool_limit, has_allowance }
import ./memory { holds }
import ./plane { Plane, Temperature }
import ./queue { Event, Queue, is_done_until, is_none_early }
import ./requests { Request, all_fit, in_order, revised }
import ./weather { Minute, Weather, day_minutes }

pub fn run(
  poem: [u8],
  requests: [Request],
  edit controller: Controller,
  weather: Weather,
  on_event: fn(Minute, Temperature, Event),
) -> Outcome {
  require controller.store.bits.size >= 8 * poem.size, controller.state is :stopped(:not_swept)
  proved require in_order(requests) and all_fit(requests, poem, controller.store.capacity())

  // Whatever the weather, every request and every reading finds the poem with all earlier writes.
  claim before queue.carry_out(given, _) {
    holds(given.store.bits, 0, revised(poem, requests, queue.carry_out.calls.size))
  }

  claim before read_whole(given, size) {
    so_far = revised(poem, requests, queue.carry_out.calls.size)
    size == so_far.size and holds(given.store.bits, 0, so_far)
  }

  spec final = revised(poem, requests, requests.size)
  claim if result.ending is :intact(reading) { reading == final }

  // Once it's stored, the cores still hold it when the day ends.
  claim result.ending is :never_stored(_) or holds(controller.store.bits, 0, final)

  // Requests are carried out in order, each just once, and none before its time.
  claim before queue.carry_out(_, request) {
    done = queue.carry_out.calls.size
    done < requests.size
      and request == requests[done]
      and request.minute < Controller.tick.calls.size
  }

  // None is put off. A controller that's driving has carried out all that are due by the reading.
  claim before read_whole(given, _) {
    if given.state is :driving(_) {
      is_done_until(requests, queue.carry_out.calls.size, Controller.tick.calls.size)
    }
  }

  // So none is lost, unless the poem was never stored.
  claim result.requests.done == queue.carry_out.calls.size
  claim result.requests.done == if result.ending is :never_stored(_) { 0 } else { requests.size }

  // It can't keep the poem safe just by refusing. Only real heat keeps the poem from being stored,
  // or from being read each minute.
  claim if weather.dawn < cool_limit(controller.allowance) { result.ending is not :never_stored(_) }
  claim if weather.peak < cool_limit(controller.allowance) {
    result.ending is :intact(_) and result.skipped == 0
  }

  // The poem is stored exactly if the patch has the allowance at dawn.
  claim (result.ending is :never_stored(_))
    == not has_allowance(old controller.patch, weather.dawn, controller.allowance)

  // A poem that was stored is never damaged. It comes back at the closing dawn, whatever the
  // afternoon and the schedule.
  claim result.ending is :never_stored(_) | :intact(_)

  // The cores have to keep the poem by themselves. It's stored once, before any request or reading.
  // After that only requests write, and nothing pulses the cores behind the controller's back.
  claim before store_poem(_, stored) {
    stored == poem
      and store_poem never called
      and queue.carry_out never called
      and read_whole never called
  }

  claim never uses Controller.write except [store_poem, queue.carry_out]
  claim never uses Controller.read except [read_whole, queue.carry_out]
  claim never uses Plane.pulse except [Controller.tick, Controller.read, Controller.write]
  claim never uses memory.write except [Controller.write]
  claim controller.store.grades == old controller.store.grades
    and controller.allowance == old controller.allowance

  // What's reported is what the cores gave.
  claim if result.ending is :intact(reading) { last read_whole returned reading }

  // The cores meet each minute's weather in turn, and then that minute's requests and reading.
  claim before Controller.tick(_, minute, temperature) {
    minute == Controller.tick.calls.size and temperature == weather.at(minute)
  }

  claim before queue.carry_out { Controller.tick.calls.size == read_whole.calls.size + 1 }
  claim before read_whole { Controller.tick.calls.size == read_whole.calls.size + 1 }

  // The poem is stored unless the controller refuses it. After that a reading is tried each
  // minute, and the tally counts those that were made and those that the controller refused.
  claim (result.ending is :never_stored(_)) == (store_poem failed _)
  claim if result.ending is not :never_stored(_) {
    Controller.tick.calls.size == day_minutes + 1
      and read_whole.calls.size == day_minutes + 1
      and result.readings + result.skipped == day_minutes + 1
      and result.readings == read_whole.calls.count(call => call.result is not none)
  }

  // The day ends without the poem exactly when the controller is stopped, and for its reason.
  claim match result.ending {
    :never_stored(reason) => controller.state == :stopped(reason)
    :intact(_) | :damaged(_, _) => controller.state is :driving(_)
  }

  var sweeps: Size = 0, readings: Size = 0, skipped: Size = 0
  var pending = Queue(poem, requests, proof_only(controller.store.capacity()))
  for minute in 0..day_minutes + 1 {
    invariant controller.store.bits.size >= 8 * poem.size
    invariant controller.store.capacity() == pending.capacity
    invariant pending.requests == requests and pending.original == poem
    invariant minute == 0 or holds(controller.store.bits, 0, pending.poem)
    invariant pending.progress.done == queue.carry_out.calls.size
    invariant is_none_early(requests, pending.progress.done, minute)
    invariant minute > 0 or (pending.progress.done == 0 and store_poem never called)
    invariant store_poem never failed _
    invariant Controller.tick.calls.size == minute and read_whole.calls.size == minute
    invariant readings + skipped == minute
    invariant readings == read_whole.calls.count(call => call.result is not none)
    invariant minute > 0 or controller.state is :stopped(:not_swept)
    invariant minute == 0 or controller.state is not :stopped(:not_swept)
    invariant minute == 0 or controller.store.temperature == weather.at(minute - 1)
    invariant if weather.peak < cool_limit(controller.allowance) {
      skipped == 0 and (minute == 0 or controller.state is :driving(_))
    }

    // The closing dawn has the first one's temperature, so a sweep then finds the allowance again.
    invariant minute == 0 or has_allowance(controller.patch, weather.dawn, controller.allowance)
    invariant minute <= day_minutes

    temperature = weather.at(minute)
    if controller.tick(minute, temperature) is some(sweep) {
      sweeps += 1
      on_event(minute, temperature, :swept(sweep))
    }

    if minute == 0 {
      store_poem(edit controller, poem) catch reason {
        return Outcome { ending: :never_stored(reason), sweeps }
      }
    }

    pending.serve(edit controller, minute, event => on_event(minute, temperature, event))
    reading = read_whole(edit controller, pending.poem.size) catch _ {
      skipped += 1
      continue
    }

    readings += 1
    if ending_after(minute, reading, pending.poem) is some(ending) {
      return Outcome { ending, sweeps, readings, skipped, requests: pending.progress }
    }
  }

  panic("the closing dawn's reading is never skipped, and it ends the day")
}

fn store_poem(edit controller: Controller, poem: [u8]) fails Stop {
  require 8 * poem.size <= controller.store.bits.size
  claim Controller.write.calls.size == 1 and fails == (Controller.write failed _)
  claim before Controller.write(_, address, bytes) { address == 0 and bytes == poem }

  controller.write(0, poem)
}

// The minute's usual reading, as opposed to a read that was requested.
fn read_whole(edit controller: Controller, size: Size) -> List<u8> fails Stop {
  require 8 * size <= controller.store.bits.size
  claim Controller.read.calls.size == 1 and fails == (Controller.read failed _)
  claim if succeeds { last Controller.read returned result }
  claim if succeeds {
    result.size == size and holds(old controller.store.bits, 0, result)
  }

  controller.read(0, size)
}
