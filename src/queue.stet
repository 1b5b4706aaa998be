// Carries out a day's requests in order, and keeps track of what they make of the poem.
import ./controller { Controller, Stop, Sweep }
import ./flips { Snapshot }
import ./memory { agree_outside, holds }
import ./plane { Drive, Plane }
import ./requests { Request, all_fit, applied, fits, in_order, revised }
import ./weather { Minute }

pub type Answer = read(List<u8>) | wrote(flipped: Size)

// What a day reports as it goes.
pub type Event = swept(Sweep) | waits(Request, Stop) | carried_out(Request, Answer)

pub data Progress { done: Size = 0, late: Size = 0, is_revised: Bool = false }

pub type Queue {
  pub readonly requests: [Request],
  pub readonly progress: Progress,

  // What the cores should hold by now. Readings are judged against it, and nothing is ever read
  // or written from it.
  pub readonly poem: List<u8>,

  // The poem that was stored at dawn, and how many bytes its cores can hold.
  pub readonly original: ProofOnly<List<u8>>,
  pub readonly capacity: ProofOnly<Size>,
}
  claim in_order(@requests) and all_fit(@requests, @original, @capacity)
  claim @progress.late <= @progress.done <= @requests.size
  claim @poem == revised(@original, @requests, @progress.done) and @poem.size <= @capacity

pub fn Queue.new(poem: [u8], requests: [Request], capacity: ProofOnly<Size>) -> Queue {
  proved require in_order(requests) and all_fit(requests, poem, capacity) and poem.size <= capacity

  Queue { requests, progress: Progress {}, poem, original: proof_only(poem), capacity }
}

// Whether exactly the requests from before this minute have been carried out.
pub spec fn is_done_until(requests: [Request], done: Int, minute: Int) -> Bool {
  every i in 0..requests.size { (i < done) == (requests[i].minute < minute) }
}

// Whether none of the requests from this minute on has been.
pub spec fn is_none_early(requests: [Request], done: Int, minute: Int) -> Bool {
  every i in 0..requests.size {
    if i < done { requests[i].minute < minute }
  }
}

// Carries out the requests that have waited, and then this minute's. If the controller is stopped,
// this minute's say that they wait.
pub fn Queue.serve(edit self, edit controller: Controller, minute: Minute, on_event: fn(Event)) {
  proved require 8 * @capacity <= controller.store.bits.size
    and holds(controller.store.bits, 0, @poem)
  proved require is_none_early(@requests, @progress.done, minute)
  claim holds(controller.store.bits, 0, @poem) and controller.state == old controller.state
  claim @progress.done == old @progress.done + carry_out.calls.size
  claim if controller.state is :driving(_) {
    is_done_until(@requests, @progress.done, minute + 1)
  } else {
    @progress == old @progress and carry_out never called
  }

  if controller.state is :stopped(reason) {
    for request in arrivals(@requests, minute) { on_event(:waits(request, reason)) }
    return
  }

  while @is_next_due(minute) {
    invariant holds(controller.store.bits, 0, @poem) and controller.state == old controller.state
    invariant @progress.done == old @progress.done + carry_out.calls.size
    invariant is_none_early(@requests, @progress.done, minute + 1)

    request = @requests[@progress.done]
    spec before = controller.store.bits
    on_event(:carried_out(request, carry_out(edit controller, request)))
    proof cores_follow_poem(@poem, request, before, controller.store.bits)
    @finish_next(minute)
  }
}

// Whether the cores are as the last untended request left them, or as at first if there's been
// none.
spec fn is_untouched_since_request(cores: Plane, at_first: Plane) -> Bool {
  if carry_out_untended called {
    last carry_out_untended(left, _, _) returned _ and identical(left, cores)
  } else {
    identical(cores, at_first)
  }
}

// The same without a controller. Nothing waits, whatever harm these currents do.
pub fn Queue.serve_untended(
  edit self,
  edit cores: Plane,
  drive: Drive,
  minute: Minute,
  on_event: fn(Event),
) {
  proved require 8 * @capacity <= cores.bits.size
  proved require is_none_early(@requests, @progress.done, minute)
  claim cores.is_like(old cores) and is_done_until(@requests, @progress.done, minute + 1)
  claim @progress.done == old @progress.done + carry_out_untended.calls.size
  spec is_poem_protected = (old cores).works_with(drive) and holds(old cores.bits, 0, old @poem)
  claim if is_poem_protected { holds(cores.bits, 0, @poem) }

  // No harm is undone. Each request finds the cores as the last one left them.
  claim before carry_out_untended(given, _, _) { is_untouched_since_request(given, old cores) }
  claim is_untouched_since_request(cores, old cores)

  while @is_next_due(minute) {
    invariant cores.is_like(old cores) and is_none_early(@requests, @progress.done, minute + 1)
    invariant @progress.done == old @progress.done + carry_out_untended.calls.size
    invariant if is_poem_protected { holds(cores.bits, 0, @poem) }
    invariant is_untouched_since_request(cores, old cores)

    request = @requests[@progress.done]
    spec before = cores.bits
    on_event(:carried_out(request, carry_out_untended(edit cores, request, drive)))
    proof cores_follow_poem(@poem, request, before, cores.bits)
    @finish_next(minute)
  }
}

fn arrivals(requests: [Request], minute: Minute) -> [Request] {
  rest = requests[requests.partition_point(request => request.minute < minute)..]
  rest[..rest.partition_point(request => request.minute <= minute)]
}

fn Queue.is_next_due(self, minute: Minute) -> Bool {
  @progress.done < @requests.size and @requests[@progress.done].minute <= minute
}

fn Queue.finish_next(edit self, minute: Minute) {
  require @progress.done < @requests.size
  claim @progress.done == old @progress.done + 1
  claim @poem == applied(old @poem, @requests[old @progress.done])

  request = @requests[@progress.done]
  @progress.done += 1
  if request.minute < minute { @progress.late += 1 }
  if request.action is :write(text) {
    @poem.replace_range(request.address, min(request.address + text.size, @poem.size), text)
    @progress.is_revised = true
  }
}

// Whether the cores changed just as a request asks: a read changes none, and a write stores its
// text and changes no core outside it.
pub spec fn is_obeyed(request: Request, before: [Bool], after: [Bool]) -> Bool {
  match request.action {
    :read(_) => after == before
    :write(text) => holds(after, request.address, text)
      and agree_outside(after, before, request.address, text.size)
  }
}

proof fn cores_follow_poem(poem: [u8], request: Request, before: [Bool], after: [Bool]) {
  require request.address <= poem.size
  claim if holds(before, 0, poem) and is_obeyed(request, before, after) {
    holds(after, 0, applied(poem, request))
  }
}

fn carry_out(edit controller: Controller, request: Request) -> Answer {
  require controller.state is :driving(_)
  proved require 8 * (request.address + request.size()) <= controller.store.bits.size
  claim is_obeyed(request, old controller.store.bits, controller.store.bits)
  claim controller.state == old controller.state

  // It's one call of the controller, for just what was asked, and a read shows what that gave.
  claim before Controller.write(_, address, bytes) {
    address == request.address and request.action is :write(text) and bytes == text
  }

  claim Controller.read.calls.size + Controller.write.calls.size == 1
  claim if request.action is :read(size) {
    result is :read(bytes)
      and last Controller.read returned bytes
      and bytes.size == size
      and holds(controller.store.bits, request.address, bytes)
  }

  match request.action {
    :read(size) => Answer.read(controller.read(request.address, size))
    :write(text) => {
      snapshot = Snapshot(controller.store, request.address, text.size)
      controller.write(request.address, text)
      Answer.wrote(snapshot.flips(controller.store))
    }
  } catch _ {
    panic("a controller that's driving refuses nothing")
  }
}

fn carry_out_untended(edit cores: Plane, request: Request, drive: Drive) -> Answer {
  proved require 8 * (request.address + request.size()) <= cores.bits.size
  claim cores.is_like(old cores)
  claim if cores.works_with(drive) { is_obeyed(request, old cores.bits, cores.bits) }

  // It's one read or write of these very cores, for just what was asked, and nothing is put back.
  claim memory.read.calls.size + memory.write.calls.size == 1
  claim before memory.read(given, address, size, _) {
    identical(given, old cores) and address == request.address and request.action == :read(size)
  }

  claim before memory.write(given, address, bytes, _) {
    identical(given, old cores)
      and address == request.address
      and request.action is :write(text)
      and bytes == text
  }

  claim every memory.read(left, _, _, _) returned bytes {
    identical(left, cores) and result is :read(shown) and shown == bytes
  }

  claim every memory.write(left, _, _, _) returned _ { identical(left, cores) }

  match request.action {
    :read(size) => :read(memory.read(edit cores, request.address, size, drive))
    :write(text) => {
      snapshot = Snapshot(cores, request.address, text.size)
      memory.write(edit cores, request.address, text, drive)
      :wrote(snapshot.flips(cores))
    }
  }
}
