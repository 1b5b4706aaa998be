// Carries out a day's requests in order, and keeps track of what they make of the poem.
import ./controller { Controller, Stop, Sweep }
import ./flips { Snapshot }
import ./memory
import ./plane { Drive, Plane }
import ./requests { Request }
import ./weather { Minute }

pub type Answer = read(List<u8>) | wrote(flipped: Size)

// What a day reports as it goes.
pub type Event = swept(Sweep) | waits(Request, Stop) | carried_out(Request, Answer)

pub data Progress { done: Size = 0, late: Size = 0, is_revised: Bool = false }

pub type Queue {
  pub readonly requests: [Request],
  pub readonly progress: Progress,

  // What the cores should hold by now. Readings are judged against it, and nothing is ever read
  // or written from it.
  pub readonly poem: List<u8>,
}

pub fn Queue.new(poem: [u8], requests: [Request]) -> Queue {
  Queue { requests, progress: Progress {}, poem }
}

// Carries out the requests that have waited, and then this minute's. If the controller is stopped,
// this minute's say that they wait.
pub fn Queue.serve(edit self, edit tender: Controller, minute: Minute, on_event: fn(Event)) {
  if tender.state is :stopped(reason) {
    for request in arrivals(@requests, minute) { on_event(:waits(request, reason)) }
    return
  }

  while @is_next_due(minute) {
    request = @requests[@progress.done]
    on_event(:carried_out(request, carry_out(edit tender, request)))
    @finish_next(minute)
  }
}

// The same without a controller. Nothing waits, whatever harm these currents do.
pub fn Queue.serve_untended(
  edit self,
  edit cores: Plane,
  drive: Drive,
  minute: Minute,
  on_event: fn(Event),
) {
  while @is_next_due(minute) {
    request = @requests[@progress.done]
    on_event(:carried_out(request, carry_out_untended(edit cores, request, drive)))
    @finish_next(minute)
  }
}

fn arrivals(requests: [Request], minute: Minute) -> [Request] {
  rest = requests[requests.partition_point(request => request.minute < minute)..]
  rest[..rest.partition_point(request => request.minute <= minute)]
}

fn Queue.is_next_due(self, minute: Minute) -> Bool {
  @progress.done < @requests.size and @requests[@progress.done].minute <= minute
}

fn Queue.finish_next(edit self, minute: Minute) {
  require @progress.done < @requests.size

  request = @requests[@progress.done]
  @progress.done += 1
  if request.minute < minute { @progress.late += 1 }
  if request.action is :write(text) {
    @poem.replace_range(request.address, min(request.address + text.size, @poem.size), text)
    @progress.is_revised = true
  }
}

fn carry_out(edit tender: Controller, request: Request) -> Answer {
  require tender.state is :driving(_)

  match request.action {
    :read(size) => Answer.read(tender.read(request.address, size))
    :write(text) => {
      snapshot = Snapshot(tender.store, request.address, text.size)
      tender.write(request.address, text)
      Answer.wrote(snapshot.flips(tender.store))
    }
  } catch _ {
    panic("a controller that's driving refuses nothing")
  }
}

fn carry_out_untended(edit cores: Plane, request: Request, drive: Drive) -> Answer {
  match request.action {
    :read(size) => :read(memory.read(edit cores, request.address, size, drive))
    :write(text) => {
      snapshot = Snapshot(cores, request.address, text.size)
      memory.write(edit cores, request.address, text, drive)
      :wrote(snapshot.flips(cores))
    }
  }
}
