import ./controller { loaded }
import ./plane { Temperature }
import ./requests { parse }

const verse = "The iron"

// Names each request by its line.
fn describe(event: Event) -> Text {
  match event {
    :swept(_) => "swept"
    :waits(request, _) => "{request.line} waits"
    :carried_out(request, :read(bytes)) => "{request.line} gave {bytes.utf8_lossy()}"
    :carried_out(request, :wrote(flipped)) => "{request.line} flipped {flipped}"
  }
}

// What happens in each of the day's first minutes, at these temperatures.
fn Queue.serve_at(
  edit self,
  edit controller: Controller,
  temperatures: [Temperature],
) -> List<Text> {
  var minutes = List<Text>()
  for minute, temperature in temperatures {
    var events = List<Text>()
    _ = controller.tick(minute, temperature)
    @serve(edit controller, minute, event => events.push(describe(event)))
    minutes.push(events.join(", "))
  }

  minutes
}

test "each request is carried out in its minute, and a write may lengthen the poem" {
  requests = parse("06:00 read 4 4\n06:02 write 7 \"ny\"\n06:02 read 4 5\n07:00 read 0 1")
  var controller = loaded(verse), queue = Queue(verse, requests, proof_only(512))
  expect queue.serve_at(edit controller, [200, 200, 200, 200])
    == ["1 gave iron", "", "2 flipped 5, 3 gave irony", ""]
  expect queue.progress == Progress { done: 3, is_revised: true }
  expect queue.poem == "The irony".bytes
}

test "requests say once that they wait, and go ahead of the restart's own" {
  requests = parse("06:01 read 4 4\n06:01 write 4 \"ring\"\n06:03 read 4 4\n06:04 read 0 8")
  var controller = loaded(verse), queue = Queue(verse, requests, proof_only(512))
  expect queue.serve_at(edit controller, [200, 700, 700, 700, 200]) == [
    "",
    "1 waits, 2 waits",
    "",
    "3 waits",
    "1 gave iron, 2 flipped 11, 3 gave ring, 4 gave The ring",
  ]

  expect queue.progress == Progress { done: 4, late: 3, is_revised: true }
}

test "a write that's still waiting hasn't revised the poem" {
  requests = parse("06:00 read 0 1\n06:01 write 4 \"ring\"")
  var controller = loaded(verse), queue = Queue(verse, requests, proof_only(512))
  expect queue.serve_at(edit controller, [200, 700]) == ["1 gave T", "2 waits"]
  expect queue.progress == Progress { done: 1 } and queue.poem == verse.bytes
}

test "the answers come from the cores, and not from the poem that they should hold" {
  requests = parse("06:00 read 4 4\n06:00 write 4 \"ring\"")
  var controller = loaded(verse), queue = Queue(verse, requests, proof_only(512))
  controller.write(4, "ring")
  expect queue.serve_at(edit controller, [200]) == ["1 gave ring, 2 flipped 0"]
}
