test "a request has a time, a word, an address, and a length or a text" {
  expect parse("09:15 read 4 14\n14:10 write 0 \"ring\"") == [
    Request { line: 1, minute: 195, address: 4, action: :read(14) },
    Request { line: 2, minute: 490, address: 0, action: :write(copy "ring".bytes) },
  ]
}

test "blank lines and comments are counted, and otherwise ignored" {
  expect parse("# \"\n\r\n \t\n  # indented\n  06:00   read  007  1  \r\n")
    == [Request { line: 5, minute: 0, address: 7, action: :read(1) }]
  expect parse("").is_empty()
}

test "a comment may have a CR with only whitespace after it, or before its #" {
  expect parse(each("# why\r", "# why\r\r\n", "# why\r \t\r\n", "\r# why\n")).is_empty()
}

test "requests go from 06:00 round to 05:59, and ties go in the file's order" {
  times = ["05:59", "00:00", "09:15", "23:59", "09:15", "06:00", "09:15"]
  requests = parse(times.map(time => "{time} read 0 1").join("\n"))
  expect requests.map(request => (request.minute, request.line))
    == [(0, 6), (195, 3), (195, 5), (195, 7), (1079, 4), (1080, 2), (1439, 1)]
}

test "a text stands for its own bytes, apart from four escapes" {
  expect parse_text(`"a\n\"\\n\x00\xC3\xa9"`) == concat(["a\n\"\\n", [0], "é"])
  expect parse(concat(["06:00 write 0 \" #  é\t\r", [0xff], " \" \r\n"]))[0].action
    == :write(concat([" #  é\t\r", [0xff], " "]))
}

test "a malformed line is named, with what's wrong" {
  (text, problem) = each(
    ("9:15 read 0 1", Problem.bad_time),
    ("24:00 read 0 1", Problem.bad_time),
    ("09:60 read 0 1", Problem.bad_time),
    ("+9:15 read 0 1", Problem.bad_time),
    ("09.15 read 0 1", Problem.bad_time),
    ("09:15\tread 0 1", Problem.bad_time),
    ("09:15", Problem.bad_word),
    ("09:15 READ 0 1", Problem.bad_word),
    ("09:15 read", Problem.bad_address),
    ("09:15 read -1 1", Problem.bad_address),
    ("09:15 read 1,000 1", Problem.bad_address),
    ("09:15 read 99999999999999999999 1", Problem.bad_address),
    (`09:15 write 4"a"`, Problem.bad_address),
    ("09:15 read 0", Problem.bad_length),
    ("09:15 read 0 0", Problem.bad_length),
    ("09:15 read 1 9223372036854775807", Problem.bad_length),
    (`09:15 read 0 "a"`, Problem.bad_length),
    ("09:15 read 0 1 # why", Problem.left_over),
    ("09:15 write 0", Problem.unquoted),
    ("09:15 write 0 4", Problem.unquoted),
    (`09:15 write 0 "`, Problem.unclosed),
    (`09:15 write 0 "a\"`, Problem.unclosed),
    (`09:15 write 0 "a\`, Problem.bad_escape),
    (`09:15 write 0 "\t"`, Problem.bad_escape),
    (`09:15 write 0 "\x4"`, Problem.bad_escape),
    (`09:15 write 0 "\x+4"`, Problem.bad_escape),
    (`09:15 write 0 "\X41"`, Problem.bad_escape),
    (`09:15 write 0 ""`, Problem.empty_text),
    (`09:15 write 0 "a" "b"`, Problem.left_over),
    ("# why\r09:15 read 0 1", Problem.lone_cr),
    (" #\r\r # why\r", Problem.lone_cr),
  )

  expect parse("06:00 read 0 1\n\n{text}\nnonsense") fails Fault { line: 3, problem }
}

expect "{Fault { line: 1000, problem: :unclosed }}" == "line 1000: the text has no closing quote"

table LineEnding | bytes: Str {
  lf             | "\n"
  cr_lf          | "\r\n"
  cr             | "\r"
}

table Padding | bytes: Str {
  nothing     | ""
  blanks      | " \t\u{c}"
}

type TimeOfDay = Int where 0 <= it < 1440
type Length = u16 where it > 0
type Remark = u8 where it != '\r' and it != '\n'
type Spelling = List<(u8, Bool)> where it.size > 0  // Each byte, and whether it's given in hex.

type Content =
  | blank
  | comment(List<Remark>)
  | read(TimeOfDay, address: u16, Length)
  | write(TimeOfDay, address: u16, Spelling)

// A line as its author sees it, whose editor may end it in CR alone.
data Typed { before: Padding, content: Content, after: Padding, ending: LineEnding }

fn spell_time(time: TimeOfDay) -> Text { "{(time / 60).zero_pad(2)}:{(time % 60).zero_pad(2)}" }

fn spell_byte(byte: u8, is_hex: Bool) -> List<u8> {
  if is_hex { return concat(["\\x{byte.hex(2)}"]) }
  match byte {
    '\n' => ['\\', 'n']
    '"' | '\\' => ['\\', byte]
    else => [byte]
  }
}

fn Typed.spelled(self) -> List<u8> {
  text = match @content {
    :blank => List<u8>()
    :comment(remarks) => concat(["#", remarks.map(remark => u8(remark))])
    :read(time, address, size) => concat(["{spell_time(time)} read {address} {size}"])
    :write(time, address, spelling) => {
      quoted = spelling.flat_map(((byte, is_hex)) => spell_byte(byte, is_hex))
      concat(["{spell_time(time)} write {address} \"", quoted, "\""])
    }
  }

  concat([@before.bytes, text, @after.bytes, @ending.bytes])
}

fn Typed.meant(self, line: Size) -> Request? {
  (time, address, action) = match @content {
    :blank | :comment(_) => return none
    :read(time, address, size) => (time, address, Action.read(size))
    :write(time, address, spelling) => (time, address, Action.write(spelling.map(pair => pair.0)))
  }

  Request { line, minute: (time + 18 * 60) % 1440, address, action }
}

test "a file gives every request as it was spelled, unless CR alone joins two lines" (
  typed: List<Typed>,
  has_mark: Bool,
) {
  file = concat([if has_mark { "\u{feff}" } else { "" }, typed.flat_map(one => one.spelled())])
  var meant = List<Request>(), line = 1, is_line_used = false
  for one in typed {
    if one.content is not :blank {
      if is_line_used {
        expect parse(file) fails Fault { line, .. }
        return
      }

      is_line_used = true
    }

    if one.meant(line) is some(request) { meant.push(request) }
    if one.ending is not :cr {
      line += 1
      is_line_used = false
    }
  }

  expect parse(file) == meant.sorted_by(request => request.minute)
}

// The poem has 4 bytes, and the cores have room for 8.
fn check_lines(lines: [Str]) { check(parse(lines.join("\n")), "iron", 8) }

test "a read has to lie inside the poem" {
  check_lines(["07:00 read 0 4", "07:00 read 3 1"])
  expect check_lines([each("07:00 read 0 5", "07:00 read 4 1")]) fails Fault {
    line: 1,
    problem: :read_outside(4),
  }
}

test "a write starts inside the poem or at its end, and may fill the cores" {
  check_lines([`07:00 write 4 "w"`, `07:00 write 3 "works"`, `07:00 write 0 "I"`, "07:00 read 0 8"])
  expect check_lines([`07:00 write 5 "w"`]) fails Fault { line: 1, problem: :write_outside(4) }
  expect check_lines([`07:00 write 4 "works"`]) fails Fault { line: 1, problem: :too_long(8) }
}

test "only a write that's earlier in the day makes room for a read" {
  check_lines(["02:00 read 4 2", `23:00 write 4 "ed"`])
  expect check_lines([`02:00 write 4 "ed"`, "23:00 read 4 2"]) fails Fault {
    line: 2,
    problem: :read_outside(4),
  }

  expect check_lines(["23:00 read 4 2", `23:00 write 4 "ed"`]) fails Fault {
    line: 1,
    problem: :read_outside(4),
  }
}
