// The reads and writes that the poem's owner asks for, and the file that lists them.
import ./weather { Minute, dawn_hour, day_minutes }

const byte_order_mark = "\u{feff}"

pub type Action = read(size: Size) | write(text: List<u8>)

// `line` is where the file has it, counted from 1.
pub data Request { line: Size, minute: Minute, address: Size, action: Action }

// How many bytes it reads or writes.
pub fn Request.size(self) -> Size {
  match @action {
    :read(size) => size
    :write(text) => text.size
  }
}

// The poem as the first `count` requests leave it.
pub spec fn revised(poem: [u8], requests: [Request], count: Int) -> [u8] {
  decreases count

  if count <= 0 or count > requests.size { return poem }
  applied(revised(poem, requests, count - 1), requests[count - 1])
}

pub spec fn applied(poem: [u8], request: Request) -> [u8] {
  :write(text) = request.action else return poem
  if request.address > poem.size { return poem }
  poem[..request.address] + text + poem[min(request.address + text.size, poem.size)..]
}

// Whether a request is allowed on a poem of this size, in cores that can hold `capacity` bytes.
pub spec fn fits(request: Request, poem_size: Int, capacity: Int) -> Bool {
  match request.action {
    :read(size) => request.address + size <= poem_size
    :write(text) => request.address <= poem_size and request.address + text.size <= capacity
  }
}

pub spec fn all_fit(requests: [Request], poem: [u8], capacity: Int) -> Bool {
  every i in 0..requests.size { fits(requests[i], revised(poem, requests, i).size, capacity) }
}

// Whether they go in order of time, with ties in the file's order.
pub spec fn in_order(requests: [Request]) -> Bool {
  every i in 0..requests.size, j in 0..requests.size {
    if i < j { goes_before(requests[i], requests[j]) }
  }
}

pub spec fn goes_before(a: Request, b: Request) -> Bool {
  a.minute < b.minute or (a.minute == b.minute and a.line < b.line)
}

pub type Problem =
  | bad_time
  | bad_word
  | bad_address
  | bad_length
  | unquoted
  | unclosed
  | bad_escape
  | empty_text
  | left_over
  | lone_cr
  | read_outside(poem_size: Size)
  | write_outside(poem_size: Size)
  | too_long(capacity: Size)

pub data Fault { line: Size, problem: Problem }

Fault is Shown {
  fn text(self) -> LogLine { "line {@line}: {problem_text(@problem)}" }
}

fn problem_text(problem: Problem) -> LogLine {
  match problem {
    :bad_time => "expected a time from 00:00 to 23:59, and then a space"
    :bad_word => "expected read or write after the time"
    :bad_address => "expected the address of a byte, counted from 0"
    :bad_length => "expected the number of bytes to read, from 1 to the poem's size"
    :unquoted => "expected the text to write, in double quotes"
    :unclosed => "the text has no closing quote"
    :bad_escape =>
      "a backslash has to be followed by n, a quote, a backslash, or x and two hex digits"
    :empty_text => "a write needs at least one byte"
    :left_over => "nothing may follow the request"
    :lone_cr => "lines have to end in LF or CR LF, but this comment goes on after a CR"
    :read_outside(size) => "the read goes past the poem's end, which by then is at {size}"
    :write_outside(size) => "the write starts past the poem's end, which by then is at {size}"
    :too_long(capacity) => "the write goes past the memory's end, which is at {capacity}"
  }
}

// Fails at the first request that doesn't fit the poem as the earlier ones leave it.
pub fn check(requests: [Request], poem: [u8], capacity: Size) fails Fault {
  claim succeeds == all_fit(requests, poem, capacity)

  var size: Size = poem.size
  for index, request in requests {
    invariant size == revised(poem, requests, index).size

    size = size_after(request, size, capacity) catch problem {
      fail Fault { line: request.line, problem }
    }
  }
}

fn size_after(request: Request, poem_size: Size, capacity: Size) -> Size fails Problem {
  end = request.address + request.size()
  if request.action is :read(_) {
    if end > poem_size { fail Problem.read_outside(poem_size) }
  } else {
    if request.address > poem_size { fail Problem.write_outside(poem_size) }
    if end > capacity { fail Problem.too_long(capacity) }
  }

  max(poem_size, end)
}

// A byte order mark at the very start belongs to no line.
spec fn lines_of(file: [u8]) -> [[u8]] {
  (if file.starts_with([0xef, 0xbb, 0xbf]) { file[3..] } else { file }).parts('\n')
}

// Whether a line has nothing that could be meant as a request. All but its whitespace is in a
// comment, even to an editor that starts a new line at each CR.
spec fn asks_nothing(line: [u8]) -> Bool {
  every at in 0..line.size { line[at].is_space() or is_in_comment(line, at) }
}

spec fn is_in_comment(line: [u8], at: Int) -> Bool {
  any hash in 0..line.size {
    hash <= at < line.size
      and line[hash] == '#'
      and every i in 0..hash { line[i].is_space() }
      and every i in hash..at { line[i] != '\r' }
  }
}

spec fn has_line(requests: [Request], line: Int) -> Bool {
  any request in requests { request.line == line }
}

// Returns the file's requests in the order that they're to be made.
pub fn parse(file: [u8]) -> List<Request> fails Fault {
  claim if succeeds { in_order(result) }

  // No line that could be meant as a request is passed over, and no other line is refused.
  spec lines = lines_of(file)
  claim if succeeds {
    every i in 0..lines.size { has_line(result, i + 1) == not asks_nothing(lines[i]) }
  }

  claim if fails Fault { line, .. } {
    1 <= line <= lines.size and not asks_nothing(lines[line - 1])
  }

  unmarked = file.strip_prefix(byte_order_mark) else file
  var requests = List<Request>()
  for index, untrimmed in unmarked.split('\n').list() {
    invariant every i in 0..index { has_line(requests, i + 1) == not asks_nothing(lines[i]) }
    invariant every request in requests { request.line <= index }
    invariant every i in 0..requests.size, j in 0..requests.size {
      if i < j { requests[i].line < requests[j].line }
    }

    line = index + 1
    text = untrimmed.trim()
    if text.is_empty() { continue }
    if text.starts_with("#") {
      if text.has('\r') { fail Fault { line, problem: :lone_cr } }
      continue
    }

    requests.push(parse_request(line, text) catch problem { fail Fault { line, problem } })
  }

  requests.sort_by_int(request => request.minute)
  requests
}

fn parse_request(line: Size, text: [u8]) -> Request fails Problem {
  (time, after_time) = first_field(text)
  (word, after_word) = first_field(after_time)
  (digits, rest) = first_field(after_word)
  minute = parse_time(time) else fail Problem.bad_time
  if word != "read" and word != "write" { fail Problem.bad_word }
  address = parse_size(digits) else fail Problem.bad_address
  action = if word == "read" { Action.read(parse_length(rest)) } else { :write(parse_text(rest)) }
  Request { line, minute, address, action }
}

// Returns the first field, and what follows the spaces after it.
fn first_field(text: [u8]) -> ([u8], [u8]) {
  end = text.find_or_end(' ')
  (text[..end], text[text.skip(end, " ")..])
}

fn parse_time(field: [u8]) -> Minute? {
  if field.size != 5 or field[2] != ':' { return none }
  hour = try field[..2].parse_digits(10)
  minute = try field[3..].parse_digits(10)
  if hour >= 24 or minute >= 60 { return none }
  (60 * (hour - dawn_hour) + minute).floor_mod(day_minutes)
}

fn parse_size(field: [u8]) -> Size? { Size.of(try field.parse_digits(10)) }

fn parse_length(rest: [u8]) -> Size fails Problem {
  (field, after) = first_field(rest)
  size = parse_size(field) else fail Problem.bad_length
  if size == 0 { fail Problem.bad_length }
  if not after.is_empty() { fail Problem.left_over }
  size
}

fn parse_text(quoted: [u8]) -> List<u8> fails Problem {
  var rest = quoted.strip_prefix("\"") else fail Problem.unquoted
  var text = List<u8>()
  while not rest.starts_with("\"") {
    (byte, spelled) = first_byte(rest)
    text.push(byte)
    rest = rest[spelled..]
  }

  if text.is_empty() { fail Problem.empty_text }
  if rest.size > 1 { fail Problem.left_over }
  text
}

// Returns the byte that some quoted text starts with, and how many bytes it took to spell it.
fn first_byte(text: [u8]) -> (u8, Size) fails Problem {
  match text {
    [] => fail Problem.unclosed
    ['\\', 'n', ..] => ('\n', 2)
    ['\\', '"' | '\\', ..] => (text[1], 2)
    ['\\', 'x', high, low, ..] => (u8(16 * hex_digit(high) + hex_digit(low)), 4)
    ['\\', ..] => fail Problem.bad_escape
    [byte, ..] => (byte, 1)
  }
}

fn hex_digit(digit: u8) -> Int fails Problem { digit.to_digit(16) else fail Problem.bad_escape }
