// Prints a day as it goes. One blank line follows the opening and each plot, and one comes before
// the closing text. The words are report.stet's.
import ./day { Outcome }
import ./loom { Weave }
import ./plane { Temperature }
import ./queue { Event }
import ./report
import ./weather { Minute, Weather }

// It's unique so that nothing can be printed with it after the closing text.
pub unique type Printer { is_brief: Bool, is_after_blank_line: Bool }

pub fn Printer.new(is_brief: Bool) -> Printer { Printer { is_brief, is_after_blank_line: false } }

pub fn Printer.print_opening(edit self, poem_size: Size, weave: Weave, weather: Weather) {
  @print(report.opening(poem_size, weave, weather))
  if not @is_brief { @print(report.legend) }
  @end_paragraph()
}

pub fn Printer.print_event(edit self, minute: Minute, temperature: Temperature, event: Event) {
  @print(report.event_line(minute, temperature, event))
  if not @is_brief and event is :swept(sweep) {
    @print(report.plot(sweep))
    @end_paragraph()
  }
}

pub fn Printer.print_closing(take self, outcome: Outcome, request_count: Size?) {
  claim before report.closing(reported, _) { reported == outcome }
  claim any report.closing returned text { last Console.print(line) returned _ and line == text }

  @end_paragraph()
  @print(report.closing(outcome, request_count))
}

fn Printer.print(edit self, text: Str) {
  Console.print(text)
  @is_after_blank_line = false
}

fn Printer.end_paragraph(edit self) {
  if not @is_after_blank_line { Console.print("") }
  @is_after_blank_line = true
}
