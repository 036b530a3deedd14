// What the clients send. Each line has a time in microseconds, and then a word.
import ./lines
import ./times { Time, longest_time }

pub data Input { at: Time, value: Int }

pub data BadLine { line: Int, problem: Problem }

pub table Problem   | message: Str {
  not_two_numbers   | "expected a time in microseconds and a signed 64-bit value"
  time_out_of_range | "the time must be from 0 to 100 years"
  out_of_order      | "the time is earlier than the one before"
}

pub fn parse(text: Str) -> List<Input> fails BadLine {
  // No input is later than the last, so a limit on that one covers them all.
  claim if succeeds and result.last() is some(last) {
    every input in result { input.at <= last.at }
  }

  var parsed = List<Input>()
  for index, line in lines.split(text) {
    content = line.cut('#').0
    if content.is_blank() { continue }
    input = parse_line(content) catch problem { fail BadLine { line: index + 1, problem } }
    if parsed.last() is some(before) and input.at < before.at {
      fail BadLine { line: index + 1, problem: :out_of_order }
    }

    parsed.push(input)
  }

  parsed
}

fn parse_line(line: Str) -> Input fails Problem {
  [some(micros), some(value)] = line.words().map(word => word.to_int()) else fail :not_two_numbers
  if not 0 <= micros <= longest_time.micros() { fail :time_out_of_range }
  Input { at: micros * 1us, value }
}
