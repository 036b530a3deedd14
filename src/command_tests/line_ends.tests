// LF, CR LF and a lone CR, in programs and in input files.
import server/scenarios { CommandResult, run_command, write_file }
import ../main { refusal, with_tool }

table ProgramLine | text: Str {
  blank           | ""
  comment         | "# a comment"
  task            | ".task 0 # starts at the top"
  echo            | "recv r1"
  send            | "send r1"
  mistake         | "fly r1"
}

table InputLine | text: Str {
  blank         | ""
  comment       | "# a comment"
  early         | "1 7 # a request"
  late          | "2 8"
}

table LineEnd | text: Str {
  lf          | "\n"
  cr_lf       | "\r\n"
  cr          | "\r"
}

// The space stops a CR from pairing up with the LF that ends a blank line after it.
fn with_ends(lines: [(Str, LineEnd)], end: LineEnd?) -> Text {
  lines.map(((text, own)) => " {text}{(end else own).text}").join("")
}

test "a lone CR ends a line, in a program and in an input file" with scenarios {
  expected = """
    Output
      number     accepted  from     task  value
           1        250us  primary     0  7
           2        550us  primary     0  8

    Log
      20 bytes in 9 records, for 9 instructions
      0 preemptions, 3 dispatches, 2 inputs, 0 clock readings, 2 outputs, 2 markers

    Lag
      the standby was at most 5 instructions behind
      from logging to replay: mean 50us, longest 50us
      output held for its ack: mean 100us, longest 100us

    Takeover
      none: no crash was injected

    End
      at 650us, after 9 instructions, with 2 of 2 inputs delivered

    Checks
      memory and registers were identical at 9 log positions
      no output left the primary before the standby had its record
      2 outputs accepted, each once and with no gaps, and 0 repeats dropped

    """

  with_tool(() => {
    write_file("cr.asm", "# echo\r.task go\rgo: recv r1\rsend r1\rjump go\r")
    write_file("cr.in", "# requests\r100 7 # first\r400 8\r")
    expect run_command("run cr.asm --input cr.in --jitter 0s") == CommandResult { stdout: expected }

    write_file("bad_cr.asm", ".task 0\r\rfly r1\r")
    expect refusal("run bad_cr.asm") == "bad_cr.asm:3: 'fly' isn't an instruction"
    write_file("bad_cr.in", "# requests\r2 7\r\r\n1 8\r")
    expect refusal("run cr.asm --input bad_cr.in")
      == "bad_cr.in:4: the time is earlier than the one before"
  })
}

test "an error's line number counts each CR LF once, and each lone CR beside it" with scenarios {
  with_tool(() => {
    write_file("mixed_ends.asm", ".task 0\r\r\n\rfly\r")
    expect refusal("run mixed_ends.asm") == "mixed_ends.asm:4: 'fly' isn't an instruction"
  })
}

test "files give the same report or error, however their lines end" (
  program: List<(ProgramLine, LineEnd)>,
  requests: List<(InputLine, LineEnd)>,
) with scenarios {
  with_tool(() => {
    var results = List<CommandResult>()
    for end in [some(LineEnd.lf), :cr_lf, :cr, none] {
      write_file("any.asm", with_ends(program.map(((line, own)) => (line.text, own)), end))
      write_file("any.in", with_ends(requests.map(((line, own)) => (line.text, own)), end))
      results.push(run_command("run any.asm --input echo.in"))
      results.push(run_command("run echo.asm --input any.in"))
    }

    for index, result in results { expect result == results[index % 2] }
  })
}
