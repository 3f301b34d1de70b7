// glyphs [--why] [--pass NAME]... RULES [TEXT...]
//
// Exits with 1 for a mistake in the rule file, with 2 for a wrong option or input that can't be
// read, and with 3 if output was lost.
import cli
import io
import printf
import scan
import system
import ./font { Font }
import ./parser
import ./report
import ./tokens { Mistake }

// Nothing is shaped once the parser has found a mistake, and no other font is used.
claim before report.trace(font, _, _) {
  last parser.parse returned parsed and identical(parsed, font)
}

// Runs the passes of the rule file RULES over each TEXT, or over each line of standard input, and
// prints the glyphs after each pass.
data Options {
  rules: cli.File,
  texts: List<Text>,
  why: Bool,           // also say why each rule that begins with a glyph didn't apply to it
  passes: List<Text>,  // print only this pass, though all of them run
}

Options is cli.Cli { rules as "RULES", texts as "TEXT", passes as "--pass NAME" }

// The ways that a run can fail. Each one holds what the user has to be told.
type Failure = bad_rules(Text) | bad_option(Text) | read_failed(Text) | write_failed(io.Error)

const byte_order_mark = "\u{feff}"

fn load_font(file: cli.File) -> Font {
  contents = io.read(file.path()) catch e { fail Failure.read_failed("{e}") }
  source = contents.strip_prefix(byte_order_mark) else contents
  parser.parse(source) catch mistake {
    // No mistake comes after a bad byte, so replacing those doesn't move it.
    fail Failure.bad_rules(describe(mistake, file.text(), source.utf8_lossy()))
  }
}

// Gives the place in the form that editors can jump to, and then the line itself. That stops at a
// CR, since a file whose lines end with CR is all one line.
fn describe(mistake: Mistake, file_name: Str, source: Str) -> Text {
  position = scan.position(source, mistake.offset)
  line = source.split('\n').get(position.line - 1) else panic("a mistake is inside the file")
  [
    "{file_name}:{position.line}:{position.column}: {mistake.message}",
    "  {line.trim().cut('\r').0.replace("\t", " ")}",
  ]
    .map(part => printf.replace_control_chars(part))
    .join("\n")
}

fn read_samples() -> List<Text> {
  input = io.read_stdin() catch e { fail Failure.read_failed("{e}") }
  text = input.utf8() else fail Failure.read_failed("standard input isn't UTF-8")
  text.trim_prefix(byte_order_mark)
    .lines()
    .filter(line => not line.is_empty())
    .map(line => "{line}")
}

// The runtime escapes an operand's bytes that aren't UTF-8, and a trace would then show characters
// that nobody typed.
fn decode_operand(operand: Text) -> Text {
  system.encode_file_name(operand)?.into_text() else fail Failure.bad_option("a TEXT isn't UTF-8")
}

fn run(options: Options) {
  font = load_font(options.rules)
  for name in options.passes {
    if not font.passes.any(pass => pass.name == name) {
      fail Failure.bad_option("{options.rules.text()} has no pass named {name}")
    }
  }

  view = report.View { explains_misses: options.why, only_passes: options.passes }
  samples = if options.texts.is_empty() {
    read_samples()
  } else {
    options.texts.map(decode_operand)
  }

  io.with_stdout(add => {
    for index, sample in samples {
      if index > 0 { add("\n") }
      add(report.trace(font, sample, view))
    }
  }) catch e {
    fail Failure.write_failed(e)
  }
}

fn print_help(lines: [LogLine]) -> u8 {
  io.with_stdout(add => for line in lines { add("{line}\n") }) catch e {
    return report_lost_output(e)
  }

  0
}

fn report_lost_output(error: io.Error) -> u8 {
  report_error(3, "the output is incomplete: {error.text()}")
}

// Prints the message on standard error, with any control characters escaped, and returns the code.
fn report_error(exit_code: u8, message: Str) -> u8 {
  io.report(exit_code, "glyphs: {system.unquoted_line(message)}")
}

fn main() -> u8 {
  claim if parser.parse failed _ { result == 1 and report.trace never called }
  claim if io.with_stdout failed _ { result == 3 }

  // If cli printed the help and that failed, the exit code would be 101.
  options = cli.read<Options>("glyphs", prints_help: false) catch e {
    return if e.reason == :help { print_help(e.help) } else { cli.report(e) }
  }

  run(options) catch failure {
    return match failure {
      :bad_rules(message) => {
        io.print_error(message)
        1
      }
      :bad_option(message) | :read_failed(message) => report_error(2, message)
      :write_failed(error) => report_lost_output(error)
    }
  }

  0
}
