// setpunct: a filter that sets the punctuation of typed newspaper copy for print.

import cli
import io
import ./faults
import ./style { Sheet }
import ./typeset

// Sets the quotes, dashes and nonbreaking spaces of typed copy, and prints the result.
data Options {
  file: cli.FileOrDash?,  // the copy, in UTF-8; standard input if there's none
  style: cli.File?,  // the paper's style sheet
  column: style.Column?,  // the column's width in characters, in place of the sheet's
  wrapped: Bool,  // a paragraph may have several lines, and ends at a blank line or an indent
}

Options is cli.Cli {
  file as "FILE", style as "-s --style SHEET", column as "-c --column"
}

// Why a run printed no copy, or only some of it.
type Failure { message: LogLine }

const exit_faults: u8 = 1
const exit_failed: u8 = 2

// All of the copy is checked before any is set, so that bad input prints nothing.
fn read_copy(file: cli.FileOrDash?) -> List<Char> {
  path = if file is some(named) { named.path() } else { none }
  bytes = io.reader_or_stdin(path).read_all() catch e { fail Failure { message: "{e}" } }
  text = bytes.utf8() else {
    fault = bytes.find_invalid_utf8() else panic("bytes that aren't UTF-8 have a fault")
    line = bytes[..fault].count(byte => byte == '\n') + 1
    fail Failure { message: "line {line} of the copy isn't UTF-8" }
  }

  text.char_list()
}

fn read_sheet(file: cli.File?) -> Sheet {
  named = file else return style.built_in()
  text = io.read_text(named.path()) catch e { fail Failure { message: "{e}" } }
  style.parse(text) catch invalid {
    fail Failure { message: "{named}:{invalid.line_number}: {invalid.mistake.message}" }
  }
}

fn run(options: Options) -> u8 {
  // What's printed is the copy that was read, set as the options ask.
  claim before typeset.set_copy(typed, sheet, is_wrapped) {
    is_wrapped == options.wrapped
      and (any read_copy(_) returned contents { typed == contents })
      and any read_sheet(_) returned given {
        identical(sheet, Sheet { ..given, column: options.column else given.column })
      }
  }

  claim if succeeds {
    any typeset.set_copy(_, _, _) returned outcome {
      io.printed() == Text.from_chars(outcome.printed).bytes
        and result == if outcome.faults.is_empty() { 0 } else { 1 }
        and io.print_error.calls.size == outcome.faults.size
    }
  }

  var sheet = read_sheet(options.style)
  if options.column is some(column) { sheet.column = column }

  typed = read_copy(options.file)
  outcome = typeset.set_copy(typed, sheet, options.wrapped)
  io.write_stdout(Text.from_chars(outcome.printed)) catch e {
    fail Failure { message: "the output is incomplete: {e}" }
  }

  source = options.file?.file()?.text() else "stdin"
  for line in faults.describe(typed, outcome.faults) { io.print_error("{source}:{line}") }
  if outcome.faults.is_empty() { 0 } else { exit_faults }
}

fn main() -> u8 {
  options = cli.read<Options>("setpunct") catch e { return cli.report(e) }
  run(options) catch failure { io.report(exit_failed, "setpunct: {failure.message}") }
}
