// The command that drives the library: it reads a request as JSON, and prints its plan.
import cli
import io
import json
import parts_return { Request, make_plan }
import system
import ./report { report }

// Plans transfers between branches and returns to suppliers, from a request in JSON.
data Options {
  file: cli.File?,  // the request, or standard input if it's left out
  json: Bool,       // print the plan as JSON, and not as tables
}

Options is cli.Cli { file as "FILE" }

// An unknown field is refused, since a misspelled "minimum" would otherwise be read as 0.
fn plan_text(input: [u8], as_json: Bool) -> Text {
  plan = make_plan(json.decode_strict<Request>(input))
  if as_json { "{json.pretty(json.encode(plan))}\n" } else { report(plan) }
}

fn report_error(exit_code: u8, message: Str) -> u8 {
  io.report(exit_code, "parts-return: {system.unquoted_line(message)}")
}

fn main() -> u8 {
  options = cli.read<Options>("parts-return") catch e { return cli.report(e) }
  input = io.reader_or_stdin(options.file?.path()).read_all() catch e {
    return report_error(2, "{e}")
  }

  output = plan_text(input, options.json) catch e { return report_error(1, "{e}") }
  io.with_stdout(print => print(output)) catch e {
    return report_error(3, "the output is incomplete: {e}")
  }

  0
}
