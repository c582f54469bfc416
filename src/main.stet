// The command, which reads one seafarer's records as JSON and prints the rebuilt account.
import cli
import io
import json
import system
import wages { Records, rebuild, render }

// Rebuilds a seafarer's wage account from a JSON file of records, or from standard input.
data Options {
  file: cli.FileOrDash?,
  as_json: Bool,  // print the account as JSON
}

Options is cli.Cli { file as "FILE", as_json as "--json" }

fn respond(input: [u8], as_json: Bool) -> Text {
  // A misspelled name is refused, since skipping it could drop a whole list of entries.
  account = rebuild(json.decode_strict<Records>(input))
  if as_json { json.pretty(json.encode(account)) + "\n" } else { render(account) }
}

fn report_error(exit_code: u8, message: Str) -> u8 {
  io.report(exit_code, "wages: {system.unquoted_line(message)}")
}

fn main() -> u8 {
  options = cli.read<Options>("wages") catch e { return cli.report(e) }
  input = io.reader_or_stdin(options.file?.path()).read_all() catch e {
    return report_error(2, "{e}")
  }

  output = respond(input, options.as_json) catch e { return report_error(1, "{e}") }
  io.with_stdout(add => add(output)) catch e {
    return report_error(3, "the output is incomplete: {e}")
  }

  0
}
