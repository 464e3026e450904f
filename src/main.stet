// The command that drives the library in src/deal.
import cli
import io
import json
import system
import ./deal/deal
import ./deal/request { Request }
import ./report

// Works out a journal deal's credits, fees and reading rights. FILE describes the deal in JSON.
// Without it, the deal is read from standard input.
data Options {
  file: cli.File?,
  as_json: Bool,  // print the whole statement as JSON
}

Options is cli.Cli { file as "FILE", as_json as "--json" }

const bad_deal: u8 = 1
const unreadable_input: u8 = 2
const lost_output: u8 = 3

fn main() -> u8 {
  options = cli.read<Options>("journal-deal") catch e { return cli.report(e) }
  input = io.reader_or_stdin(options.file?.path()).read_all() catch e {
    return complain(unreadable_input, "{e}")
  }

  // Strict, because a misspelled "minimum_spend" would otherwise mean that there's no minimum.
  request = json.decode_strict<Request>(input) catch e { return complain(bad_deal, "{e}") }
  statement = deal.adjust(request) catch e { return complain(bad_deal, "{e}") }
  output = if options.as_json {
    json.pretty(json.encode(statement)) + "\n"
  } else {
    report.write(statement)
  }

  io.write_stdout(output) catch e {
    return complain(lost_output, "the output is incomplete: {e}")
  }

  0
}

fn complain(exit_code: u8, message: Str) -> u8 {
  io.report(exit_code, "journal-deal: {system.unquoted_line(message)}")
}
