// The command: reads four JSON files, passes them to the library and prints its report.
import cli
import io
import json { Json }
import system
import ./criteria { Criteria }
import ./model { Model }
import ./ranking { Peer }
import ./release_check
import ./report_text
import ./tables { Tables }
import ./verdict { Verdict }

// Judges a protein model against release criteria. Exits with 0 for release, 3 for release with
// explanations and 4 for revise.
data Options {
  model: cli.File,
  tables: cli.File,    // atomic radii, and ideal lengths and angles
  peers: cli.File,     // the scores of earlier models
  criteria: cli.File,  // the institute's release criteria
}

Options is cli.Cli { model as "MODEL" }

const exit_output_lost: u8 = 1
const exit_bad_input: u8 = 2

table exit_code(verdict: Verdict) -> u8 {
  :release                   => 0
  :release_with_explanations => 3
  :revise                    => 4
}

data BadInput { message: Text }

// An unknown field is refused, since a misspelled one would silently change the verdict.
fn read_json<T: Json + Owned>(file: cli.File) -> T {
  contents = io.read(file.path()) catch e { fail BadInput { message: "{e}" } }
  json.decode_strict<T>(contents) catch e { fail BadInput { message: "{file}: {e}" } }
}

fn run(options: Options) -> u8 {
  model = read_json<Model>(options.model)
  tables = read_json<Tables>(options.tables)
  peers = read_json<List<Peer>>(options.peers)
  criteria = read_json<Criteria>(options.criteria)
  report = release_check.check(model, tables, peers, criteria) catch e {
    fail BadInput { message: "{e}" }
  }

  io.write_stdout(report_text.render(report, model, criteria)) catch e {
    return report_error(exit_output_lost, "the report is incomplete: {e}")
  }

  exit_code(report.verdict)
}

fn report_error(code: u8, message: Str) -> u8 {
  io.report(code, "release-check: {system.unquoted_line(message)}")
}

fn main() -> u8 {
  options = cli.read<Options>("release-check") catch e { return cli.report(e) }
  run(options) catch e { report_error(exit_bad_input, e.message) }
}
