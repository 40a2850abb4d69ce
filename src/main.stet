// The command: reads its files, passes them to the library and prints its report.
import cli
import io
import json { Json }
import system
import ./criteria { Criteria }
import ./explanation { Explanation }
import ./model { Model, Resolution }
import ./pdb { Reading }
import ./ranking { Peer }
import ./release_check
import ./report_text
import ./tables { Tables }
import ./templates { Template, TemplateError }
import ./verdict { Verdict }

// Judges a protein model against release criteria. Exits with 0 for release, 3 for release with
// explanations and 4 for revise.
data Options {
  model: cli.File,
  tables: cli.File,         // atomic radii, and ideal lengths and angles
  peers: cli.File,          // the scores of earlier models
  criteria: cli.File,       // the institute's release criteria
  residues: cli.File?,      // residue templates, which mean that MODEL is a PDB file
  resolution: Resolution?,  // in ångströms, in place of the PDB file's own
  explanations: cli.File?,  // the depositor's answers to the trouble spots
} where resolution is none or residues is not none, "--resolution needs --residues"

Options is cli.Cli { model as "MODEL" }

const exit_output_lost: u8 = 1
const exit_bad_input: u8 = 2

table exit_code(verdict: Verdict) -> u8 {
  :release                   => 0
  :release_with_explanations => 3
  :revise                    => 4
}

data BadInput { message: Text }

fn read_bytes(file: cli.File) -> List<u8> {
  io.read(file.path()) catch e { fail BadInput { message: "{e}" } }
}

// An unknown field is refused, since a misspelled one would silently change the verdict.
fn read_json<T: Json + Owned>(file: cli.File) -> T {
  contents = read_bytes(file)
  json.decode_strict<T>(contents) catch e { fail BadInput { message: "{file}: {e}" } }
}

fn read_model(options: Options) -> Reading {
  residues = options.residues
    else return Reading { model: read_json<Model>(options.model), gaps: [] }
  contents = read_bytes(options.model)
  templates = read_json<List<Template>>(residues)
  name = model_name(options.model.setting().path_text())
  pdb.read_model(contents, name, templates, options.resolution) catch e {
    culprit = if e is TemplateError(_) { residues } else { options.model }
    fail BadInput { message: "{culprit}: {e}" }
  }
}

// The file's name, without folders or its last extension.
fn model_name(path: Str) -> Text {
  name = path.cut_last('/').1 else path
  stem = name.cut_last('.').0
  if stem.is_empty() { name } else { stem }
}

fn read_explanations(options: Options) -> List<Explanation> {
  read_json<List<Explanation>>(options.explanations else return [])
}

fn run(options: Options) -> u8 {
  Reading { model, gaps } = read_model(options)
  tables = read_json<Tables>(options.tables)
  peers = read_json<List<Peer>>(options.peers)
  criteria = read_json<Criteria>(options.criteria)
  explanations = read_explanations(options)
  report = release_check.check(model, tables, peers, criteria, explanations) catch e {
    fail BadInput { message: "{e}" }
  }

  io.write_stdout(report_text.render(report, model, criteria, gaps)) catch e {
    return report_error(exit_output_lost, "the report is incomplete: {e}")
  }

  exit_code(report.verdict)
}

fn report_error(code: u8, message: Str) -> u8 {
  io.report(code, "release-check: {system.unquoted_line(message)}")
}

fn main() -> u8 {
  options = cli.read<Options>("release-check") catch e { return cli.report(e) }
  run(options) catch e { report_error(exit_bad_input, e.message) }
}
