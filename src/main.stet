// clausediff compare [--clauses] OLD NEW
// clausediff apply OLD REPORT
//
// As with diff, compare exits with 0 if the revisions are the same and 1 if they differ. Either
// command exits with 2 for trouble.
import cli
import io
import ./application
import ./comparison
import ./format
import ./input { file_holds, usual_block_size, with_input }
import ./intake
import ./output { Output }

// Compares two revisions of a submission, and tells moved passages from rewritten ones.
data Options { command: Command }

type Command =
  // report the changes from one file to the other
  | compare(old_file: cli.File, new_file: cli.File, CompareOptions)
  // print the new text, given the old one and a report
  | apply(old_file: cli.File, report: cli.File)

data CompareOptions {
  clauses: Bool,  // tell renumbering from real changes, and find stale references
}

Options is cli.Cli { command as "COMMAND" }
CompareOptions is cli.Cli { clauses as "--clauses" }

// The program changes no file, and each command prints through an Output.
claim never uses files except [files.read]
claim never uses io.write_stdout except [Output.print]

// `old_text` is the old file, as it was loaded.
data Run { old_text: ProofOnly<List<u8>>, output: Output, exit_code: u8 }

fn compare(old_file: Path, new_file: Path, by_clause: Bool) -> Run {
  // What's printed is a report that, applied to the old text, gives the new file exactly.
  claim every new_text: List<u8> {
    if succeeds and file_holds(new_file, new_text) {
      format.applied(result.old_text, result.output.bytes) == new_text
    }
  }

  // Nothing else is printed, and nothing at all until the report has passed its check.
  claim before comparison.print(_) { comparison.compare returned _ }
  claim Output.new.calls.size <= 1
  claim never uses Stdout except [comparison.print]

  (old_text, old_print, olds) =
    with_input(old_file, (take file) => intake.read_old(file, usual_block_size))
  counted = olds.count(old_text, old_print)
  news = with_input(new_file, (take file) => intake.read_new(file, counted, usual_block_size))
  report = comparison.compare(counted.pair_with(news), by_clause)
  output = comparison.print(report)
  Run { old_text: proof_only(old_text), output, exit_code: u8(report.has_changes()) }
}

fn apply(old_file: Path, report: Path) -> Run {
  // What's printed is the text that the report gives, which has the size and checksum it names.
  claim every written: List<u8> {
    if succeeds and file_holds(report, written) {
      format.applied(result.old_text, written) == result.output.bytes
    }
  }

  // Nothing is printed if the report is refused.
  claim before application.print(_, _) { application.apply returned _ }
  claim Output.new.calls.size <= 1
  claim never uses Stdout except [application.print]

  (old_text, old_print) =
    with_input(old_file, (take input) => application.load(input, usual_block_size))
  parts = with_input(
    report,
    (take input) => application.read_report(input, old_text, old_print, usual_block_size),
  )
  new_text = application.apply(old_text, parts, usual_block_size)
  output = application.print(new_text, usual_block_size)
  Run { old_text: proof_only(old_text), output, exit_code: 0 }
}

fn run(command: Command) -> u8 {
  claim never uses Stdout except [compare, apply]

  match command {
    :compare(old_file, new_file, options) =>
      compare(old_file.path(), new_file.path(), options.clauses).exit_code
    :apply(old_file, report) => apply(old_file.path(), report.path()).exit_code
  }
}

fn main() -> u8 {
  options = cli.read<Options>("clausediff") catch e { return cli.report(e) }
  run(options.command) catch e { io.report(2, "clausediff: {e}") }
}
