// clausediff compare OLD NEW
// clausediff apply OLD REPORT
//
// As with diff, compare exits with 0 if the revisions are the same and 1 if they differ. Either
// command exits with 2 for trouble.
import cli
import io
import ./application
import ./comparison
import ./input { usual_block_size, with_input }

// Compares two revisions of a submission, and tells moved passages from rewritten ones.
data Options { command: Command }

type Command =
  // report the changes from one file to the other
  | compare(old_file: cli.File, new_file: cli.File)
  // print the new text, given the old one and a report
  | apply(old_file: cli.File, report: cli.File)

Options is cli.Cli { command as "COMMAND" }

fn compare(old_file: Path, new_file: Path) -> u8 {
  (old_text, new_text) = (io.read(old_file), io.read(new_file))
  report = comparison.compare(old_text, new_text) catch _ {
    return io.report(2, "clausediff: a revision has more than 4,294,967,295 sentences")
  }

  io.write_stdout(report)
  if old_text == new_text { 0 } else { 1 }
}

fn apply(old_file: Path, report: Path) -> u8 {
  (old_text, old_print) =
    with_input(old_file, (take input) => application.load(input, usual_block_size))
  parts = with_input(
    report,
    (take input) => application.read_report(input, old_text, old_print, usual_block_size),
  )
  new_text = application.apply(old_text, parts, usual_block_size)
  _ = application.fold_blocks(
    new_text,
    usual_block_size,
    0,
    (edit _, take block) => io.write_stdout(block),
  )
  0
}

fn run(command: Command) -> u8 {
  match command {
    :compare(old_file, new_file) => compare(old_file.path(), new_file.path())
    :apply(old_file, report) => apply(old_file.path(), report.path())
  }
}

fn main() -> u8 {
  options = cli.read<Options>("clausediff") catch e { return cli.report(e) }
  run(options.command) catch e { io.report(2, "clausediff: {e}") }
}
