// clausediff compare OLD NEW
//
// As with diff, the exit code is 0 if the revisions are the same, 1 if they differ and 2 for
// trouble.
import cli
import io
import ./comparison

// Compares two revisions of a submission, and tells moved passages from rewritten ones.
data Options { command: Command }

type Command =
  // report the changes from one file to the other
  | compare(old_file: cli.File, new_file: cli.File)

Options is cli.Cli { command as "COMMAND" }

fn compare(old_file: Path, new_file: Path) -> u8 {
  (old_text, new_text) = (io.read(old_file), io.read(new_file))
  report = comparison.compare(old_text, new_text) catch _ {
    return io.report(2, "clausediff: a revision has more than 4,294,967,295 sentences")
  }

  io.write_stdout(report)
  if old_text == new_text { 0 } else { 1 }
}

fn run(command: Command) -> u8 {
  match command {
    :compare(old_file, new_file) => compare(old_file.path(), new_file.path())
  }
}

fn main() -> u8 {
  options = cli.read<Options>("clausediff") catch e { return cli.report(e) }
  run(options.command) catch e { io.report(2, "clausediff: {e}") }
}
