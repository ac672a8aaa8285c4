// spiral-plan [FILE]
//
// Exits with 1 for a mistake in the file, with 2 for a wrong option or a file that can't be read,
// and with 3 if the plan couldn't be written.
import cli
import io
import system
import ./machine
import ./report

// Reads a vending machine's contents as JSON, and prints what the driver should pull and add.
data Options {
  file: cli.FileOrDash?,  // the machine's contents, or else standard input
}

Options is cli.Cli { file as "FILE" }

fn complain(exit_code: u8, message: Str) -> u8 {
  io.report(exit_code, "spiral-plan: {system.unquoted_line(message)}")
}

fn main() -> u8 {
  options = cli.read<Options>("spiral-plan") catch e { return cli.report(e) }
  source = io.reader_or_stdin(options.file?.path()).read_all() catch e { return complain(2, "{e}") }

  contents = machine.read(source) catch e { return complain(1, "{e}") }
  io.with_stdout(print => print(report.driver_sheet(contents))) catch e {
    return complain(3, "the plan is incomplete: {e}")
  }

  0
}
