import cli
import io
import system
import ./design

// Finds a model glider's trim angles and safe balance range. DESIGN is a JSON file that describes
// its wing, tail and masses.
data Options { file: cli.File }

Options is cli.Cli { file as "DESIGN" }

fn report_error(exit_code: u8, message: Str) -> u8 {
  io.report(exit_code, "glider-trim: {system.unquoted_line(message)}")
}

fn main() -> u8 {
  options = cli.read<Options>("glider-trim") catch e { return cli.report(e) }
  source = io.read_text(options.file.path()) catch e { return report_error(2, "{e}") }
  glider = design.parse(source) catch e {
    return report_error(2, "{options.file.text()}: {e.message}")
  }

  Console.print(glider.name)
  0
}
