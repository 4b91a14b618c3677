import cli
import io
import system
import ./analysis
import ./balance
import ./design
import ./refinement
import ./report

// Finds a model glider's trim angles and safe balance range. DESIGN is a JSON file that describes
// its wing, tail and masses.
data Options { file: cli.File }

Options is cli.Cli { file as "DESIGN" }

fn report_on(source: Str) -> Text {
  claim if succeeds
      and design.parse(source) returns glider
      and analysis.analyze(refinement.fine_enough(glider).glider) returns found
      and balance.tips_back(glider.masses, found.neutral_point) {
    result.contains("UNSTABLE")
  }

  // No lattice that a design can ask for hides it.
  claim every pivot: balance.Mark {
    if succeeds
        and design.parse(source) returns glider
        and refinement.is_behind_fine_neutral_point(glider, pivot)
        and balance.tips_back(glider.masses, pivot) {
      result.contains("UNSTABLE")
    }
  }

  // No report is for fewer than 8 strips on a half span.
  claim if succeeds
      and design.parse(source) returns glider
      and analysis.analyze(refinement.fine_enough(glider).glider) returns found {
    every surface in found.frame.flow.surfaces { surface.lattice.strips.size >= 8 }
  }

  chosen = refinement.fine_enough(design.parse(source))
  report.render(chosen.glider, analysis.analyze(chosen.glider), chosen.is_refined)
}

fn report_error(exit_code: u8, message: Str) -> u8 {
  io.report(exit_code, "glider-trim: {system.unquoted_line(message)}")
}

fn main() -> u8 {
  options = cli.read<Options>("glider-trim") catch e { return cli.report(e) }
  source = io.read_text(options.file.path()) catch e { return report_error(2, "{e}") }
  text = report_on(source) catch e { return report_error(2, "{options.file.text()}: {e.message}") }
  io.write_stdout(text) catch e { return report_error(3, "the report is incomplete: {e}") }

  0
}
