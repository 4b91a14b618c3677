// Makes reports, and reads their parts, for the tests of several modules.
import ./analysis
import ./design { Design }
import ./report

// Returns the report on the design's own lattice, however coarse. That's far quicker than
// main.report_for, which also solves the fine one.
pub fn unrefined_report(glider: Design) -> Text {
  report.render(glider, analysis.analyze(glider), is_refined: false)
}

// Returns a report as far as the end of the glider as built.
pub fn as_built_in(text: Str) -> Text { text.cut_text("Nose weight: ").0 }

// Returns the rest of it, from the advice on nose weight to the end.
pub fn advice_in(text: Str) -> Text {
  text.cut_text("Nose weight: ").1 else panic("it's always there")
}

// Returns both parts. The second holds the flight with the nose weight in, if there is one.
pub fn flights_in(text: Str) -> [Text; 2] { [as_built_in(text), advice_in(text)] }

pub fn number_after(text: Str, words: Str) -> F64 {
  rest = text.cut_text(words).1 else panic("the report has no {words}")
  rest.cut(' ').0.to_float() else panic("a number follows")
}

// Returns the words of each row of the trim tables.
pub fn trim_rows(text: Str) -> List<List<Text>> {
  var rows = List<List<Text>>()
  for line in text.cut_text("Lift along").0.lines() {
    words = line.words().map(word => Text(word))
    if words.first()?.to_float() is not none { rows.push(words) }
  }

  rows
}

// Returns each stall of a report, with the lines that are under it.
pub fn stalls(text: Str) -> List<Text> {
  text.split_text("\n\n").filter(part => part.starts_with("Stall begins")).map(part => Text(part))
}

pub fn number(text: Str) -> F64 { text.to_float() else panic("{text} should be a number") }

// Returns a report with these lines put under its change of nose weight.
pub fn under_advice(text: Str, lines: Str) -> Text {
  text.replace("\n\nWith that change", "\n{lines}\nWith that change")
}

// Returns the label of the first flight in this part of a report.
pub fn first_label(text: Str) -> Text {
  rest = text.cut_text("balancing at").1 else panic("it has a flight")
  rest.lines()[1].cut(':').0
}
