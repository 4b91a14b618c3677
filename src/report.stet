// Puts an analysis into words and tables.
import printf
import unicode
import ./analysis { Analysis, Verdict }
import ./design { Design, Surface }
import ./planform { Planform }

pub fn render(glider: Design, found: Analysis) -> Text {
  "{printf.replace_control_chars(glider.name)}\n\n{surfaces(glider, found)}\n{balance_text(found)}"
}

fn surfaces(glider: Design, found: Analysis) -> Text {
  unicode.format_table(
    [
      ["", "Span mm", "Area dm²", "Mean chord mm", "Aspect ratio", "Elements left + right"],
      surface_row("Wing", glider.wing.surface.value, found.wing),
      surface_row("Tail", glider.tail.surface.value, found.tail),
    ],
    [:left, :right, :right, :right, :right, :right],
  )
}

fn surface_row(name: Str, surface: Surface, outline: Planform) -> List<Text> {
  elements = surface.strips * surface.rows
  [
    name,
    fixed(outline.span(), 0),
    fixed(outline.area() / 10_000.0, 2),
    fixed(outline.mean_chord(), 1),
    fixed(outline.span() * outline.span() / outline.area(), 1),
    "{elements} + {elements}",
  ]
}

fn balance_text(found: Analysis) -> Text {
  center = found.balance.center()
  margin = 100.0 * (F64(found.neutral_point.units) / 10.0 - center) / found.wing.mean_chord()
  """
    Neutral point: x = {found.neutral_point} mm
    Balance: {found.balance.grams().text().without_trailing_zeros()} g at x = {fixed(center, 1)} mm, static margin {fixed(margin, 1)}%
    {label(found.verdict)}

    """
}

table label(verdict: Verdict) -> Str {
  :unstable => "UNSTABLE: it doesn't balance ahead of its neutral point. Don't fly it like this."
  :stable   => "STABLE"
}

// Rounding first keeps a tiny negative number from printing as -0.0.
fn fixed(number: F64, places: Int) -> Text { number.round_to(places).to_fixed(places) }
