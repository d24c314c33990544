// The look of the text that several screens share.
import extra/tui { Run, Style }
import ./course { Course }
import ./crew { Sailor }

// These keep the terminal's own colors, which suit a light background as well as a dark one.
pub const faint = Style { dim: true }
pub const strong = Style { bold: true }
pub const highlighted = Style { bold: true, reverse: true }

pub fn run(text: Str, style: Style = Style {}) -> Run { Run { text, style } }

// The top row of a screen.
pub fn header_row(corner: Str, title: Str, race_number: Int, course: Course) -> List<Run> {
  [
    run(" {corner} ", highlighted),
    run("  {title}", strong),
    run("   Race {race_number}: {course.name}", faint),
  ]
}

// Text that names a sailor, in their boat's color.
pub fn name_tag(text: Str, sailor: Sailor) -> Run {
  run(text, Style { color: :rgb(0, 0, 0), background: sailor.color })
}
