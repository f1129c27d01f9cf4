// Lays out the game's text. All of it is indented, so that it stands apart from what's typed.
import unicode/wrapping

const width = 78
const margin = "  "
const label_width = 14

pub type Page { lines: List<Text> = [] }

pub fn Page.new() -> Page { Page {} }

// Starts a new block, with one blank line before it.
pub fn Page.gap(edit self) { @lines.push("") }

// Adds a line without wrapping it.
pub fn Page.line(edit self, text: Str) { @lines.push("{margin}{text}".trim_end()) }

pub fn Page.paragraph(edit self, text: Str) {
  @gap()
  for row in wrap(text, width - margin.size) { @line(row) }
}

pub fn Page.heading(edit self, title: Str) {
  @gap()
  @line("--- {title} ".pad_end(width - margin.size, '-'))
}

// Adds a row of a two-column list.
pub fn Page.entry(edit self, label: Str, text: Str) {
  for index, row in wrap(text, width - margin.size - label_width) {
    start = if index == 0 { "  {label} " } else { "" }
    @line("{start.pad_end(label_width)}{row}")
  }
}

// The last line is blank, to leave room above the player's answer.
pub fn Page.finish(self) -> Text { @lines.map(line => "{line}\n").join("") + "\n" }

pub fn capitalized(text: Str) -> Text {
  initial = text.first_bytes(1)
  initial.upper_ascii() + text[initial.size..]
}

fn wrap(text: Str, columns: Int) -> List<Text> {
  wrapping.at_spaces(text, F64(columns), word => F64(word.size))
}

test "an entry's text wraps under itself" {
  var page = Page.new()
  page.entry("kadar", "cut ".repeat(16))
  expect page.finish() == "    kadar       {"cut ".repeat(15).trim_end()}\n                cut\n\n"
}
