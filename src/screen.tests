// Helpers that read a reply as the player does, from the text alone.

// Returns the reply on one line, so that a test doesn't depend on where it wraps.
pub fn unwrapped(reply: Str) -> Text { reply.words().list().join(" ") }

pub fn fits_the_screen(reply: Str) -> Bool { reply.lines().all(row => row.size <= 78) }

pub fn paragraphs(reply: Str) -> List<Text> {
  reply.split_text("\n\n").map(block => unwrapped(block)).filter(block => not block.is_empty())
}

// Returns the rows of the reply's two-column lists, each as one line, such as "kadar to cut".
pub fn entries(reply: Str) -> List<Text> {
  var rows = List<Text>(), is_in_entry = false
  for line in reply.lines() {
    indent = line.size - line.trim_start().size
    if indent == 4 {
      rows.push(unwrapped(line))
    } else if is_in_entry and indent > 4 {
      rows[rows.size - 1].add(" {unwrapped(line)}")
    }

    is_in_entry = indent == 4 or (is_in_entry and indent > 4)
  }

  rows
}
