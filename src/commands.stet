// Reads a line that the player typed.
import unicode

const keycap: Char = '\u{20e3}'

pub type Command =
  | say(List<u8>)
  | split(List<u8>)
  | words
  | grid
  | job
  | ship
  | hint
  | help
  | quit
  | nothing
  | too_many_words

// Case and punctuation don't matter, so "Mikadur, please!" says mikadur.
pub fn parse(line: [u8]) -> Command {
  // Only letters that were typed are passed on, so no other word is put in the player's mouth.
  claim if result is :say(letters) | :split(letters) and line.is_ascii() {
    line.lower_ascii().contains(letters)
  }

  lowered = line.lower_ascii().utf8_lossy()
  request = without_manners(lowered)
  (verb, rest) = unicode.split_prefix_where(request, c => not is_padding(c))
  word = if verb is "say" | "split" { without_manners(rest) } else { request }
  if word.chars.any(c => c.is_space()) { return :too_many_words }

  match (verb, word) {
    ("say" | "split", "") => :help
    ("say", _) => :say(copy word.bytes)
    ("split", _) => :split(copy word.bytes)
    (_, "") => if line.contains("?") { :help } else { :nothing }
    (_, "words" | "notebook") => :words
    (_, "grid") => :grid
    (_, "job" | "look") => :job
    (_, "ship") => :ship
    (_, "hint") => :hint
    (_, "help") => :help
    (_, "quit" | "exit") => :quit
    else => :say(copy word.bytes)
  }
}

// Drops all the padding, and every "please", from both ends. What lies between is kept as it is.
fn without_manners(text: Str) -> Str {
  claim text.contains(result)

  var kept = unicode.trim_where(text, is_padding)
  while unicode.split_prefix_where(kept, c => not is_padding(c)) is ("please", rest) {
    kept = unicode.trim_where(rest, is_padding)
  }

  while unicode.split_suffix_where(kept, c => not is_padding(c)) is (rest, "please") {
    kept = unicode.trim_where(rest, is_padding)
  }

  kept
}

// Padding is what may stand around a word. That takes in an emoji's invisible parts and its keycap.
fn is_padding(c: Char) -> Bool {
  // This stands for a byte that isn't text. It counts as a symbol, but it may have been a letter.
  if c == '\u{fffd}' { return false }

  c.is_space()
    or unicode.is_punctuation_or_symbol(c)
    or unicode.is_default_ignorable(c)
    or c == keycap
}
