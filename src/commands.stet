// Reads a line that the player typed.
import unicode

pub type Command =
  | say(List<u8>)
  | split(List<u8>)
  | words
  | grid
  | job
  | ship
  | hint
  | help
  | quit
  | nothing
  | too_many_words

// Case and punctuation don't matter, so "Mikadur, please!" says mikadur.
pub fn parse(line: [u8]) -> Command {
  // She only hears letters that were typed, so no other word can be put in the player's mouth.
  tested claim if result is :say(letters) | :split(letters) and letters.all(byte => byte < 128) {
    line.lower_ascii().contains(letters)
  }

  lowered = line.lower_ascii()
  words = lowered.words()
    .map(word => without_punctuation(word.utf8_lossy()))
    .filter(word => word is not "" | "please")

  match words {
    [] if line.contains("?") => :help
    [] => :nothing
    ["words" | "notebook"] => :words
    ["grid"] => :grid
    ["split", word] => :split(copy word.bytes)
    ["split" | "say"] => :help
    ["job" | "look"] => :job
    ["ship"] => :ship
    ["hint"] => :hint
    ["help"] => :help
    ["quit" | "exit"] => :quit
    [word] | ["say", word] => :say(copy word.bytes)
    else => :too_many_words
  }
}

fn without_punctuation(word: Str) -> Text { unicode.trim_where(word, is_punctuation) }

// U+FFFD stands for a byte that isn't text. It counts as a symbol, but it may have been a letter.
fn is_punctuation(c: Char) -> Bool { c != '\u{fffd}' and unicode.is_punctuation_or_symbol(c) }
