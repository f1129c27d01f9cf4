// Reads a line that the player typed.
import unicode

pub type Command =
  | say(List<u8>)
  | split(List<u8>)
  | words
  | grid
  | job
  | ship
  | hint
  | help
  | quit
  | nothing
  | too_many_words

// Case and punctuation don't matter, so "Mikadur, please!" says mikadur.
pub fn parse(line: [u8]) -> Command {
  // Only letters that were typed are passed on, so no other word is put in the player's mouth.
  claim if result is :say(letters) | :split(letters) and line.is_ascii() {
    line.lower_ascii().contains(letters)
  }

  lowered = line.lower_ascii()
  var words = List<Text>()
  for typed in lowered.words() {
    invariant if line.is_ascii() {
      every kept in words { lowered.contains(kept) }
    }

    word = without_punctuation(typed)
    prove lowered.contains(typed)
    if word is not "" | "please" { words.push(word) }
  }

  match words {
    [] if line.contains("?") => :help
    [] => :nothing
    ["words" | "notebook"] => :words
    ["grid"] => :grid
    ["split", word] => :split(copy word.bytes)
    ["split" | "say"] => :help
    ["job" | "look"] => :job
    ["ship"] => :ship
    ["hint"] => :hint
    ["help"] => :help
    ["quit" | "exit"] => :quit
    [word] | ["say", word] => :say(copy word.bytes)
    else => :too_many_words
  }
}

fn without_punctuation(word: [u8]) -> Text {
  claim if word.is_ascii() { word.contains(result) }

  text = word.utf8_lossy()
  unicode.trim_where(text, is_punctuation)
}

// U+FFFD stands for a byte that isn't text. It counts as a symbol, but it may have been a letter.
fn is_punctuation(c: Char) -> Bool { c != '\u{fffd}' and unicode.is_punctuation_or_symbol(c) }
