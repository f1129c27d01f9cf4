// Reads a line that the player typed.

pub type Command =
  | say(List<u8>)
  | split(List<u8>)
  | words
  | grid
  | job
  | ship
  | hint
  | help
  | quit
  | nothing
  | too_many_words

// Case and punctuation don't matter, so "Mikadur, please!" says mikadur.
pub fn parse(line: [u8]) -> Command {
  lowered = line.lower_ascii()
  words = lowered.words()
    .map(word => word.trim_chars(punctuation).utf8_lossy())
    .filter(word => word is not "" | "please")

  match words {
    [] if line.contains("?") => :help
    [] => :nothing
    ["words" | "notebook"] => :words
    ["grid"] => :grid
    ["split", word] => :split(copy word.bytes)
    ["split" | "say"] => :help
    ["job" | "look"] => :job
    ["ship"] => :ship
    ["hint"] => :hint
    ["help"] => :help
    ["quit" | "exit"] => :quit
    [word] | ["say", word] => :say(copy word.bytes)
    else => :too_many_words
  }
}

const punctuation = ascii_set(".,!?;:'\"")
