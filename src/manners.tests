// Nothing that NOTES.md lets a player put around a word may change what happens. The characters
// come from Unicode's own lists, so don't take them from the code that reads a line.
import unicode
import ./commands
import ./jobs { Job }
import ./lexicon { Word }
import ./phrasebook { answers_to, coinage, yard_word }
import ./session { Session }

table Kind    | property: Str {
  space       | "White_Space"
  punctuation | "Punctuation"
  symbol      | "Symbol"
  invisible   | "Default_Ignorable_Code_Point"
  emoji_part  | "Emoji_Component"
}

// Digits are parts of some emoji, and U+FFFD stands for an unknown letter. Neither is ignored.
fn Kind.chars(self) -> List<Char> {
  ranges = unicode.property_ranges(@property) else panic("Unicode has this property")
  var chars = List<Char>()
  for range in ranges.chunks(2) {
    for code in range[0]..=range[1] {
      if Char.of(u32(code)) is some(c) and c is not '0'..='9' | '\u{fffd}' { chars.push(c) }
    }
  }

  chars
}

fn says_tavu(line: Str) -> Bool { commands.parse(line) == :say(copy "tavu".bytes) }

test "a character around a word is ignored just when it's of one of these kinds" {
  ignored = Set.of(Kind.all.flat_map(kind => kind.chars()))
  var misread = List<Text>()
  for code in 0..=0x10ffff {
    c = Char.of(u32(code)) else continue
    if ["{c}tavu", "tavu{c}"].any(line => says_tavu(line) != ignored.has(c)) {
      misread.push("U+{code.hex(4)}")
    }
  }

  expect misread == []
}

data Mark { kind: Kind, choice: u16 }

fn Mark.char(self) -> Char {
  chars = @kind.chars()
  chars[@choice % chars.size]
}

// What lies between two words, or between a word and an end of the line.
type Gap = List<Filler> where it.size <= 4
type Filler = mark(Mark) | please(Mark, Mark)

fn typed(gap: Gap) -> Text {
  gap
    .map(filler => match filler {
      :mark(mark) => "{mark.char()}"
      :please(before, after) => "{before.char()}Please{after.char()}"
    })
    .join("")
}

type Request = coin(Word) | repeat(Word) | solve | split(Word) | words | hint | quit

test "a line with anything of those kinds around its words does just what the bare line does" (
  request: Request,
  is_introduced: Bool,
  opening: Gap,
  separator: Mark,
  middle: Gap,
  closing: Gap,
) {
  say = if is_introduced { ["say"] } else { List<Text>() }
  words: List<Text> = match request {
    :coin(word) => say + [coinage(word)]
    :repeat(word) => say + [yard_word(word)]
    :solve => say + [answers_to(Job.keel)[0].0]
    :split(word) => ["split", coinage(word)]
    :words => ["words"]
    :hint => ["hint"]
    :quit => ["quit"]
  }

  line = typed(opening) + words.join("{separator.char()}{typed(middle)}") + typed(closing)
  var session = Session.new(), bare = Session.new()
  expect session.respond(line) == bare.respond(words.join(" "))
  expect session.respond("words") == bare.respond("words") and session.is_over == bare.is_over
}
