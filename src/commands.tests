import ./lexicon

test "a word can be said in several ways" {
  line = each("mikadur", "  MIKADUR\t", "say mikadur", "\"Mikadur, please!\"", "mikadur?")
  expect parse(line) == :say(copy "mikadur".bytes)
}

test "any punctuation around a word is ignored" {
  (opening, closing) = each(("(", ")"), ("[", "]"), ("`", "`"), ("-", "-"), ("“", "”"), ("¿", "…"))
  expect parse("{opening}tavu{closing}") == :say(copy "tavu".bytes)
  expect parse("split {opening}tavu{closing}") == :split(copy "tavu".bytes)
}

test "any kind of space sets a word apart" {
  space = each("\u{a0}", "\u{202f}", "\u{3000}")  // no-break, narrow and ideographic
  line = each("tavu{space}", "«{space}tavu{space}»", "say{space}tavu")
  expect parse(line) == :say(copy "tavu".bytes)
}

test "an emoji around a word is ignored, with its invisible parts" {
  line = each("tavu ❤\u{fe0f}", "tavu⛵\u{fe0f}", "tavu 👷\u{200d}♀\u{fe0f}")
  expect parse(line) == :say(copy "tavu".bytes)
}

test "punctuation is enough to set a word apart from please, say and split" {
  line = each("tavu,please", "Tavu...please", "Tavu—please!", "please,tavu", "say:tavu")
  expect parse(line) == :say(copy "tavu".bytes)
  expect parse("split(tavu)") == :split(copy "tavu".bytes)
}

test "a word can be copied from the grid with its star" {
  expect parse("tavu*") == :say(copy "tavu".bytes)
}

test "nothing else is dropped from a word, so it can't turn into another" {
  word = each("ta-vu", "tavu2", "tavué", "t.avu")
  expect parse(word) == :say(copy word.bytes)

  // A byte that isn't text might have been a letter.
  expect parse(concat(["tavu", [0xe9]])) is :say(letters) and letters != "tavu".bytes
}

test "other lines" {
  expect parse(each("", "  ", "...")) == :nothing
  expect parse(each("help", "?")) == :help
  expect parse(each("quit", "Exit")) == :quit
  expect parse("split Kadar") == :split(copy "kadar".bytes)
  expect parse(each("split", "say")) == :help
  expect parse(each("words", "notebook")) == :words
  expect parse(each("job", "look")) == :job
  expect parse("bring me a saw") == :too_many_words
}

test "no command hides a word of the language" {
  word = each(lexicon.all_words())
  letters = each(lexicon.original.regular_form(word), lexicon.original.yard_form(word))
  expect parse(letters) == :say(letters)
}

test "every word can be said or split, in capitals and with good manners" {
  word = each(lexicon.all_words())
  for letters in [lexicon.original.regular_form(word), lexicon.original.yard_form(word)] {
    shouted = letters.upper_ascii().utf8_lossy()
    expect parse("Please say '{shouted}', please!") == :say(letters)
    expect parse("Split {shouted}.") == :split(letters)
  }
}

// The claim on parse only covers lines of ASCII.
test "whatever the bytes, only letters that were typed are passed on" (line: List<u8>) {
  if parse(line) is :say(letters) | :split(letters) {
    expect line.lower_ascii().utf8_lossy().bytes.contains(letters)
  }
}
