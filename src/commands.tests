import ./lexicon

test "a word can be said in several ways" {
  line = each("mikadur", "  MIKADUR\t", "say mikadur", "\"Mikadur, please!\"", "mikadur?")
  expect parse(line) == :say(copy "mikadur".bytes)
}

test "other lines" {
  expect parse(each("", "  ", "...")) == :nothing
  expect parse(each("help", "?")) == :help
  expect parse(each("quit", "Exit")) == :quit
  expect parse("split Kadar") == :split(copy "kadar".bytes)
  expect parse("split") == :help
  expect parse("bring me a saw") == :too_many_words
}

test "no command hides a word of the language" {
  word = each(lexicon.all_words())
  letters = each(word.regular_form(), word.yard_form())
  expect parse(letters) == :say(letters)
}
