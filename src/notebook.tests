import ./phrasebook { coinage, root_of, yard_word }
import ./screen { unwrapped }

fn printed(show: fn(edit Page)) -> List<Text> {
  var page = Page.new()
  show(edit page)
  page.finish().lines().filter(line => not line.is_empty()).map(line => "{line}")
}

fn game_after(said: [Str]) -> Game {
  var game = Game.new(lexicon.original)
  for word in said { _ = game.say(word) }
  game
}

test "the list has what was overheard and what was said, in the yard's form" {
  expect printed((edit page) => show_words(edit page, game_after(["mitavvul"]))) == [
    "  d-b-k: striking",
    "    dabak       to strike",
    "    midabuk     a mallet",
    "  k-d-r: cutting",
    "    kadar       to cut",
    "  t-v-l: seeing",
    "    tavu        a lantern (irregular)",
  ]
}

test "the grid shows the gaps" {
  expect printed((edit page) => show_grid(edit page, game_after(["mitavvul"]))) == [
    "                    action      doer        tool        place",
    "  d-b-k  strike     dabak       .           midabuk     .",
    "  k-d-r  cut        kadar       .           .           .",
    "  causing",
    "  t-v-l  see        .           .           tavu*       .",
    "  Each dot is a word that you could coin. A star marks an irregular word.",
  ]
}

test "a word is split into its root and its pattern" {
  expect printed((edit page) => show_split(edit page, lexicon.original, "husseka")) == [
    "    husseka",
    "    h.ss.k.     root h-s-k: drying out",
    "    .u..e.a     pattern 1u22e3a: causing place",
    "  Together: a place for making something dry out.",
  ]
}

test "every regular word is shown with the root and pattern that made it" {
  word = each(lexicon.all_words())
  lines = printed(
    (edit page) => show_split(edit page, lexicon.original, lexicon.original.regular_form(word))
  )
  expect lines[1].contains("root {lexicon.original.root(word.idea).dashed()}:")
  expect lines[2].ends_with(": {word.pattern.name()}")
}

test "every regular word's letters are shared out between its root and its pattern" {
  for word in lexicon.all_words() {
    lines = printed((edit page) => show_split(edit page, lexicon.original, coinage(word)))
    [whole, root, pattern] = lines[..3].map(line => line.trim().cut(' ').0) else panic("three rows")
    expect whole == coinage(word) and root.size == whole.size and pattern.size == whole.size
    for at, letter in whole.bytes { expect [root[at], pattern[at]].sorted() == ['.', letter] }

    var consonants = root.bytes.filter(letter => letter != '.')
    consonants.dedup()
    expect consonants == root_of(word.idea).bytes

    remark = if yard_word(word) == whole { "" } else { " But the yard says {yard_word(word)}." }
    expect unwrapped(lines[3..].join(" ")) == "Together: {literal_meaning(word)}.{remark}"
  }
}

test "an irregular word isn't split, and keeps its form and its meaning" {
  word = each(lexicon.Irregular.all).word()
  lines = printed((edit page) => show_split(edit page, lexicon.original, yard_word(word)))
  expect unwrapped(lines.join(" "))
    == "The word {yard_word(word)} is irregular, so it doesn't come apart. "
      + "It means {sense(word).gloss}: {literal_meaning(word)}."
}

test "other words say why they can't be split" {
  expect printed((edit page) => show_split(edit page, lexicon.original, "nau"))[0]
    .contains("nau is irregular")
  expect printed((edit page) => show_split(edit page, lexicon.original, "batas"))[1]
    .contains("not one of the yard's")
  expect printed((edit page) => show_split(edit page, lexicon.original, "saw"))[0]
    .contains("doesn't come apart")
}
