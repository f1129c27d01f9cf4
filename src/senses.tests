import ./lexicon { Irregular, all_words, causing, plain }

test "the words that the brief asks for" {
  expect sense(plain(:cut, :tool)).gloss == "a saw"
  expect sense(plain(:sew, :doer)).gloss == "a sailmaker"
  expect sense(causing(:dry, :place)).gloss == "a drying shed"
}

test "a literal meaning is made of the root's and the pattern's" {
  expect literal_meaning(plain(:cut, :tool)) == "a tool for cutting"
  expect literal_meaning(plain(:carry, :doer)) == "one that carries"
  expect literal_meaning(causing(:eat, :action)) == "to make someone eat"
  expect literal_meaning(causing(:dry, :place)) == "a place for making something dry out"
}

test "each root and each pattern gives a word its own part of the meaning" {
  expect grammar.patterns.map(pattern => literal_meaning(Word { idea: :sing, pattern })) == [
    "to sing",
    "one that sings",
    "a tool for singing",
    "a place for singing",
    "to make someone sing",
    "one that makes someone sing",
    "a tool for making someone sing",
    "a place for making someone sing",
  ]

  for idea in Idea.all { expect verb_for(idea).base.starts_with(idea.name) }
  expect Set.of(all_words().map(literal_meaning)).size == all_words().size
}

test "no two words bring the same thing" {
  words = all_words()
  expect Set.of(words.map(word => "{sense(word).gloss}")).size == words.size
  expect Set.of(words.map(word => "{sense(word).scene}")).size == words.size
}

test "only a word that's in daily use can be irregular" {
  expect sense(each(Irregular.all).word()).standing == :everyday
}
