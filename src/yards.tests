// The rules of the languages, from NOTES.md. There are few enough yards to try every one.
import codec
import sha256
import ./commands
import ./lexicon { Irregular, all_words, causing }

// Returns every regular word, and then every irregular one.
fn words_of(language: Language) -> List<Text> {
  all_words().map(word => language.spell_regular(word))
    + Irregular.all.map(irregular => language.spell(irregular.word()))
}

fn is_vowel(letter: u8) -> Bool { "aeiou".bytes.has(letter) }

test next {
  1   => 2
  998 => 999
  999 => 1
}

test "no two yards have the same language, or a word in common with yard 1 or the yard before" {
  set_time_limit(120s)
  first = words_of(language_of(1))
  expect language_of(1) == lexicon.original

  var languages = Set.of([first]), before = copy first
  for yard in 2..=999 {
    words = words_of(language_of(yard))
    expect not Set.of(first + before).has_any(Set.of(words))
    languages.add(words)
    before = words
  }

  expect languages.size == 999
}

test "every yard's roots, patterns and words keep the rules" {
  set_time_limit(120s)
  for yard in 1..=999 {
    language = language_of(yard)
    expect_roots_apart(language)
    expect_own_patterns(language)
    if yard > 1 { expect_plain_clues(language) }
    expect_true_irregulars(language)
    for word in words_of(language) { expect_sayable(word) }
    for word in all_words() {
      expect language.recognize(language.regular_form(word)) == :regular(word)
    }
  }
}

fn expect_roots_apart(language: Language) {
  roots = Idea.all.map(idea => language.root(idea).letters())
  for at, root in roots {
    expect Set.of(root).size == 3
    for other in roots[..at] {
      expect [0, 1, 2].count(place => root[place] == other[place]) <= 1
    }
  }
}

fn expect_own_patterns(language: Language) {
  frames = language.grammar.frames
  expect Set.of(frames.map(frame => (frame.first_vowel, frame.second_vowel))).size == 4
  expect 1 <= frames.count(frame => frame.prefix != "" or frame.suffix != "") <= 3
  if language.grammar.mark is :in_front(syllable) | :at_end(syllable) {
    expect syllable.bytes.count(is_vowel) == 1
  }
}

fn expect_plain_clues(language: Language) {
  Grammar { frames, mark } = language.grammar
  var affixes = frames.map(frame => frame.prefix + frame.suffix).join("")
  if mark is :in_front(syllable) | :at_end(syllable) { affixes.add(syllable) }
  for letter in affixes.bytes.filter(letter => not is_vowel(letter)) {
    expect affixes.bytes.count(other => other == letter) == 1
    expect not Idea.all.any(idea => language.root(idea).letters().has(letter))
  }

  if mark is :in_front(_) { expect frames[Int(Shape.place)].prefix == "" }
  if mark is :at_end(_) { expect frames[Int(Shape.place)].suffix == "" }
  expect language.root(:eat).middle != language.root(:burn).middle
}

fn expect_true_irregulars(language: Language) {
  for irregular in Irregular.all {
    expect language.grammar.take_apart(language.yard_form(irregular.word())) is none
  }

  // The lantern's form is its regular form, with letters dropped.
  regular = language.regular_form(causing(:see, :tool))
  worn = language.yard_form(causing(:see, :tool))
  var kept = 0
  for letter in regular {
    if worn.get(kept) == letter { kept += 1 }
  }

  expect kept == worn.size and worn.size < regular.size
}

fn expect_sayable(word: Str) {
  expect 1 <= word.size <= 10 and word.bytes.all(letter => 'a' <= letter <= 'z')
  for at in 2..word.size { expect word.bytes[at - 2..at + 1].count(is_vowel) is 1 | 2 }
  expect commands.parse(word) == :say(copy word.bytes)
}

test "in every yard, one wrong vowel makes another word on the root, or is told the root" {
  set_time_limit(120s)
  for yard in 1..=999 {
    language = language_of(yard)
    for word in all_words() {
      regular = language.regular_form(word)
      for at, letter in regular {
        if not is_vowel(letter) { continue }
        for vowel in "aeiou".bytes {
          var letters = copy regular
          letters[at] = vowel
          reading = language.recognize(letters)
          heard = if reading == :malformed {
            language.idea_heard_in(letters)
          } else {
            reading.word()?.idea
          }

          expect heard == word.idea
        }
      }
    }
  }
}

test "yards 2, 3 and 4 show the three ways of marking causing" {
  expect language_of(2).grammar.mark is :in_front(_)
  expect language_of(3).grammar.mark is :at_end(_)
  expect language_of(4).grammar.mark is :doubling
}

test "which shapes have a prefix or an ending varies between yards" {
  frames = [2, 3, 4, 5, 6, 7, 8, 9, 10, 11, 12].map(yard => language_of(yard).grammar.frames)
  shape = Int(each(Shape.all))
  expect frames.any(all => all[shape].prefix != "")
  expect frames.any(all => all[shape].suffix != "")
  expect frames.any(all => all[shape].prefix == "" and all[shape].suffix == "")
}

// This is written apart from the list in src/taboo.stet, so that a slip there shows up here.
const offensive = """
  anal anus arse ass bastard bitch bollock boner boob bugger butt chink clit cock coon crap cum cunt
  dago damn dick dik dike dildo dyke fag fart fuck fuk gook hell homo jap jizz kaffir kike kok kunt
  nazi negro niga nigg niger paki pedo penis piss poop porn prick pube puss rape rapist retard semen
  sex shag shit slag slut spaz spic spik tit turd twat vagina wank whore wog wop
  """

test "no word is offensive, apart from two in yard 1 that have always had \"ass\" in them" {
  set_time_limit(120s)
  var found = List<Text>()
  for yard in 1..=999 {
    language = language_of(yard)
    for word in words_of(language) {
      if offensive.words().any(part => word.contains(part)) { found.push("{yard} {word}") }
    }

    for idea in Idea.all {
      expect language.root(idea).dashed() is not "f-g-t" | "f-k-r" | "k-n-t" | "n-g-r" | "s-h-t"
    }
  }

  expect found == ["1 hassak", "1 mihassuk"]
}

// Classes rely on a yard's number. If this fails, undo what changed the languages: it may have been
// src/yards.stet, src/taboo.stet or a new release of `random`.
test "every yard has the language that it has always had" {
  set_time_limit(120s)
  var hash = sha256.Sha256.new()
  for yard in 1..=999 { hash.add("{words_of(language_of(yard)).join(" ")}\n") }
  expect codec.hex(hash.digest())
    == "93125bffd89ade4781cb4c64d1be12ea83f3517f33041677af0aa23b5c8dc3ad"
}
