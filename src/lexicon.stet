// A yard's language: its roots and irregular words, and how something that's said is recognized.
import ./grammar { Frame, Grammar, Parts, Pattern, Root, Shape }

pub type Idea =
  | strike
  | cut
  | carry
  | eat
  | burn
  | bend
  | dry
  | rise
  | sew
  | see
  | sleep
  | sing
  | float
  | know

// A meaning that the language can express, whether or not anyone has needed it yet.
pub data Word { idea: Idea, pattern: Pattern }

pub fn plain(idea: Idea, shape: Shape) -> Word {
  Word { idea, pattern: Pattern { shape, is_causing: false } }
}

pub fn causing(idea: Idea, shape: Shape) -> Word {
  Word { idea, pattern: Pattern { shape, is_causing: true } }
}

pub fn all_words() -> List<Word> {
  Idea.all.flat_map(idea => grammar.patterns.map(pattern => Word { idea, pattern }))
}

pub table Irregular | idea: Idea | shape: Shape | is_causing: Bool {
  forge             | :burn      | :place       | true
  lantern           | :see       | :tool        | true
  cook              | :eat       | :doer        | true
  ship              | :float     | :doer        | false
  shipwright        | :know      | :doer        | false
}

pub fn Irregular.word(self) -> Word {
  Word { idea: @idea, pattern: Pattern { shape: @shape, is_causing: @is_causing } }
}

pub fn Word.irregular(self) -> Irregular? {
  Irregular.all.first_where(irregular => irregular.word() == self)
}

// The roots are in the order of the ideas, and the forms in that of the irregular words.
pub type Language { pub readonly grammar: Grammar, roots: [Root; 14], forms: [Text; 5] }
  claim is_unambiguous(@grammar, @roots, @forms)

// Returns none if some word could be read in two ways.
pub fn Language.of(take grammar: Grammar, roots: [Root; 14], take forms: [Text; 5]) -> Language? {
  if is_unambiguous(grammar, roots, forms) { Language { grammar, roots, forms } } else { none }
}

fn is_unambiguous(grammar: Grammar, roots: [Root; 14], forms: [Text; 5]) -> Bool {
  grammar.is_clear()
    and Idea.all.all(a => Idea.all.all(b => a == b or roots[Int(a)] != roots[Int(b)]))
    and Irregular.all.all(a => Irregular.all.all(b => a == b or forms[Int(a)] != forms[Int(b)]))
    and forms.all(form => grammar.take_apart(form) is none)
}

// The language of yard 1.
pub const original: Language = Language.of(
  Grammar {
    frames: [
      Frame { first_vowel: 'a', second_vowel: 'a' },
      Frame { first_vowel: 'o', second_vowel: 'i' },
      Frame { prefix: "mi", first_vowel: 'a', second_vowel: 'u' },
      Frame { first_vowel: 'u', second_vowel: 'e', suffix: "a" },
    ],
    mark: :doubling,
  },
  [
    Root { first: 'd', middle: 'b', last: 'k' },  // strike
    Root { first: 'k', middle: 'd', last: 'r' },  // cut
    Root { first: 't', middle: 'r', last: 'b' },  // carry
    Root { first: 'n', middle: 'm', last: 'l' },  // eat
    Root { first: 'r', middle: 'g', last: 'z' },  // burn
    Root { first: 'g', middle: 'l', last: 'v' },  // bend
    Root { first: 'h', middle: 's', last: 'k' },  // dry
    Root { first: 'v', middle: 'r', last: 'n' },  // rise
    Root { first: 'z', middle: 'l', last: 'f' },  // sew
    Root { first: 't', middle: 'v', last: 'l' },  // see
    Root { first: 's', middle: 'n', last: 'z' },  // sleep
    Root { first: 'y', middle: 'd', last: 'l' },  // sing
    Root { first: 'p', middle: 'l', last: 'm' },  // float
    Root { first: 'm', middle: 'r', last: 'k' },  // know
  ],
  ["smidja", "tavu", "bruna", "nau", "usta"],
) else panic("yard 1's language is unambiguous")

pub fn Language.root(self, idea: Idea) -> Root { @roots[Int(idea)] }

pub fn Language.irregular_form(self, irregular: Irregular) -> Str { @forms[Int(irregular)] }

pub fn Language.parts(self, word: Word) -> Parts {
  Parts { root: @root(word.idea), pattern: word.pattern }
}

// Returns what the root and pattern make, even if the yard says something else.
pub fn Language.regular_form(self, word: Word) -> List<u8> { @grammar.weave(@parts(word)) }

// Returns what the yard says. It takes no game state, so a form can't change during a game.
pub fn Language.yard_form(self, word: Word) -> List<u8> {
  irregular = word.irregular() else return @regular_form(word)
  copy @irregular_form(irregular).bytes
}

// Returns what the yard says, for printing.
pub fn Language.spell(self, word: Word) -> Text { @yard_form(word).utf8_lossy() }

// Returns what the root and pattern make, for printing.
pub fn Language.spell_regular(self, word: Word) -> Text { @regular_form(word).utf8_lossy() }

pub type Reading =
  | regular(Word)  // built by the rules, though the yard may have an irregular word for it
  | irregular(Irregular)
  | unknown_root(Parts)
  | malformed

pub fn Language.recognize(self, letters: [u8]) -> Reading {
  // Nothing is taken for a word that it isn't.
  claim if result is :regular(word) { @regular_form(word) == letters }
  claim if result is :irregular(irregular) { @irregular_form(irregular).bytes == letters }

  if Irregular.all.first_where(each => @irregular_form(each).bytes == letters) is some(irregular) {
    return :irregular(irregular)
  }

  parts = @grammar.take_apart(letters) else return :malformed
  idea = Idea.all.first_where(idea => @root(idea) == parts.root) else return :unknown_root(parts)
  :regular(Word { idea, pattern: parts.pattern })
}

pub fn Reading.word(self) -> Word? {
  match self {
    :regular(word) => word
    :irregular(irregular) => irregular.word()
    :unknown_root(_) | :malformed => none
  }
}

// Returns the root that a malformed word seems to be aiming at, going by its consonants. Those
// of the yard's prefixes and endings may stand around it. If two roots fit, it returns neither.
pub fn Language.idea_heard_in(self, letters: [u8]) -> Idea? {
  var consonants = letters.filter(letter => letter.is_letter() and not grammar.is_vowel(letter))
  consonants.dedup()
  prefixes = grammar.patterns.map(pattern => @grammar.prefix(pattern)).join("")
  suffixes = grammar.patterns.map(pattern => @grammar.suffix(pattern)).join("")
  fitting = Idea.all.filter(idea => {
    consonants.cut_bytes(@root(idea).letters()) is (before, some(after))
      and before.all(letter => prefixes.bytes.has(letter))
      and after.all(letter => suffixes.bytes.has(letter))
  })

  if fitting is [idea] { idea } else { none }
}

pub proof fn every_coinage_is_recognized(language: Language, word: Word) {
  claim language.recognize(language.regular_form(word)) == :regular(word)

  grammar.every_regular_word_comes_apart(language.grammar, language.parts(word))
}

// A well-built word on any other root is never taken for one of the yard's, and keeps its pattern.
pub proof fn a_strange_root_is_not_guessed_at(language: Language, parts: Parts) {
  require every idea: Idea { language.root(idea) != parts.root }

  claim language.recognize(language.grammar.weave(parts)) == :unknown_root(parts)

  grammar.every_regular_word_comes_apart(language.grammar, parts)
}

pub proof fn the_yard_understands_itself(language: Language, word: Word) {
  claim language.recognize(language.yard_form(word)).word() == word

  every_coinage_is_recognized(language, word)
}

pub proof fn no_word_means_two_things(language: Language, a: Word, b: Word) {
  require a != b

  claim language.yard_form(a) != language.yard_form(b)
  claim language.yard_form(a) != language.regular_form(b)
  claim language.regular_form(a) != language.regular_form(b)

  // Letters that are recognized as one word can't also be recognized as another.
  every_coinage_is_recognized(language, a)
  every_coinage_is_recognized(language, b)
}

pub proof fn an_irregular_word_has_one_form(language: Language, irregular: Irregular) {
  claim language.yard_form(irregular.word()) == language.irregular_form(irregular).bytes
  claim language.grammar.take_apart(language.irregular_form(irregular)) is none
}
