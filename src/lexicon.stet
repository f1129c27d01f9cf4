// The yard's roots and irregular words, and how something that's said is recognized.
import ./grammar { Consonant, Parts, Pattern, Root, Shape }

pub table Idea | first: Consonant | middle: Consonant | last: Consonant {
  strike       | 'd'              | 'b'               | 'k'
  cut          | 'k'              | 'd'               | 'r'
  carry        | 't'              | 'r'               | 'b'
  eat          | 'n'              | 'm'               | 'l'
  burn         | 'r'              | 'g'               | 'z'
  bend         | 'g'              | 'l'               | 'v'
  dry          | 'h'              | 's'               | 'k'
  rise         | 'v'              | 'r'               | 'n'
  sew          | 'z'              | 'l'               | 'f'
  see          | 't'              | 'v'               | 'l'
  sleep        | 's'              | 'n'               | 'z'
  sing         | 'y'              | 'd'               | 'l'
  float        | 'p'              | 'l'               | 'm'
  know         | 'm'              | 'r'               | 'k'
}

pub fn Idea.root(self) -> Root { Root { first: @first, middle: @middle, last: @last } }

// A meaning that the language can express, whether or not anyone has needed it yet.
pub data Word { idea: Idea, pattern: Pattern }

pub fn plain(idea: Idea, shape: Shape) -> Word {
  Word { idea, pattern: Pattern { shape, is_causing: false } }
}

pub fn causing(idea: Idea, shape: Shape) -> Word {
  Word { idea, pattern: Pattern { shape, is_causing: true } }
}

pub fn all_words() -> List<Word> {
  Idea.all.flat_map(idea => grammar.patterns.map(pattern => Word { idea, pattern }))
}

pub table Irregular | form: Str | idea: Idea | shape: Shape | is_causing: Bool {
  forge             | "smidja"  | :burn      | :place       | true
  lantern           | "tavu"    | :see       | :tool        | true
  cook              | "bruna"   | :eat       | :doer        | true
  ship              | "nau"     | :float     | :doer        | false
  shipwright        | "usta"    | :know      | :doer        | false
}

pub fn Irregular.word(self) -> Word {
  Word { idea: @idea, pattern: Pattern { shape: @shape, is_causing: @is_causing } }
}

pub fn Word.irregular(self) -> Irregular? {
  Irregular.all.first_where(irregular => irregular.word() == self)
}

pub fn Word.parts(self) -> Parts { Parts { root: @idea.root(), pattern: @pattern } }

// Returns what the root and pattern make, even if the yard says something else.
pub fn Word.regular_form(self) -> List<u8> { grammar.weave(@parts()) }

// Returns what the yard says. It takes no game state, so a form can't change during a game.
pub fn Word.yard_form(self) -> List<u8> {
  if @irregular() is some(irregular) { copy irregular.form.bytes } else { @regular_form() }
}

pub Word is Shown {
  fn text(self) -> Text { @yard_form().utf8_lossy() }
}

pub type Reading =
  | regular(Word)  // built by the rules, though the yard may have an irregular word for it
  | irregular(Irregular)
  | unknown_root(Parts)
  | malformed

pub fn recognize(letters: [u8]) -> Reading {
  // Nothing is taken for a word that it isn't.
  claim if result is :regular(word) { word.regular_form() == letters }
  claim if result is :irregular(irregular) { irregular.form.bytes == letters }

  if Irregular.all.first_where(irregular => irregular.form.bytes == letters) is some(irregular) {
    return :irregular(irregular)
  }

  parts = grammar.take_apart(letters) else return :malformed
  idea = Idea.all.first_where(idea => idea.root() == parts.root) else return :unknown_root(parts)
  :regular(Word { idea, pattern: parts.pattern })
}

pub fn Reading.word(self) -> Word? {
  match self {
    :regular(word) => word
    :irregular(irregular) => irregular.word()
    :unknown_root(_) | :malformed => none
  }
}

// Returns the root that a malformed word seems to be aiming at, going by its consonants.
pub fn idea_heard_in(letters: [u8]) -> Idea? {
  var consonants = letters.filter(letter => letter.is_letter() and not grammar.is_vowel(letter))
  consonants.dedup()
  ([first, middle, last] | ['m', first, middle, last]) = consonants else return none
  Idea.all.first_where(idea => (idea.first, idea.middle, idea.last) == (first, middle, last))
}

pub proof fn every_coinage_is_recognized(word: Word) {
  claim recognize(word.regular_form()) == :regular(word)
}

// A well-built word on any other root is never taken for one of the yard's, and keeps its pattern.
pub proof fn a_strange_root_is_not_guessed_at(parts: Parts) {
  require every idea: Idea { idea.root() != parts.root }

  claim recognize(grammar.weave(parts)) == :unknown_root(parts)
}

pub proof fn the_yard_understands_itself(word: Word) {
  claim recognize(word.yard_form()).word() == word
}

pub proof fn no_word_means_two_things(a: Word, b: Word) {
  require a != b

  claim a.yard_form() != b.yard_form()
  claim a.yard_form() != b.regular_form()
  claim a.regular_form() != b.regular_form()

  // Letters that are recognized as one word can't also be recognized as another.
  every_coinage_is_recognized(b)
}

pub proof fn an_irregular_word_has_one_form(irregular: Irregular) {
  claim irregular.word().yard_form() == irregular.form.bytes
  claim grammar.take_apart(irregular.form) is none
}
