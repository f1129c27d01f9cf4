// How words are built: three consonants, woven into a pattern. This module knows no meanings.

pub fn is_vowel(letter: u8) -> Bool { letter is 'a' | 'e' | 'i' | 'o' | 'u' }

pub type Consonant = u8 where 'a' <= it <= 'z' and not is_vowel(it)

pub data Root { first: Consonant, middle: Consonant, last: Consonant }

pub fn Root.letters(self) -> [u8; 3] { [@first, @middle, @last] }

// Returns the root as a grammar book prints it, such as "k-d-r".
pub fn Root.dashed(self) -> Text { "{Char(@first)}-{Char(@middle)}-{Char(@last)}" }

pub type Shape = action | doer | tool | place

// Causing combines with every shape.
pub data Pattern { shape: Shape, is_causing: Bool }

pub const patterns: List<Pattern> =
  [false, true].flat_map(is_causing => { Shape.all.map(shape => Pattern { shape, is_causing }) })

pub fn Pattern.name(self) -> Text {
  if @is_causing { "causing {@shape.name}" } else { @shape.name }
}

pub data Parts { root: Root, pattern: Pattern }

// A word has at most ten letters, and its root and vowels take five.
pub type Affix = Text where it.size <= 5

// What a shape weaves around a root.
pub data Frame { prefix: Affix = "", first_vowel: u8, second_vowel: u8, suffix: Affix = "" }

// How causing is marked: by doubling the middle consonant, or by a syllable outside the whole word.
pub type Mark = doubling | in_front(Affix) | at_end(Affix)

// One yard's patterns. The frames are in the order of the shapes.
pub data Grammar { frames: [Frame; 4], mark: Mark }

// Returns all that stands before the root's first consonant.
pub fn Grammar.prefix(self, pattern: Pattern) -> Text {
  prefix = @frames[Int(pattern.shape)].prefix
  if pattern.is_causing and @mark is :in_front(syllable) { syllable + prefix } else { prefix }
}

// Returns all that stands after the root's last consonant.
pub fn Grammar.suffix(self, pattern: Pattern) -> Text {
  suffix = @frames[Int(pattern.shape)].suffix
  if pattern.is_causing and @mark is :at_end(syllable) { suffix + syllable } else { suffix }
}

// Returns the pattern with a digit in place of each consonant, such as "mi1a2u3".
pub fn Grammar.template(self, pattern: Pattern) -> List<u8> { @fill(pattern, '1', '2', '3') }

pub fn Grammar.weave(self, parts: Parts) -> List<u8> {
  @fill(parts.pattern, parts.root.first, parts.root.middle, parts.root.last)
}

fn Grammar.fill(self, pattern: Pattern, first: u8, middle: u8, last: u8) -> List<u8> {
  frame = @frames[Int(pattern.shape)]
  var letters = @prefix(pattern).into_bytes()
  letters.extend([first, frame.first_vowel, middle])
  if pattern.is_causing and @mark is :doubling { letters.push(middle) }
  letters.extend([frame.second_vowel, last])
  letters.extend(@suffix(pattern))
  letters
}

// Whether the vowels, and where they stand, are enough to tell every pattern from the others.
pub fn Grammar.is_clear(self) -> Bool {
  patterns.all(a => {
    patterns.all(b => a == b or outline(@template(a)) != outline(@template(b)))
  })
}

fn outline(letters: [u8]) -> List<u8> {
  letters.map(letter => if is_vowel(letter) { letter } else { '.' })
}

// Returns the root and pattern that make these letters, or none if no root and pattern do.
pub fn Grammar.take_apart(self, letters: [u8]) -> Parts? {
  claim if result is some(parts) { @weave(parts) == letters }
  claim match result {
    some(parts) => @fit(letters, parts.pattern) == parts
    none => every pattern: Pattern { @fit(letters, pattern) is none }
  }

  for pattern in patterns {
    if @fit(letters, pattern) is some(parts) { return parts }
  }

  none
}

fn Grammar.fit(self, letters: [u8], pattern: Pattern) -> Parts? {
  start = @prefix(pattern).size
  end = letters.size - @suffix(pattern).size

  // Between those lie three consonants and two vowels, or six letters if the middle one is doubled.
  if end - start is not 5 | 6 { return none }

  root = Root {
    first: try Consonant.of(letters[start]),
    middle: try Consonant.of(letters[start + 2]),
    last: try Consonant.of(letters[end - 1]),
  }

  parts = Parts { root, pattern }
  if @weave(parts) == letters { parts } else { none }
}

// This covers any three consonants, and not only the roots that the yard has.
pub proof fn every_regular_word_comes_apart(grammar: Grammar, parts: Parts) {
  require grammar.is_clear()

  claim grammar.take_apart(grammar.weave(parts)) == parts

  if grammar.take_apart(grammar.weave(parts)) is some(found) {
    // Both patterns have the word's outline, and a clear grammar has only one that does.
    the_root_leaves_the_outline_alone(grammar, parts)
    the_root_leaves_the_outline_alone(grammar, found)
    prove patterns.has(found.pattern) and patterns.has(parts.pattern)

    // The outlines agree, and no two patterns share one.
    prove found.pattern == parts.pattern
  }
}

proof fn the_root_leaves_the_outline_alone(grammar: Grammar, parts: Parts) {
  claim outline(grammar.weave(parts)) == outline(grammar.template(parts.pattern))
}
