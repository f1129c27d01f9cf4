// How words are built: three consonants, woven into a pattern. This module knows no meanings.

pub fn is_vowel(letter: u8) -> Bool { letter is 'a' | 'e' | 'i' | 'o' | 'u' }

pub type Consonant = u8 where 'a' <= it <= 'z' and not is_vowel(it)

pub data Root { first: Consonant, middle: Consonant, last: Consonant }

// Returns the root as a grammar book prints it, such as "k-d-r".
pub fn Root.dashed(self) -> Text { "{Char(@first)}-{Char(@middle)}-{Char(@last)}" }

pub table Shape | prefix: Str | first_vowel: u8 | second_vowel: u8 | suffix: Str {
  action        | ""          | 'a'             | 'a'              | ""
  doer          | ""          | 'o'             | 'i'              | ""
  tool          | "mi"        | 'a'             | 'u'              | ""
  place         | ""          | 'u'             | 'e'              | "a"
}

// Causing doubles the middle consonant, so it combines with every shape.
pub data Pattern { shape: Shape, is_causing: Bool }

pub const patterns: List<Pattern> =
  [false, true].flat_map(is_causing => { Shape.all.map(shape => Pattern { shape, is_causing }) })

pub fn Pattern.name(self) -> Text {
  if @is_causing { "causing {@shape.name}" } else { @shape.name }
}

// Returns the pattern with a digit in place of each consonant, such as "mi1a2u3".
pub fn Pattern.template(self) -> Text { @fill('1', '2', '3').utf8_lossy() }

fn Pattern.fill(self, first: u8, middle: u8, last: u8) -> List<u8> {
  var letters = copy @shape.prefix.bytes
  letters.extend([first, @shape.first_vowel, middle])
  if @is_causing { letters.push(middle) }
  letters.extend([@shape.second_vowel, last])
  letters.extend(@shape.suffix)
  letters
}

pub data Parts { root: Root, pattern: Pattern }

pub fn weave(parts: Parts) -> List<u8> {
  parts.pattern.fill(parts.root.first, parts.root.middle, parts.root.last)
}

// Returns the root and pattern that make these letters, or none if no root and pattern do.
pub fn take_apart(letters: [u8]) -> Parts? {
  claim if result is some(parts) { weave(parts) == letters }

  fit(letters, :action) else fit(letters, :doer) else fit(letters, :tool) else fit(letters, :place)
}

fn fit(letters: [u8], shape: Shape) -> Parts? {
  start = shape.prefix.size
  end = letters.size - shape.suffix.size
  if end - start is not 5 | 6 { return none }

  root = Root {
    first: try Consonant.of(letters[start]),
    middle: try Consonant.of(letters[start + 2]),
    last: try Consonant.of(letters[end - 1]),
  }

  parts = Parts { root, pattern: Pattern { shape, is_causing: end - start == 6 } }
  if weave(parts) == letters { parts } else { none }
}

// This covers any three consonants, and not only the roots that the yard has.
pub proof fn every_regular_word_comes_apart(parts: Parts) {
  claim take_apart(weave(parts)) == parts
}
