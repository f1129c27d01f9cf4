import ./lexicon

const original = lexicon.original.grammar
const cut = Root { first: 'k', middle: 'd', last: 'r' }

test "one root in all eight patterns" {
  expect patterns.map(pattern => original.weave(Parts { root: cut, pattern }).utf8_lossy())
    == ["kadar", "kodir", "mikadur", "kudera", "kaddar", "koddir", "mikaddur", "kuddera"]
}

test "roots and patterns are shown as in a grammar book" {
  pattern = Pattern { shape: :tool, is_causing: true }
  expect cut.dashed() == "k-d-r"
  expect original.template(pattern) == "mi1a22u3".bytes
  expect pattern.name() == "causing tool"
}

test "a root's own m isn't mistaken for the tool prefix" {
  root = Root { first: 'm', middle: 'm', last: 'm' }
  expect original.take_apart("mimammum")
    == Parts { root, pattern: Pattern { shape: :tool, is_causing: true } }
  expect original.take_apart("mumema")
    == Parts { root, pattern: Pattern { shape: :place, is_causing: false } }
}

test "near misses don't come apart" {
  text =
    each("", "kdr", "kadur", "mikadar", "kuder", "kadtar", "kadddar", "aadar", "k-d-r", "KADAR")
  expect original.take_apart(text) is none
}

fn marked_by(mark: Mark) -> Grammar { Grammar { ..original, mark } }

test "a causing syllable goes outside the whole word, which still comes apart" {
  (rules, expected) = each(
    (marked_by(:in_front("so")), "sokadar sokodir somikadur sokudera"),
    (marked_by(:at_end("un")), "kadarun kodirun mikadurun kuderaun"),
  )
  expect rules.is_clear()
  for index, word in expected.words().list() {
    parts = Parts { root: cut, pattern: patterns[4 + index] }
    expect rules.weave(parts) == word.bytes and rules.take_apart(word) == parts
  }

  expect rules.take_apart(each("kaddar", "misokadur", "kuderuna")) is none
}

test "a grammar isn't clear if a prefix of one pattern could be the start of another's root" {
  var rules = copy original
  rules.frames[3] = Frame { first_vowel: 'i', second_vowel: 'a', suffix: "un" }
  place = Parts { root: Root { first: 'm', middle: 'k', last: 'd' }, pattern: patterns[3] }
  expect rules.take_apart(rules.weave(place))?.pattern.shape == :tool  // mikadun
  expect not rules.is_clear()
}
