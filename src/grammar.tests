import ./lexicon

const original = lexicon.original.grammar
const cut = Root { first: 'k', middle: 'd', last: 'r' }

test "one root in all eight patterns" {
  expect patterns.map(pattern => original.weave(Parts { root: cut, pattern }).utf8_lossy())
    == ["kadar", "kodir", "mikadur", "kudera", "kaddar", "koddir", "mikaddur", "kuddera"]
}

test "roots and patterns are shown as in a grammar book" {
  pattern = Pattern { shape: :tool, is_causing: true }
  expect cut.dashed() == "k-d-r"
  expect original.template(pattern) == "mi1a22u3".bytes
  expect pattern.name() == "causing tool"
}

test "a root's own m isn't mistaken for the tool prefix" {
  root = Root { first: 'm', middle: 'm', last: 'm' }
  expect original.take_apart("mimammum")
    == Parts { root, pattern: Pattern { shape: :tool, is_causing: true } }
  expect original.take_apart("mumema")
    == Parts { root, pattern: Pattern { shape: :place, is_causing: false } }
}

test "near misses don't come apart" {
  text =
    each("", "kdr", "kadur", "mikadar", "kuder", "kadtar", "kadddar", "aadar", "k-d-r", "KADAR")
  expect original.take_apart(text) is none
}
