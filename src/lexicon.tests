test "the list of words has every word once" (word: Word) {
  expect all_words().count(listed => listed == word) == 1
}

test "regular words are spelled by the rules" {
  expect original.spell(plain(:cut, :tool)) == "mikadur"
  expect original.spell(plain(:sew, :doer)) == "zolif"
  expect original.spell(causing(:dry, :place)) == "husseka"
}

test "an irregular word is recognized in both forms, and spoken in one" {
  forge = causing(:burn, :place)
  expect original.spell(forge) == "smidja"
  expect original.recognize("smidja") == :irregular(:forge)
  expect original.recognize("ruggeza") == :regular(forge)
}

test "a strange root still shows its pattern" {
  expect original.recognize("mibatuz") is :unknown_root(parts) and parts.pattern.name() == "tool"
}

test "English isn't the yard's language" {
  expect original.recognize(each("saw", "", "tool")) == :malformed
}

test "a root can be heard in a malformed word" {
  expect original.idea_heard_in(each("kdr", "k-d-r", "mikadar", "kiddor")) == :cut
  expect original.idea_heard_in(each("murk", "mimarak")) == :know
  expect original.idea_heard_in(each("", "saw", "kadars")) is none
}

test "a language in which a word could be read in two ways is refused" {
  Language { grammar: rules, roots, forms } = original
  expect Language.of(rules, roots, forms) == original

  var same_frames = copy rules, same_roots = copy roots
  same_frames.frames[1] = rules.frames[0]
  same_roots[13] = roots[0]
  expect Language.of(same_frames, roots, forms) is none
  expect Language.of(rules, same_roots, forms) is none
  expect Language.of(rules, roots, ["smidja", "tavu", "bruna", "nau", each("nau", "batas")]) is none
}

fn marked_by(mark: grammar.Mark) -> Language {
  Language.of(Grammar { ..original.grammar, mark }, original.roots, original.forms)
    else panic("the mark makes the language ambiguous")
}

test "a root is heard past the consonants of prefixes and endings, each on its own side" {
  expect marked_by(:in_front("so")).idea_heard_in(each("somikadar", "misokadur", "sakdr")) == :cut
  expect marked_by(:at_end("un")).idea_heard_in(each("mikadarun", "kadarin")) == :cut
  expect marked_by(:in_front("so")).idea_heard_in(each("kadaros", "nokadar")) is none
  expect marked_by(:at_end("un")).idea_heard_in(each("nukadar", "kadarum")) is none
}

test "if two roots fit a malformed word, neither is named" {
  var roots = copy original.roots
  roots[Int(Idea.sing)] = Root { first: 'm', middle: 'k', last: 'd' }
  language = Language.of(marked_by(:at_end("or")).grammar, roots, original.forms)
    else panic("no word is spelled as another")

  // This is mi- and k-d-r, or else m-k-d and -or.
  expect language.idea_heard_in("mikadar") is none
  expect language.idea_heard_in("kadir") == :cut and language.idea_heard_in("mikad") == :sing
}
