test "the list of words has every word once" (word: Word) {
  expect all_words().count(listed => listed == word) == 1
}

test "regular words are spelled by the rules" {
  expect original.spell(plain(:cut, :tool)) == "mikadur"
  expect original.spell(plain(:sew, :doer)) == "zolif"
  expect original.spell(causing(:dry, :place)) == "husseka"
}

test "an irregular word is recognized in both forms, and spoken in one" {
  forge = causing(:burn, :place)
  expect original.spell(forge) == "smidja"
  expect original.recognize("smidja") == :irregular(:forge)
  expect original.recognize("ruggeza") == :regular(forge)
}

test "a strange root still shows its pattern" {
  expect original.recognize("mibatuz") is :unknown_root(parts) and parts.pattern.name() == "tool"
}

test "English isn't the yard's language" {
  expect original.recognize(each("saw", "", "tool")) == :malformed
}

test "a root can be heard in a malformed word" {
  expect original.idea_heard_in(each("kdr", "k-d-r", "mikadar", "kiddor")) == :cut
  expect original.idea_heard_in(each("murk", "mimarak")) == :know
  expect original.idea_heard_in(each("", "saw", "kadars")) is none
}

test "a language in which a word could be read in two ways is refused" {
  Language { grammar: rules, roots, forms } = original
  expect Language.of(rules, roots, forms) == original

  var same_frames = copy rules, same_roots = copy roots
  same_frames.frames[1] = rules.frames[0]
  same_roots[13] = roots[0]
  expect Language.of(same_frames, roots, forms) is none
  expect Language.of(rules, same_roots, forms) is none
  expect Language.of(rules, roots, ["smidja", "tavu", "bruna", "nau", each("nau", "batas")]) is none
}
