test "the list of words has every word once" (word: Word) {
  expect all_words().count(listed => listed == word) == 1
}

test "regular words are spelled by the rules" {
  expect "{plain(:cut, :tool)}" == "mikadur"
  expect "{plain(:sew, :doer)}" == "zolif"
  expect "{causing(:dry, :place)}" == "husseka"
}

test "an irregular word is recognized in both forms, and spoken in one" {
  forge = causing(:burn, :place)
  expect "{forge}" == "smidja"
  expect recognize("smidja") == :irregular(:forge)
  expect recognize("ruggeza") == :regular(forge)
}

test "a strange root still shows its pattern" {
  expect recognize("mibatuz") is :unknown_root(parts) and parts.pattern.name() == "tool"
}

test "English isn't the yard's language" { expect recognize(each("saw", "", "tool")) == :malformed }

test "a root can be heard in a malformed word" {
  expect idea_heard_in(each("kdr", "k-d-r", "mikadar", "kiddor")) == :cut
  expect idea_heard_in(each("murk", "mimarak")) == :know
  expect idea_heard_in(each("", "saw", "kadars")) is none
}
