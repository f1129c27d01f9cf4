// No yard's word may also be English that the game prints. A hint or a scene would then give an
// answer away, and typing the English would bring something else. If this fails after the prose has
// changed, reword the prose, since adding to src/taboo.stet would change a yard's language.
import unicode
import ./jobs { Job }
import ./lexicon { all_words }
import ./playing { first_answer }
import ./session { Session }
import ./yards { Yard }

fn tokens(text: Str) -> Set<Text> {
  lowered = text.lower_ascii()
  Set.of(unicode.split_where(lowered, c => not unicode.is_letter(c)).map(token => "{token}"))
}

// Returns what's printed for a player who tries everything at every job.
fn everything_printed(yard: Yard) -> Text {
  language = yards.language_of(yard)
  var session = Session.new(yard), lines = List<Text>()
  for word in all_words() {
    regular = language.spell_regular(word)
    unknown = regular.replace("{Char(language.root(word.idea).first)}", "x")
    for said in [regular, language.spell(word), unknown, "{regular}e"] {
      lines.append([said, "split {said}"])
    }
  }

  lines.append(["words", "grid", "ship", "help", "", "a b", "x", "quit"])
  var printed = session.opening()
  for job in Job.all {
    for line in lines {
      var onlooker = copy session
      printed.add(onlooker.respond(line))
    }

    for line in ["hint", "hint", "hint"] { printed.add(session.respond(line)) }
    for word in all_words().filter(word => not job.accepts(word)) {
      printed.add(session.respond(language.regular_form(word)))
    }

    printed.add(session.respond(language.regular_form(first_answer(job))))
  }

  // A later start has some text of its own.
  for job in Job.all {
    var later = Session.new(yard, job)
    printed.add(later.opening() + later.respond(language.regular_form(first_answer(job))))
  }

  printed
}

test "no word of any yard is English that the game prints" {
  set_time_limit(120s)

  // What two yards both print is English. Each pair has another mark of causing.
  var english = Set<Text>()
  for (a, b) in [(1, 4), (2, 5), (3, 6)] {
    english.add_all(tokens(everything_printed(a)).intersection(tokens(everything_printed(b))))
  }

  expect ["mallet", "front", "hatches", "shrugs", "riggers", "pears"].all(word => english.has(word))

  var found = List<Text>()
  for yard in 1..=999 {
    language = yards.language_of(yard)
    for word in all_words() {
      for form in [language.spell_regular(word), language.spell(word)] {
        if english.has(form) { found.push_unique(form) }
      }
    }
  }

  expect found.sorted().join(" ") == ""
}
