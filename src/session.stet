// One sitting of the game: takes each line that's typed, and returns the text to print.
import ./commands
import ./lexicon
import ./page { Page }
import ./senses { sense }
import ./shipwright

pub type Session { pub readonly is_over: Bool = false }

pub fn Session.new() -> Session { Session {} }

pub fn Session.opening(self) -> Text {
  var page = Page.new()
  page.paragraph("THREE LETTERS BUILD A SHIP")
  page.paragraph(
    "You have come to the yard to learn its language, and the shipwright has decided that you "
      + "may as well be useful. She'll explain things in your tongue, but she'll only fetch "
      + "what you ask for in hers."
  )
  page.paragraph(
    "\"Three consonants make a root,\" she says, \"and the rest is pattern. If you haven't heard "
      + "the word you want, build it. I'll bring you whatever it ought to mean.\""
  )
  page.paragraph("Type a word to say it, or type help.")
  page.finish()
}

pub fn Session.respond(edit self, line: [u8]) -> Text {
  var page = Page.new()
  match commands.parse(line) {
    :say(letters) => @say(edit page, letters)
    :help => show_help(edit page)
    :quit => {
      @is_over = true
      page.paragraph("The shipwright waves you off with a mallet. \"Come back with more words.\"")
    }
    :nothing => page.paragraph("The shipwright waits. Type a word to say it, or type help.")
    :too_many_words =>
      page.paragraph("\"One word at a time,\" says the shipwright. (Or type help.)")
  }

  page.finish()
}

fn Session.say(edit self, edit page: Page, letters: [u8]) {
  match lexicon.recognize(letters) {
    :regular(word) => {
      shipwright.interpret(edit page, letters, word)
      if word.irregular() is some(irregular) { shipwright.correct(edit page, irregular) }
      page.paragraph(sense(word).scene)
    }
    :irregular(irregular) => {
      shipwright.interpret(edit page, letters, irregular.word())
      page.paragraph(sense(irregular.word()).scene)
    }
    :unknown_root(parts) => shipwright.puzzle_over_root(edit page, parts)
    :malformed => shipwright.puzzle_over_letters(edit page, letters)
  }
}

fn show_help(edit page: Page) {
  page.paragraph(
    "Compare the words that you overhear. Related words share three consonants, and words of "
      + "the same kind share what's woven around them. Type any word to say it. A wrong one "
      + "costs nothing, and may bring you something better."
  )
  page.gap()
  page.entry("quit", "leave the yard")
}
