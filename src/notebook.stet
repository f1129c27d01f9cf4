// The player's ways of studying the language: a list, a grid, and one word taken apart.
import ./game { Game }
import ./grammar { Grammar, Parts, Pattern, Shape }
import ./lexicon { Idea, Language, Word }
import ./page { Page }
import ./senses { literal_meaning, sense, verb_for }

pub fn show_words(edit page: Page, game: Game) {
  for idea in ideas_met(game) {
    page.paragraph("{game.language.root(idea).dashed()}: {verb_for(idea).gerund}")
    for pattern in grammar.patterns {
      word = Word { idea, pattern }
      if not game.notebook.has(word) { continue }
      page.entry(game.language.spell(word), "{sense(word).gloss}{remark_on(game, word)}")
    }
  }
}

fn remark_on(game: Game, word: Word) -> Str {
  if word.irregular() is not none { return " (irregular)" }
  if game.adopted.has(word) { " (your word, adopted)" } else { "" }
}

// The gaps are the point: each is a word that the player could coin.
pub fn show_grid(edit page: Page, game: Game) {
  page.gap()
  page.line(grid_row("", Shape.all.map(shape => "{shape.name}")))
  for is_causing in [false, true] {
    if is_causing and game.notebook.any(word => word.pattern.is_causing) {
      page.paragraph("causing")
    }

    for idea in ideas_met(game) {
      words = Shape.all.map(shape => Word { idea, pattern: Pattern { shape, is_causing } })
      if not words.any(word => game.notebook.has(word)) { continue }
      label = "{game.language.root(idea).dashed()}  {verb_for(idea).base}"
      page.line(grid_row(label, words.map(word => grid_cell(game, word))))
    }
  }

  legend = if game.notebook.any(word => word.irregular() is not none) {
    " A star marks an irregular word."
  } else {
    ""
  }

  page.paragraph("Each dot is a word that you could coin.{legend}")
}

fn grid_row(label: Str, cells: [Text]) -> Text {
  label.pad_end(18) + cells.map(cell => cell.pad_end(12)).join("")
}

fn grid_cell(game: Game, word: Word) -> Text {
  if not game.notebook.has(word) { return "." }
  game.language.spell(word) + if word.irregular() is none { "" } else { "*" }
}

fn ideas_met(game: Game) -> List<Idea> {
  Idea.all.filter(idea => game.notebook.any(word => word.idea == idea))
}

pub fn show_split(edit page: Page, language: Language, letters: [u8]) {
  match language.recognize(letters) {
    :regular(word) => {
      show_parts(edit page, language.grammar, language.parts(word), verb_for(word.idea).gerund)
      remark = if word.irregular() is none {
        ""
      } else {
        " But the yard says {language.spell(word)}."
      }

      page.paragraph("Together: {literal_meaning(word)}.{remark}")
    }
    :irregular(irregular) => page.paragraph(
      "The word {language.irregular_form(irregular)} is irregular, so it doesn't come apart. "
        + "It means {sense(irregular.word()).gloss}: {literal_meaning(irregular.word())}."
    )
    :unknown_root(parts) => show_parts(edit page, language.grammar, parts, "not one of the yard's")
    :malformed => page.paragraph("That doesn't come apart into a root and a pattern.")
  }
}

// Prints the word, and then its root's letters and its pattern's, each below where it came from.
fn show_parts(edit page: Page, rules: Grammar, parts: Parts, root_meaning: Str) {
  letters = rules.weave(parts)
  template = rules.template(parts.pattern)
  var root_letters = "", pattern_letters = ""
  for index, letter in letters {
    is_root = template[index].is_digit()
    root_letters.push_char(if is_root { Char(letter) } else { '.' })
    pattern_letters.push_char(if is_root { '.' } else { Char(letter) })
  }

  page.gap()
  page.line("  {letters.utf8_lossy()}")
  page.entry(root_letters, "root {parts.root.dashed()}: {root_meaning}")
  page.entry(pattern_letters, "pattern {template.utf8_lossy()}: {parts.pattern.name()}")
}
