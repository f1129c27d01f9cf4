// What the shipwright says and does when she hears a word.
import ./game { Turn }
import ./grammar { Parts }
import ./lexicon { Irregular, Language, Word }
import ./page { Page, capitalized }
import ./senses { literal_meaning, pattern_meaning, sense }

pub fn react(edit page: Page, language: Language, letters: [u8], turn: Turn) {
  interpret(edit page, letters, turn.word)
  if turn.correction is some(irregular) { correct(edit page, language, irregular) }
  if turn.finished is some(job) and job.answer_for(turn.word) is some(answer) {
    page.paragraph(answer.outcome)
  } else {
    page.paragraph(sense(turn.word).scene)
  }

  if verdict(language, turn) is some(text) { page.paragraph(text) }
}

// Returns what she thinks of the word itself, if there's anything to add.
fn verdict(language: Language, turn: Turn) -> Text? {
  word = turn.word
  if turn.is_newly_adopted {
    "\"We never had a word for that. We do now.\" "
      + "She chalks {language.spell(word)} on the yard wall."
  } else if turn.is_new and sense(word).standing == :curious {
    "\"Nobody has ever called it that, and I doubt they will. But I knew what you meant.\""
  } else if word.irregular() is not none and turn.correction is none {
    "\"And you said it as we do. You'll pass for a local yet.\""
  } else {
    none
  }
}

// She thinks aloud, so that the player sees how the meaning came from the parts.
fn interpret(edit page: Page, letters: [u8], word: Word) {
  said = capitalized(letters.utf8_lossy())
  literal = literal_meaning(word)
  gloss = sense(word).gloss
  meaning = if gloss.starts_with(literal) { gloss } else { "{literal}. That's {gloss}" }
  page.paragraph("\"{said},\" says the shipwright. \"{capitalized(meaning)}.\"")
}

fn correct(edit page: Page, language: Language, irregular: Irregular) {
  form = language.irregular_form(irregular)
  page.paragraph("\"You built that by the rules, but we say {form}. {history(irregular)}\"")
}

// Each irregular word got that way as words in real languages do.
table history(irregular: Irregular) -> Str {
  :forge      => "The first smith came from over the sea, and brought the word with the tongs."
  :lantern    => "It was regular once, but it's been shouted down so many hatches that it wore away."
  :cook       => "Our first cook was called that, and nobody has dared to learn another name."
  :ship       => "That word is older than the patterns, and too often used to be mended."
  :shipwright => "It's a title. I waited thirty years for it, so you'll use it."
}

// For letters that aren't a word, she says how much of them she could follow.
pub fn puzzle_over(edit page: Page, language: Language, letters: [u8]) {
  if language.recognize(letters) is :unknown_root(parts) {
    puzzle_over_root(edit page, parts)
  } else {
    puzzle_over_letters(edit page, language, letters)
  }
}

fn puzzle_over_root(edit page: Page, parts: Parts) {
  root = parts.root.dashed()
  page.paragraph(
    "\"That's well built,\" says the shipwright. \"It's {pattern_meaning(parts.pattern)} {root}. "
      + "But {root} isn't a root that we have in this yard, so I can't fetch it.\""
  )
}

fn puzzle_over_letters(edit page: Page, language: Language, letters: [u8]) {
  if language.idea_heard_in(letters) is some(idea) {
    root = language.root(idea).dashed()
    page.paragraph(
      "The shipwright tilts her head. \"I hear {root} in that, so it's about "
        + "{senses.verb_for(idea).gerund}. But it isn't in any pattern that I know.\""
    )
  } else {
    page.paragraph(
      "The shipwright shrugs. \"I only fetch what's asked for in yard talk: three consonants, "
        + "woven into a pattern.\" (Type help if you're lost.)"
    )
  }
}
