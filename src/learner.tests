// Rule 5, from the player's side. A learner who knows English, but no spelling that hasn't been on
// the screen, has to coin every answer by analogy.
import ./grammar { is_vowel }
import ./jobs { Job }
import ./lexicon { Word }
import ./screen { entries, unwrapped }
import ./senses { sense }
import ./session { Session }

data Clue { spelling: Text, meaning: Word }

// Returns the overheard words that a reply shows, apart from those that it calls irregular.
fn clues_in(reply: Str) -> List<Clue> {
  entries(reply).filter_map(entry => {
    (spelling, some(text)) = entry.cut(' ') else return none
    if text.contains("irregular") { return none }
    meaning = try lexicon.all_words().first_where(word => text.starts_with("{sense(word).gloss}. "))
    Clue { spelling, meaning }
  })
}

// Returns where the root's three consonants are. A doubled one counts once.
fn Clue.root_places(self) -> List<Int> {
  var places = List<Int>()
  for at, letter in @spelling.bytes {
    if not is_vowel(letter) and @spelling.get(at + 1) != letter { places.push(at) }
  }

  copy places.last_items(3)
}

fn Clue.doubles_its_middle(self) -> Bool {
  middle = @root_places()[1]
  @spelling[middle - 1] == @spelling[middle]
}

// Puts one clue's root into another clue's pattern. Returns none if a clue is missing.
fn coin(wanted: Word, clues: [Clue]) -> List<u8>? {
  relative = try clues.first_where(clue => clue.meaning.idea == wanted.idea)
  model = try clues.first_where(clue => {
    clue.meaning == lexicon.plain(clue.meaning.idea, wanted.pattern.shape)
  })

  var letters = copy model.spelling.bytes
  places = model.root_places()
  for index, from in relative.root_places() { letters[places[index]] = relative.spelling[from] }
  if wanted.pattern.is_causing {
    _ = try clues.first_where(clue => clue.meaning.pattern.is_causing and clue.doubles_its_middle())
    letters.insert(places[1], letters[places[1]])
  }

  letters
}

test "a learner coins every answer from the screen alone, without hints, and launches the ship" {
  most_answers = Job.all.map(job => job.script().answers.size).max() else panic("no jobs")
  choice = each(0..most_answers)
  var session = Session.new()
  var reply = session.opening(), clues = List<Clue>()
  for job in Job.all {
    clues.append(clues_in(reply))
    expect unwrapped(reply).contains(job.script().request)

    answers = job.script().answers
    answer = answers[choice % answers.size]
    letters = coin(answer.word, clues) else panic("the screen has no clue for the {job}")
    reply = session.respond(letters)
    expect unwrapped(reply).contains(answer.outcome)
  }

  expect session.is_over
}

test "a job shows all that's overheard, when it begins and when it's asked for again" {
  var session = Session.new()
  var reply = session.opening()
  for job in Job.all {
    script = job.script()
    expected = script.overheard.map(heard => {
      remark = if heard.word.irregular() is none { "" } else { " (The word is irregular.)" }
      "{lexicon.original.spell(heard.word)} {sense(heard.word).gloss}. {heard.occasion}{remark}"
    })

    for shown in [reply, session.respond("job")] {
      expect entries(shown) == expected
      expect unwrapped(shown).contains(script.setting)
      expect unwrapped(shown).contains(script.request)
    }

    reply = session.respond(lexicon.original.yard_form(script.answers[0].word))
  }
}
