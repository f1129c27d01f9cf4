// Rule 5, from the player's side. A learner who knows English, but no spelling that hasn't been on
// the screen, has to coin every answer by analogy. Wherever the clues could be read in two ways
// that give different answers, the learner is stuck, and the test fails.
import ./grammar { Shape, is_vowel }
import ./jobs { Job }
import ./lexicon { Word, causing, plain }
import ./playing { each_quarter_of_the_yards, first_answer }
import ./screen { entries, fits_the_screen, unwrapped }
import ./senses { sense }
import ./session { Session }
import ./yards { Yard }

data Clue { spelling: Text, meaning: Word }

// Returns the overheard words that a reply shows, apart from those that it calls irregular.
fn clues_in(reply: Str) -> List<Clue> {
  entries(reply).filter_map(entry => {
    (spelling, some(text)) = entry.cut(' ') else return none
    if text.contains("irregular") { return none }
    meaning = try lexicon.all_words().first_where(word => text.starts_with("{sense(word).gloss}. "))
    Clue { spelling, meaning }
  })
}

// Returns the words in the reply to `words`. An irregular one has a remark, so it's left out.
fn clues_listed(reply: Str) -> List<Clue> {
  entries(reply).filter_map(entry => {
    (spelling, some(gloss)) = entry.cut(' ') else return none
    Clue {
      spelling,
      meaning: try lexicon.all_words().first_where(word => sense(word).gloss == gloss),
    }
  })
}

fn spelling_of(word: Word, clues: [Clue]) -> Text? {
  clues.first_where(clue => clue.meaning == word)?.spelling
}

fn only<T: Copy + Equal>(choices: [T]) -> T? {
  first = try choices.first()
  if choices.all(choice => choice == first) { first } else { none }
}

// Returns every way of picking three of a word's consonants, in order, by their places.
fn picks(word: Str) -> List<[Int; 3]> {
  var found = List<[Int; 3]>()
  for a in 0..word.size {
    for b in a + 1..word.size {
      for c in b + 1..word.size {
        if [a, b, c].all(at => not is_vowel(word[at])) { found.push([a, b, c]) }
      }
    }
  }

  found
}

fn letters_at(word: Str, places: [Int; 3]) -> List<u8> { places.map(at => word[at]) }

// A word without causing, and where its root is.
data Plain { spelling: Text, places: [Int; 3] }

// Every shape is first heard on the root for striking, which is what its first two words share.
fn model_of(shape: Shape, clues: [Clue]) -> Plain? {
  action = try spelling_of(plain(:strike, :action), clues)
  tool = try spelling_of(plain(:strike, :tool), clues)
  in_tool = picks(tool).map(places => letters_at(tool, places))
  root =
    try only(picks(action).map(places => letters_at(action, places)).filter(r => in_tool.has(r)))
  spelling = try spelling_of(plain(:strike, shape), clues)
  places = try only(picks(spelling).filter(places => letters_at(spelling, places) == root))
  Plain { spelling, places }
}

// Puts one clue's root into another clue's shape.
fn coin_plain(wanted: Word, clues: [Clue]) -> Plain? {
  relative = try clues.first_where(
    clue => clue.meaning.idea == wanted.idea and not clue.meaning.pattern.is_causing
  )
  root = letters_at(relative.spelling, (try model_of(relative.meaning.pattern.shape, clues)).places)
  model = try model_of(wanted.pattern.shape, clues)
  var letters = copy model.spelling.bytes
  for index, at in model.places { letters[at] = root[index] }
  Plain { spelling: letters.utf8_lossy(), places: model.places }
}

// Where a learner might think that causing puts its letters.
type Spot = before_word | before_root | by_middle | after_root | after_word

fn Plain.place_of(self, spot: Spot) -> Int {
  match spot {
    :before_word => 0
    :before_root => @places[0]
    :by_middle => @places[1]
    :after_root => @places[2] + 1
    :after_word => @spelling.size
  }
}

// With no letters, it's the letter at that spot that's said twice.
data Guess { spot: Spot, letters: Text? }

fn Guess.applied_to(self, word: Plain) -> Text {
  at = word.place_of(@spot)
  added = @letters else "{word.spelling[at..].first_bytes(1)}"
  "{word.spelling[..at]}{added}{word.spelling[at..]}"
}

// Returns none if a clue is missing, or if the clues don't settle the answer.
fn coin(wanted: Word, clues: [Clue]) -> Text? {
  base = try coin_plain(wanted, clues)
  if not wanted.pattern.is_causing { return base.spelling }

  pairs = clues
    .filter(clue => clue.meaning.pattern.is_causing)
    .filter_map(clue => (try coin_plain(clue.meaning, clues), clue.spelling))
  (before, after) = try pairs.first()
  guesses = Spot.all.flat_map(spot => {
    at = before.place_of(spot)
    letters = "{after[at..at + after.size - before.spelling.size]}"
    [Guess { spot, letters }, Guess { spot, letters: none }]
  })

  fitting = guesses.filter(guess => pairs.all(((word, marked)) => guess.applied_to(word) == marked))
  only(fitting.map(guess => guess.applied_to(base)))
}

// A player, with the last reply and all the clues so far.
data Learner { session: Session, reply: Text, clues: List<Clue> }

// The learner only looks in the notebook if the opening says to.
fn Learner.new(yard: Yard, start: Job = :keel) -> Learner {
  var session = Session.new(yard, start)
  reply = session.opening()
  is_told = unwrapped(reply).contains("type words.")
  clues = if is_told { clues_listed(session.respond("words")) } else { clues_in(reply) }
  Learner { clues, reply, session }
}

fn Learner.say(edit self, line: Str) -> Text {
  @reply = @session.respond(line)
  expect fits_the_screen(@reply)
  @clues.append(clues_in(@reply))
  unwrapped(@reply)
}

fn Learner.coinage(self, word: Word) -> Text {
  coin(word, @clues)
    else panic("nothing shows how to say {sense(word).gloss}: {@clues.map(clue => clue.spelling)}")
}

// Finishes the jobs from the first up to, but not including, the second.
fn Learner.work(edit self, from: Job, until: Job) {
  for job in Job.all[Int(from)..Int(until)] { _ = @say(@coinage(first_answer(job))) }
}

fn expect_every_answer_coined(yard: Yard, start: Job) {
  var learner = Learner.new(yard, start)
  for job in Job.all[Int(start)..] {
    expect unwrapped(learner.reply).contains(job.script().request)
    asked = copy learner
    for answer in job.script().answers {
      learner = copy asked
      expect learner.say(learner.coinage(answer.word)).contains(answer.outcome)
    }
  }

  expect learner.session.is_over
}

test "in every yard, a learner coins every answer from the screen alone, and launches the ship" {
  set_time_limit(120s)
  for yard in each_quarter_of_the_yards() { expect_every_answer_coined(yard, :keel) }
}

test "a learner can start at any job" {
  expect_every_answer_coined(each(1, 2, 3, 4), each(Job.all))
}

test "in every yard, a learner can start at a later job" {
  set_time_limit(120s)
  for yard in each_quarter_of_the_yards() {
    // The mark of causing goes by the yard's number modulo 3, so each mark meets each job.
    expect_every_answer_coined(yard, Job.all[1 + yard / 3 % 12])
  }
}

test "the learner is stuck if the clues don't show where a causing place has its syllable" {
  clues = [
    Clue { spelling: "dabak", meaning: plain(:strike, :action) },
    Clue { spelling: "dabuk", meaning: plain(:strike, :tool) },
    Clue { spelling: "midubek", meaning: plain(:strike, :place) },
    Clue { spelling: "sodabak", meaning: causing(:strike, :action) },
  ]
  expect coin(causing(:strike, :tool), clues) == "sodabuk"
  expect coin(causing(:strike, :place), clues) is none  // somidubek, or misodubek?
}

test "the learner is stuck if every clue doubles the same consonant" {
  clues = [
    Clue { spelling: "vehap", meaning: plain(:strike, :action) },
    Clue { spelling: "zuvehep", meaning: plain(:strike, :tool) },
    Clue { spelling: "vehhap", meaning: causing(:strike, :action) },
    Clue { spelling: "lefat", meaning: plain(:bend, :action) },
  ]
  expect coin(causing(:bend, :action), clues) is none  // leffat, or lehfat?
}

test "in yard 7, yard 1's saw is only letters, and its own is the same in every run" {
  var learner = Learner.new(7), again = Learner.new(7)
  expect learner.reply == again.reply
  saw = learner.coinage(plain(:cut, :tool))
  for (line, is_done) in [("mikadur", false), (saw[..], true)] {
    reply = learner.say(line)
    expect reply.contains("She brings a saw") == is_done and reply.contains("2 of 13") == is_done
    expect again.say(line) == reply and again.reply == learner.reply
  }
}

test "at the ribs in yards 2, 3 and 4, the clues, the hint and split agree on one way of causing" {
  (yard, way) = each((2, "in front"), (3, "at the end"), (4, "double"))
  var learner = Learner.new(yard)
  learner.work(:keel, :ribs)
  [burn, kindle, bend] = [
    plain(:burn, :action),
    causing(:burn, :action),
    plain(:bend, :action),
  ].filter_map(word => spelling_of(word, learner.clues)) else panic("all three are overheard")
  places = (model_of(:action, learner.clues) else panic("an action is overheard")).places
  syllable = kindle.replace(burn, "")
  answer = match way {
    "in front" => syllable + bend
    "at the end" => bend + syllable
    else => "{bend[..places[1] + 1]}{bend[places[1]..]}"
  }

  _ = learner.say("hint")
  hint = learner.say("hint")
  expect ["in front", "at the end", "double"].filter(each_way => hint.contains(each_way)) == [way]
  expect way == "double" or hint.contains("put \"{syllable}\" {way} of the whole word")

  split = learner.say("split {answer}")
  root = places.map(at => bend[at..at + 1]).join("-")
  expect split.contains("root {root}: bending") and split.contains(": causing action")
  expect learner.say(answer).contains("5 of 13: Planks")
}

test "yard 999 corrects the forge to its own irregular word, which then gets the rudder hung" {
  var learner = Learner.new(999)
  learner.work(:keel, :nails)
  reply = learner.say(learner.coinage(causing(:burn, :place)))
  (_, some(correction)) = reply.cut_text("but we say ") else panic("there's no correction")
  forge = correction.cut('.').0
  expect reply.contains("7 of 13: Mast") and forge != "smidja"
  expect learner.say("split {forge}").starts_with("The word {forge} is irregular")

  learner.work(:mast, :rudder)
  rudder = learner.say(forge)
  expect rudder.contains("12 of 13: Haul") and not rudder.contains("but we say")

  learner.work(:haul, :launch)
  expect learner.say(learner.coinage(causing(:float, :action)))
    .ends_with("For the next one, start the game with --yard 1.")
}
