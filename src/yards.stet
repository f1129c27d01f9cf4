// The yards on the coast, and how each one's language is drawn from its number.
//
// Classes share a yard by its number. Any change to what's drawn here, or to the order of drawing,
// changes the languages, so src/yards.tests pins them all.
import random { Rng }
import ./grammar { Affix, Consonant, Frame, Grammar, Mark, Parts, Root, Shape }
import ./lexicon { Idea, Language }
import ./taboo

const count = 999

pub type Yard = Int where 1 <= it <= count, "has to be from 1 to 999"

pub fn next(yard: Yard) -> Yard { yard % count + 1 }

// A yard shares no word with yard 1, or with the yards on either side. It's left to the odd yards
// to avoid the even ones, so that drawing one language doesn't take all those before it.
pub fn language_of(yard: Yard) -> Language {
  if yard == 1 { return lexicon.original }
  if yard % 2 == 0 { return draw(yard, []) }
  draw(yard, [yard - 1, next(yard)].filter(other => other != 1).map(other => draw(other, [])))
}

fn draw(yard: Int, neighbors: [Language]) -> Language {
  var taken = Set.of(spellings(lexicon.original)), rng = random.new(yard)
  for neighbor in neighbors { taken.extend(spellings(neighbor)) }
  loop {
    language = propose(edit rng, yard) else continue
    if not spellings(language).any(word => taken.has(word)) { return language }
  }
}

fn spellings(language: Language) -> List<List<u8>> {
  lexicon.all_words().map(word => language.regular_form(word))
    + lexicon.Irregular.all.map(irregular => language.yard_form(irregular.word()))
}

// These leave out c, q, w, x and y, which a reader of English might not know how to say.
const consonants: List<Consonant> = "bdfghjklmnprstvz".bytes.filter_map(c => Consonant.of(c))

// Returns none if what was drawn won't do.
fn propose(edit rng: Rng, yard: Int) -> Language? {
  // The patterns take their consonants out of the pool, so none can be mistaken for a root's.
  var pool = copy consonants
  rng.shuffle(edit pool)
  rules = try draw_grammar(edit rng, edit pool, yard)
  roots = try draw_roots(edit rng, rules, pool)

  // Causing is first heard on these two roots. If both doubled an h, it might just be adding an h.
  if roots[Int(Idea.eat)].middle == roots[Int(Idea.burn)].middle { return none }

  forms = draw_forms(edit rng, rules, roots[Int(Idea.see)])
  if forms.any(form => taboo.forbids(form)) { return none }
  language = try Language.of(rules, roots, forms)

  // An irregular word mustn't seem to be built on some other word's root.
  if forms.any(form => language.idea_heard_in(form) is not none) { return none }
  language
}

fn draw_grammar(edit rng: Rng, edit pool: List<Consonant>, yard: Int) -> Grammar? {
  // The marks take turns, starting from yard 1's doubling. A draw could give the same one several
  // times running, but this way a player who goes on to the next yard always meets another.
  mark: Mark = match yard % 3 {
    1 => :doubling
    2 => :in_front(try draw_prefix(edit rng, edit pool))
    else => :at_end(try draw_ending(edit rng, edit pool))
  }

  var frames = [
    draw_vowels(edit rng),
    draw_vowels(edit rng),
    draw_vowels(edit rng),
    draw_vowels(edit rng),
  ]
  if Set.of(frames).size < frames.size { return none }

  affixed = 1 + rng.below(3)
  for shape in rng.sample(Shape.all, affixed) {
    // The planks ask for a causing place before any is overheard. If the place had something on
    // the mark's side, nothing would show which of the two goes outside.
    is_prefix = match (shape, mark) {
      (:place, :in_front(_)) => false
      (:place, :at_end(_)) => true
      else => rng.below(2) == 0
    }

    if is_prefix {
      frames[Int(shape)].prefix = try draw_prefix(edit rng, edit pool)
    } else {
      frames[Int(shape)].suffix = try draw_ending(edit rng, edit pool)
    }
  }

  Grammar { frames, mark }
}

fn draw_vowels(edit rng: Rng) -> Frame {
  Frame { first_vowel: draw_vowel(edit rng), second_vowel: draw_vowel(edit rng) }
}

// A prefix ends with its vowel and an ending starts with it, so consonants never pile up.
fn draw_prefix(edit rng: Rng, edit pool: List<Consonant>) -> Affix? {
  "{Char(try pool.pop())}{Char(draw_vowel(edit rng))}"
}

fn draw_ending(edit rng: Rng, edit pool: List<Consonant>) -> Affix? {
  "{Char(draw_vowel(edit rng))}{Char(try pool.pop())}"
}

fn draw_vowel(edit rng: Rng) -> u8 { "aeiou"[rng.below(5)] }

fn draw_roots(edit rng: Rng, rules: Grammar, pool: [Consonant]) -> [Root; 14]? {
  var roots = [try draw_root(edit rng, rules, pool, []); 14]
  for at in 1..roots.size {
    roots[at] = try draw_root(edit rng, rules, pool, roots[..at])
  }

  roots
}

// This gives up in the end, since some patterns are rude on any root.
fn draw_root(edit rng: Rng, rules: Grammar, pool: [Consonant], others: [Root]) -> Root? {
  for _ in 0..100 {
    [first, middle, last] = rng.sample(pool, 3) else return none
    root = Root { first, middle, last }
    if others.all(other => are_far_apart(root, other)) and not is_taboo(rules, root) { return root }
  }

  none
}

fn is_taboo(rules: Grammar, root: Root) -> Bool {
  taboo.forbids(root.letters())
    or grammar.patterns.any(pattern => taboo.forbids(rules.weave(Parts { root, pattern })))
}

// One wrong consonant never gives another root.
fn are_far_apart(a: Root, b: Root) -> Bool {
  [a.first != b.first, a.middle != b.middle, a.last != b.last].count(differs => differs) >= 2
}

// Each form has the look of yard 1's, which suits the history that the shipwright tells of it.
fn draw_forms(edit rng: Rng, rules: Grammar, seeing: Root) -> [Text; 5] {
  // The lantern has lost all but the two syllables at its heart.
  tool = rules.frames[Int(Shape.tool)]
  lantern = [seeing.first, tool.first_vowel, seeing.middle, tool.second_vowel].utf8_lossy()
  forge = draw_word(edit rng, [:onset, :vowel, :cluster, :vowel])
  cook = draw_word(edit rng, [:onset, :vowel, :consonant, :vowel])
  ship = draw_word(edit rng, [:consonant, :diphthong])
  shipwright = draw_word(edit rng, [:vowel, :cluster, :vowel])
  [forge, lantern, cook, ship, shipwright]
}

table Sound | choices: Str {
  vowel     | "a e i o u"
  diphthong | "ai au ei eu oi ua"
  consonant | "b d f g k l m n p r s t v z"
  onset     | "bl br dr fl fr gl gr kl kr pl pr sk sl sm sn sp st tr"
  cluster   | "dj ld lm lv mb mp nd nk nt rd rg rk rn sk sp st"
}

fn draw_word(edit rng: Rng, sounds: [Sound]) -> Text {
  var word = ""
  for sound in sounds {
    for choice in rng.sample(sound.choices.words().list(), 1) { word.add(choice) }
  }

  word
}
