// Yard 1's language and the jobs' answers, written out by hand. Tests take their spellings from
// here, so don't work any of this out from the grammar, the lexicon or the scripts that it checks.
import ./jobs { Job }
import ./lexicon { Idea, Word }
import ./senses
import ./yards { Yard }

pub table root_of(idea: Idea) -> Str {
  :strike => "dbk"
  :cut    => "kdr"
  :carry  => "trb"
  :eat    => "nml"
  :burn   => "rgz"
  :bend   => "glv"
  :dry    => "hsk"
  :rise   => "vrn"
  :sew    => "zlf"
  :see    => "tvl"
  :sleep  => "snz"
  :sing   => "ydl"
  :float  => "plm"
  :know   => "mrk"
}

// Returns what the rules make of a word.
pub fn coinage(word: Word) -> Text {
  root = root_of(word.idea)
  middle = root[1..2].repeat(if word.pattern.is_causing { 2 } else { 1 })
  match word.pattern.shape {
    :action => "{root[..1]}a{middle}a{root[2..]}"
    :doer => "{root[..1]}o{middle}i{root[2..]}"
    :tool => "mi{root[..1]}a{middle}u{root[2..]}"
    :place => "{root[..1]}u{middle}e{root[2..]}a"
  }
}

// Returns what the yard says for a word.
pub fn yard_word(word: Word) -> Text {
  match coinage(word) {
    "ruggeza" => "smidja"
    "mitavvul" => "tavu"
    "nommil" => "bruna"
    "polim" => "nau"
    "morik" => "usta"
    else => coinage(word)
  }
}

// Returns the coinages that finish a job, and what each of them means.
pub fn answers_to(job: Job) -> List<(Str, Str)> {
  match job {
    :keel => [("mikadur", "a saw")]
    :timber => [("torib", "a porter")]
    :lunch => [("numela", "a mess hall")]
    :ribs => [("gallav", "to bend something")]
    :planks => [("husseka", "a drying shed")]
    :nails | :rudder => [("ruggeza", "a forge")]
    :mast => [("mivarrun", "a crane"), ("vorrin", "a hoister")]
    :sail => [("zolif", "a sailmaker")]
    :night => [("mitavvul", "a lantern")]
    :rest => [
      ("misanuz", "a hammock"),
      ("suneza", "a bunkhouse"),
      ("sannaz", "to lull"),
      ("sonniz", "a bore"),
      ("misannuz", "a lullaby"),
      ("sunneza", "a committee room"),
    ]
    :haul => [("yoddil", "a shanty leader"), ("miyaddul", "a fiddle")]
    :launch => [("pallam", "to launch")]
  }
}

// One answer to each job, in order.
pub const walkthrough: List<Text> = [
  "mikadur", "torib", "numela", "gallav", "husseka", "ruggeza", "mivarrun", "zolif", "mitavvul",
  "misanuz", "smidja", "yoddil", "pallam",
]

// Returns the words that are overheard at a job, and what the player is told that they mean.
table overheard_at(job: Job) -> Str {
  :keel   => "dabak: to strike; midabuk: a mallet; kadar: to cut"
  :timber => "dobik: a hammerer; kodir: a sawyer; tarab: to carry"
  :lunch  => "dubeka: an anvil; kudera: a sawpit; namal: to eat"
  :ribs   => "nammal: to feed; ragaz: to burn; raggaz: to kindle; galav: to bend, as a reed does"
  :planks => "rogiz: a fire; roggiz: a stoker; hosik: the washing"
  :nails  => "rugeza: a hearth; mikaddur: a whetstone; bruna: a cook"
  :mast   => "mivarun: a ladder; vorin: the tide"
  :sail   => "mizaluf: a needle; zulefa: a sail loft"
  :night  => "tovil: a lookout; tuvela: a watchtower"
  :rest   => "soniz: the cat"
  :rudder => "marak: to know; usta: the shipwright"
  :haul   => "yodil: a singer; yudela: a tavern; pullema: a slipway"
  :launch => "mipalum: a cork float; pulema: the harbor"
}

pub fn finishes(job: Job, word: Word) -> Bool {
  answers_to(job).any(((answer, _)) => answer == coinage(word))
}

// A word as the rules make it, and as the yard says it.
pub data Spelling { coined: Text, said: Text }

// Another yard's pieces have to come from its language, but they're put together here.
pub fn spellings_in(yard: Yard) -> Map<Word, Spelling> {
  language = yards.language_of(yard)
  Map.of(lexicon.all_words(), word => {
    if yard == 1 {
      return (word, Spelling { coined: coinage(word), said: yard_word(word) })
    }

    root = language.root(word.idea)
    frame = language.grammar.frames[Int(word.pattern.shape)]
    start = frame.prefix + [root.first, frame.first_vowel, root.middle].utf8_lossy()
    end = [frame.second_vowel, root.last].utf8_lossy() + frame.suffix
    coined = match (word.pattern.is_causing, language.grammar.mark) {
      (false, _) => "{start}{end}"
      (true, :doubling) => "{start}{Char(root.middle)}{end}"
      (true, :in_front(syllable)) => "{syllable}{start}{end}"
      (true, :at_end(syllable)) => "{start}{end}{syllable}"
    }

    said: Text = match yard_word(word) {
      "smidja" => language.irregular_form(:forge)
      "tavu" => language.irregular_form(:lantern)
      "bruna" => language.irregular_form(:cook)
      "nau" => language.irregular_form(:ship)
      "usta" => language.irregular_form(:shipwright)
      else => coined
    }

    (word, Spelling { coined, said })
  })
}

test "the lexicon spells every word as the phrasebook does" {
  for word in lexicon.all_words() {
    expect lexicon.original.regular_form(word) == coinage(word).bytes
    expect lexicon.original.yard_form(word) == yard_word(word).bytes
    expect lexicon.original.spell_regular(word) == coinage(word)
    expect lexicon.original.spell(word) == yard_word(word)
  }
}

test "each job has the phrasebook's answers, with their meanings" {
  job = each(Job.all)
  listed = job.script().answers
    .map(answer => { "{coinage(answer.word)}: {senses.sense(answer.word).gloss}" })

  expect listed == answers_to(job).map(((answer, meaning)) => "{answer}: {meaning}")
}

// The player works out the patterns from these meanings, so a mix-up would teach a wrong rule.
test "each job overhears the phrasebook's words, with their meanings" {
  job = each(Job.all)
  listed = job.overheard_words().map(word => "{yard_word(word)}: {senses.sense(word).gloss}")
  expect listed.join("; ") == overheard_at(job)
}
