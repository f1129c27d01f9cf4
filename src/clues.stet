// The clues to a job: the words from which its answers can be worked out. The hints take their
// examples from them.
import ./game { Game }
import ./jobs { Job }
import ./lexicon { Idea, Word, causing, plain }

// A clue is a regular word that has been overheard by the time of the job, and doesn't finish it.
// A word that the player has only tried isn't one, since it may have an answer inside it.
spec fn is_clue(word: Word, job: Job) -> Bool {
  job.overheard_so_far().has(word) and not job.accepts(word) and word.irregular() is none
}

// Returns the earliest clue that fits.
pub fn earliest(job: Job, fits: fn(Word) -> Bool) -> Word {
  job.overheard_so_far()
      .first_where(word => not job.accepts(word) and word.irregular() is none and fits(word))
    else panic("each job's root and pattern are overheard before it's asked for")
}

// However the game has gone, the player can look up every clue to the job in hand.
pub proof fn every_clue_is_in_the_notebook(game: Game, job: Job, word: Word) {
  require game.job() == job, is_clue(word, job)

  claim game.notebook.has(word)
}

// There's a clue to each answer's root, to its shape and to any causing.
pub proof fn every_answer_has_its_clues(job: Job, wanted: Word) {
  require job.accepts(wanted)

  claim any clue: Word { is_clue(clue, job) and clue.idea == wanted.idea }
  claim any idea: Idea { is_clue(plain(idea, wanted.pattern.shape), job) }
  claim if wanted.pattern.is_causing {
    any clue: Word { is_clue(clue, job) and clue.pattern.is_causing }
  }

  // Each shape is first overheard on the root for striking, and causing in the word for feeding.
  spec model = plain(:strike, wanted.pattern.shape)
  spec model_heard = match wanted.pattern.shape {
    :action | :tool => Job.keel
    :doer => Job.timber
    :place => Job.lunch
  }

  prove is_clue(model, job) by { overhearing_makes_a_clue(job, model, model_heard) }
  if wanted.pattern.is_causing { overhearing_makes_a_clue(job, causing(:eat, :action), :ribs) }

  // Each job's root is overheard at that job, except that the rudder goes back to the forge.
  spec heard = if job == :rudder { Job.nails } else { job }
  prove heard.overheard_words().first_where(clue => clue.idea == wanted.idea) is some(clue)
      and not job.accepts(clue)
      and clue.irregular() is none by {
    cases job
  }

  if heard.overheard_words().first_where(clue => clue.idea == wanted.idea) is some(clue) {
    overhearing_makes_a_clue(job, clue, heard)
  }
}

// A step in the proof above, which names the job at which each clue is heard.
proof fn overhearing_makes_a_clue(job: Job, word: Word, heard: Job) {
  require Int(heard) <= Int(job), heard.overheard_words().has(word)
  require not job.accepts(word), word.irregular() is none

  claim is_clue(word, job)
}
