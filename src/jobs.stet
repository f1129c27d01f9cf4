// The jobs that build the ship, in order, with what's overheard before each.
import ./lexicon { Word, causing, plain }

pub type Job =
  | keel
  | timber
  | lunch
  | ribs
  | planks
  | nails
  | mast
  | sail
  | night
  | rest
  | rudder
  | haul
  | launch

// The player counts the jobs from 1.
pub type JobNumber = Int where 1 <= it <= 13, "has to be from 1 to 13"

pub fn Job.number(self) -> JobNumber { Int(self) + 1 }
pub fn Job.numbered(number: JobNumber) -> Job { Job.all[number - 1] }

// The prose never spells a word of the language. Each is a Word, so that the lexicon spells it.
// Nor does it say that the yard lacks a word, since the player may have coined that one already.
pub data Overheard { word: Word, occasion: Str }
pub data Answer { word: Word, outcome: Str }

// What a request takes for granted from an earlier job's story. A player who started after that job
// is told the lead-in, and then what the word means, in English only.
pub data Reminder { if_skipped: Job, lead_in: Str, word: Word }

pub data Script {
  setting: Str,
  overheard: List<Overheard>,
  request: Str,
  reminder: Reminder? = none,
  answers: List<Answer>,
}

fn heard(word: Word, occasion: Str) -> Overheard { Overheard { word, occasion } }
fn answer(word: Word, outcome: Str) -> Answer { Answer { word, outcome } }

pub fn Job.accepts(self, word: Word) -> Bool { @answer_for(word) is not none }

pub fn Job.answer_for(self, word: Word) -> Answer? {
  @script().answers.first_where(answer => answer.word == word)
}

pub fn Job.overheard_words(self) -> List<Word> {
  @script().overheard.map(overheard => overheard.word)
}

// Returns what's overheard at the earlier jobs and at this one, in order.
pub fn Job.overheard_so_far(self) -> List<Word> {
  claim every job: Job, word: Word {
    if Int(job) <= Int(self) and job.overheard_words().has(word) { result.has(word) }
  }

  Job.all[..Int(self) + 1].flat_map(job => job.overheard_words())
}

pub fn Job.script(self) -> Script {
  match self {
    :keel => Script {
      setting: "An oak trunk lies where the keel should be. It's ten feet too long.",
      overheard: [
        heard(plain(:strike, :action), "The foreman shouts it at a man with a peg."),
        heard(plain(:strike, :tool), "It's what the man asks for before he'll do it."),
        heard(plain(:cut, :action), "It's chalked on the trunk, beside a line."),
      ],
      request: "I can't bite through it. Ask me for a saw.",
      answers: [
        answer(
          plain(:cut, :tool),
          "She brings a saw, and gives you the other end. By noon you have a keel.",
        ),
      ],
    }

    :timber => Script {
      setting: "The timber for the ribs has been delivered, to the far end of the yard.",
      overheard: [
        heard(plain(:strike, :doer), "The man with the mallet answers to it."),
        heard(plain(:cut, :doer), "They've started calling you this."),
        heard(plain(:carry, :action), "The carter says it, pointing at the timber, and leaves."),
      ],
      request: "Not with my back, and not with yours. Ask me for someone who carries things.",
      answers: [
        answer(
          plain(:carry, :doer),
          "A porter arrives, and strolls off under half a tree. The pile is moved in an hour.",
        ),
      ],
    }

    :lunch => Script {
      setting: "The crew are having lunch on the keel. There's mustard in the joints.",
      overheard: [
        heard(plain(:strike, :place), "It's where the hammerer goes to work."),
        heard(plain(:cut, :place), "It's where the sawyers spend their days."),
        heard(plain(:eat, :action), "Someone says it with his mouth full."),
      ],
      request: "They need somewhere else to do that. Ask me for a place that's meant for it.",
      answers: [
        answer(
          plain(:eat, :place),
          "She sets a door across two barrels, under a roof. The crew get off your keel.",
        ),
      ],
    }

    :ribs => Script {
      setting: "The ribs are cut, and perfectly straight. So far you are building a crate.",
      overheard: [
        heard(causing(:eat, :action), "A boy is told to do it to the goat."),
        heard(plain(:burn, :action), "It's what the shavings won't do."),
        heard(causing(:burn, :action), "It's what the stoker then does to them."),
        heard(plain(:bend, :action), "The reeds are doing it in the wind."),
      ],
      request: "Oak won't bend by itself. Give the order to make it.",
      answers: [
        answer(
          causing(:bend, :action),
          "Ten people lean on each rib until it sees reason. It begins to look like a ship.",
        ),
      ],
    }

    :planks => Script {
      setting: "It has rained all week, and something is sprouting from the planks.",
      overheard: [
        heard(plain(:burn, :doer), "The crew are huddled around one."),
        heard(causing(:burn, :doer), "They're shouting at him to make it bigger."),
        heard(plain(:dry, :doer), "It hangs on the line, trying to dry out."),
      ],
      request: "Left alone, they'll take years. I want a place that makes them dry out.",
      answers: [
        answer(
          causing(:dry, :place),
          "She puts up a roof with slatted walls. In a week the planks ring like bells.",
        ),
      ],
    }

    :nails => Script {
      setting: "The planks are ready to go on, and the yard has eleven nails.",
      overheard: [
        heard(plain(:burn, :place), "A fire burns quietly there, by itself."),
        heard(causing(:cut, :tool), "It's what makes a chisel cut."),
        heard(causing(:eat, :doer), "She's the one who makes the crew eat."),
      ],
      request: "We need four thousand, and a hearth won't do. Where do we make a fire burn white hot?",
      answers: [
        answer(
          causing(:burn, :place),
          "The forge roars for three days, and the hull is nailed tight from stem to stern.",
        ),
      ],
    }

    :mast => Script {
      setting: "The mast lies beside the hull. Forty people have tried to lift it, and are lying beside it.",
      overheard: [
        heard(plain(:rise, :tool), "A painter asks for it, to get up to the deck."),
        heard(plain(:rise, :doer), "It creeps up the harbor wall twice a day."),
      ],
      request: "I need something that will make it go up. Or someone. I'm not proud.",
      answers: [
        answer(
          causing(:rise, :tool),
          "She rigs a pole, a pulley and a crank. One apprentice raises the mast, eating a bun.",
        ),
        answer(
          causing(:rise, :doer),
          "She finds the largest woman in the county, and hands her a rope. The mast goes up.",
        ),
      ],
    }

    :sail => Script {
      setting: "Two hundred yards of canvas have arrived, in strips.",
      overheard: [
        heard(plain(:sew, :tool), "The foreman says it loudly, having sat on one."),
        heard(plain(:sew, :place), "It's painted on a door at the top of the stairs."),
      ],
      request: "I've seen your buttons. Ask me for a sailmaker.",
      answers: [
        answer(
          plain(:sew, :doer),
          "The sailmaker comes down with a mouth full of pins, and the strips become a sail.",
        ),
      ],
    }

    :night => Script {
      setting: "The seams have to be caulked tonight, and it's pitch dark in the hold.",
      overheard: [
        heard(plain(:see, :doer), "He's paid to watch the sea."),
        heard(plain(:see, :place), "It's where he does it from."),
      ],
      request: "Eyes are no use down there. Ask me for a tool that will make you see.",
      answers: [
        answer(
          causing(:see, :tool),
          "She brings a lantern. You caulk every seam, and by mistake one of your sleeves.",
        ),
      ],
    }

    :rest => Script {
      setting: "After that night, the crew are too tired to sleep. One of them is varnishing his lunch.",
      overheard: [
        heard(plain(:sleep, :doer), "It hasn't opened its eyes since the keel was laid."),
      ],
      request: "Get them to sleep, and I don't care how. A tool, a place, a person: invent something.",
      answers: [
        answer(
          plain(:sleep, :tool),
          "She slings spare canvas between the posts. Soon the whole crew is swaying and snoring.",
        ),
        answer(
          plain(:sleep, :place),
          "She nails wide shelves in a shed, and files the crew away on them until morning.",
        ),
        answer(
          causing(:sleep, :action),
          "She rocks them one at a time, all forty. It's never spoken of again.",
        ),
        answer(
          causing(:sleep, :doer),
          "She fetches her uncle, who begins on the history of the nail. They drop like pears.",
        ),
        answer(
          causing(:sleep, :tool),
          "She makes up a slow tune about tar. Nobody hears the second verse.",
        ),
        answer(
          causing(:sleep, :place),
          "She calls a meeting, with an agenda. They're all asleep by item two.",
        ),
      ],
    }

    :rudder => Script {
      setting: "The rudder is carved, and has nothing to hang on.",
      overheard: [
        heard(plain(:know, :action), "An apprentice says it, and shakes his head."),
        heard(plain(:know, :doer), "She's the one he goes to ask."),
      ],
      request: "It needs iron pins, from the place where we got the nails. Do you remember what we call it?",
      reminder: Reminder {
        if_skipped: :nails,
        lead_in: "The nails came from",
        word: causing(:burn, :place),
      },
      answers: [
        answer(
          causing(:burn, :place),
          "The forge turns out two pins as thick as your arm. The rudder swings at a touch.",
        ),
      ],
    }

    :haul => Script {
      setting: "The ship has to be hauled to the slipway. Everyone pulls hard, each at a different moment.",
      overheard: [
        heard(plain(:sing, :doer), "There's one up the mast, and he knows nine verses."),
        heard(plain(:sing, :place), "It's where he learned them."),
        heard(causing(:float, :place), "It slopes down to the water, freshly greased."),
      ],
      request: "They'd pull together if they sang. Find me someone or something to make them.",
      answers: [
        answer(
          causing(:sing, :doer),
          "She stands the loudest hand on a barrel. The ship moves a yard with every chorus.",
        ),
        answer(
          causing(:sing, :tool),
          "She strings a cigar box, and strikes up. The ship moves a yard with every chorus.",
        ),
      ],
    }

    :launch => Script {
      setting: "The tide is high, the whole town is on the quay, and the goat has been given a ribbon.",
      overheard: [
        heard(plain(:float, :tool), "A child is playing with one, off a fishing net."),
        heard(plain(:float, :place), "It's full to the brim, and waiting."),
      ],
      request: "It's your ship as much as mine. Give the order to make her float.",
      answers: [
        answer(
          causing(:float, :action),
          "She knocks out the last wedge. The ship groans, slides, throws up a wall of water, and floats.",
        ),
      ],
    }
  }
}
