// What each word means in a shipyard, and what the shipwright does when she hears it.
import ./grammar { Pattern, Shape }
import ./lexicon { Idea, Language, Word }

pub type Standing =
  | everyday  // the yard already has a word for this
  | useful    // nobody has said it before, and the yard will adopt it
  | curious   // nobody has said it before, and nobody will need to again

// A scene has to make sense at any stage of the building, since any word can be said at any time.
pub data Sense { standing: Standing, gloss: Str, scene: Str }

pub fn sense(word: Word) -> Sense {
  if word.pattern.is_causing {
    causing_sense(word.idea, word.pattern.shape)
  } else {
    plain_sense(word.idea, word.pattern.shape)
  }
}

// Returns the yard's word with its meaning, such as "kadar (to cut)".
pub fn glossed(language: Language, word: Word) -> Text {
  "{language.spell(word)} ({sense(word).gloss})"
}

// Returns what the root and pattern say between them, such as "a tool for cutting".
pub fn literal_meaning(word: Word) -> Text { phrase(word.pattern, verb_for(word.idea)) }

// Returns what the pattern says by itself, such as "a tool for doing".
pub fn pattern_meaning(pattern: Pattern) -> Text {
  phrase(pattern, verb("do", "does", "doing", "something"))
}

fn phrase(pattern: Pattern, verb: Verb) -> Text {
  caused = "{verb.subject} {verb.base}"
  match (pattern.shape, pattern.is_causing) {
    (:action, false) => "to {verb.base}"
    (:doer, false) => "one that {verb.present}"
    (:tool, false) => "a tool for {verb.gerund}"
    (:place, false) => "a place for {verb.gerund}"
    (:action, true) => "to make {caused}"
    (:doer, true) => "one that makes {caused}"
    (:tool, true) => "a tool for making {caused}"
    (:place, true) => "a place for making {caused}"
  }
}

pub data Verb { base: Str, present: Str, gerund: Str, subject: Str }

fn verb(base: Str, present: Str, gerund: Str, subject: Str) -> Verb {
  Verb { base, present, gerund, subject }
}

pub table verb_for(idea: Idea) -> Verb {
  :strike => verb("strike", "strikes", "striking", "something")
  :cut    => verb("cut", "cuts", "cutting", "something")
  :carry  => verb("carry", "carries", "carrying", "someone")
  :eat    => verb("eat", "eats", "eating", "someone")
  :burn   => verb("burn", "burns", "burning", "something")
  :bend   => verb("bend", "bends", "bending", "something")
  :dry    => verb("dry out", "dries out", "drying out", "something")
  :rise   => verb("rise", "rises", "rising", "something")
  :sew    => verb("sew", "sews", "sewing", "someone")
  :see    => verb("see", "sees", "seeing", "someone")
  :sleep  => verb("sleep", "sleeps", "sleeping", "someone")
  :sing   => verb("sing", "sings", "singing", "someone")
  :float  => verb("float", "floats", "floating", "something")
  :know   => verb("know", "knows", "knowing", "someone")
}

fn everyday(gloss: Str, scene: Str) -> Sense { Sense { standing: :everyday, gloss, scene } }
fn useful(gloss: Str, scene: Str) -> Sense { Sense { standing: :useful, gloss, scene } }
fn curious(gloss: Str, scene: Str) -> Sense { Sense { standing: :curious, gloss, scene } }

fn plain_sense(idea: Idea, shape: Shape) -> Sense {
  match (idea, shape) {
    (:strike, :action) =>
      everyday("to strike", "She strikes the nearest post. It seems to do her good.")
    (:strike, :doer) =>
      everyday("a hammerer", "She fetches a man with one arm much thicker than the other.")
    (:strike, :tool) =>
      everyday("a mallet", "She hands you a mallet, and moves her thumbs well away.")
    (:strike, :place) =>
      everyday("an anvil", "She walks you to the anvil, since it won't come to you.")

    (:cut, :action) =>
      everyday("to cut", "She cuts an apple in two, and gives you the smaller half.")
    (:cut, :doer) =>
      everyday("a sawyer", "A sawyer comes over, shedding sawdust from his eyebrows.")
    (:cut, :tool) => everyday("a saw", "She brings you a saw as long as you are.")
    (:cut, :place) =>
      everyday("a sawpit", "She shows you the sawpit. The junior sawyer stands underneath.")

    (:carry, :action) =>
      everyday("to carry", "She picks you up, carries you six paces, and puts you down.")
    (:carry, :doer) => everyday("a porter", "A porter arrives, and looks you over for a handle.")
    (:carry, :tool) =>
      useful("a wheelbarrow", "She bolts a wheel to a crate. The porters gather in silence.")
    (:carry, :place) =>
      everyday("a gangway", "She lays a plank over a puddle. A queue forms at once.")

    (:eat, :action) => everyday("to eat", "She eats your lunch, and thanks you for the suggestion.")
    (:eat, :doer) => curious("the goat", "She leads out the yard's goat. It is finishing a rope.")
    (:eat, :tool) => everyday("a spoon", "She pulls a spoon out of her boot, and wipes it for you.")
    (:eat, :place) =>
      useful("a mess hall", "She sets a door across two barrels, under a roof, with benches.")

    (:burn, :action) => everyday("to burn", "She holds up a shaving, and you both watch it burn.")
    (:burn, :doer) => everyday("a fire", "She brings you a small fire on a shovel.")
    (:burn, :tool) => everyday("firewood", "She brings an armful of last week's mistakes.")
    (:burn, :place) => everyday("a hearth", "She shows you the hearth, and the cat that owns it.")

    (:bend, :action) =>
      everyday("to bend, as a reed does", "She bows from the waist. Something clicks.")
    (:bend, :doer) =>
      everyday("a willow", "She brings a willow wand, which nods at everything you say.")
    (:bend, :tool) =>
      useful("a hinge", "She pins two iron leaves together. At last the gate will open.")
    (:bend, :place) => curious("an elbow", "She thinks for a while, and then offers you her elbow.")

    (:dry, :action) =>
      everyday("to dry out", "She stands in the sun with her arms out, steaming a little.")
    (:dry, :doer) =>
      everyday("the washing", "She brings you the washing: eleven socks, no two alike.")
    (:dry, :tool) =>
      useful("a towel", "She hems a square of flannel. Until now they've used the cat.")
    (:dry, :place) =>
      curious("a sunny rock", "She shows you a warm rock. The cormorant on it won't budge.")

    (:rise, :action) =>
      everyday("to rise", "She rises on tiptoe, and stays there as long as she can.")
    (:rise, :doer) =>
      everyday("the tide", "She points at the tide. \"It's coming. You'll have to wait.\"")
    (:rise, :tool) => everyday("a ladder", "She brings a ladder, with most of its rungs.")
    (:rise, :place) =>
      everyday("a staircase", "She shows you the stairs, and which one not to trust.")

    (:sew, :action) =>
      everyday("to sew", "She sews your loose button on, with you still behind it.")
    (:sew, :doer) => everyday("a sailmaker", "The sailmaker comes down, with a mouth full of pins.")
    (:sew, :tool) => everyday("a needle", "She brings a needle that you could moor a dinghy to.")
    (:sew, :place) =>
      everyday("a sail loft", "She takes you up to the sail loft. Boots off, please.")

    (:see, :action) => everyday("to see", "She looks at you for some time. She has seen worse.")
    (:see, :doer) =>
      everyday("a lookout", "The lookout is already here. He saw that you'd be asking.")
    (:see, :tool) =>
      useful("a spyglass", "She fits two lenses in a tube, and the far shore jumps closer.")
    (:see, :place) =>
      everyday("a watchtower", "She takes you up the tower. From here the yard looks tidy.")

    (:sleep, :action) =>
      everyday("to sleep", "She falls asleep standing up, for exactly one minute.")
    (:sleep, :doer) => everyday("the cat", "She brings you the cat, which doesn't notice.")
    (:sleep, :tool) =>
      useful("a hammock", "She slings spare canvas between two posts. Someone is in it.")
    (:sleep, :place) =>
      useful("a bunkhouse", "She nails wide shelves in a shed, and puts a blanket on each.")

    (:sing, :action) => everyday("to sing", "She sings one verse. The gulls leave.")
    (:sing, :doer) =>
      everyday("a singer", "A rigger steps up, and has to be stopped after nine verses.")
    (:sing, :tool) =>
      curious("a throat", "She opens her mouth wide and points. \"You have your own.\"")
    (:sing, :place) =>
      everyday("a tavern", "She walks you to the tavern door, and firmly back again.")

    (:float, :action) =>
      everyday("to float", "She lies back in the harbor, hands folded, and drifts a bit.")
    (:float, :doer) =>
      everyday("a ship", "She points at a ship far out. \"One of mine. So is the one behind.\"")
    (:float, :tool) => everyday("a cork float", "She tosses you a cork float off a fishing net.")
    (:float, :place) => everyday("the harbor", "She brings you some of the harbor in a bucket.")

    (:know, :action) => everyday("to know", "She taps the side of her nose.")
    (:know, :doer) =>
      everyday("the shipwright", "She walks off, turns around, and brings you herself.")
    (:know, :tool) =>
      useful("a plan", "She draws the ship on paper. Until now it was all in her head.")
    (:know, :place) =>
      curious("a head", "She knocks gently on your head, and listens. \"Filling up.\"")
  }
}

fn causing_sense(idea: Idea, shape: Shape) -> Sense {
  match (idea, shape) {
    (:strike, :action) =>
      curious("to knock together", "She knocks two apprentices' heads together, gently.")
    (:strike, :doer) =>
      useful("a bell ringer", "She appoints a boy to ring the hours. Lunch is now on time.")
    (:strike, :tool) =>
      useful("a bell rope", "She ties a rope to the clapper. They used to throw stones.")
    (:strike, :place) =>
      curious("a belfry", "She builds a very small belfry. A very small bat moves in.")

    (:cut, :action) =>
      everyday("to sharpen", "She sharpens a chisel until it can split a hair, and does.")
    (:cut, :doer) =>
      useful("a saw sharpener", "She gives a girl a file and a stool. The saws stop screaming.")
    (:cut, :tool) => everyday("a whetstone", "She brings a whetstone, worn as hollow as a spoon.")
    (:cut, :place) =>
      useful("a grinding shop", "She moves the grindstone to a hut, away from everyone's teeth.")

    (:carry, :action) =>
      everyday("to load", "She loads you with planks until you can't see who's laughing.")
    (:carry, :doer) => everyday("a foreman", "The foreman arrives, carrying nothing.")
    (:carry, :tool) =>
      useful("a pack saddle", "She straps a frame on the donkey, whose easy years are over.")
    (:carry, :place) =>
      everyday("a loading quay", "She shows you the quay. Don't stand still, or you'll be cargo.")

    (:eat, :action) => everyday("to feed", "She feeds you a pickled herring, head first.")
    (:eat, :doer) => everyday("a cook", "The cook comes out, and asks who has been complaining.")
    (:eat, :tool) =>
      useful("a dinner gong", "She hangs up a pan and hits it. You survive the stampede.")
    (:eat, :place) =>
      everyday("a kitchen", "She opens the kitchen door. A turnip flies out. She shuts it.")

    (:burn, :action) =>
      everyday("to kindle", "She kindles a heap of shavings, rather near the other shavings.")
    (:burn, :doer) =>
      everyday("a stoker", "The stoker comes over, looking surprised. He has no eyebrows.")
    (:burn, :tool) =>
      useful("a bellows", "She stitches two boards to a bag. The stoker gets his breath back.")
    (:burn, :place) => everyday("a forge", "She takes you to the forge, where it's always August.")

    (:bend, :action) =>
      everyday("to bend something", "She bends an iron bar across her knee, holding your eye.")
    (:bend, :doer) => curious("a king", "She sends for the king, before whom all bend. He's busy.")
    (:bend, :tool) =>
      useful("a clamp", "She builds a screw clamp, and frees the boy who held the plank.")
    (:bend, :place) =>
      useful("a steam box", "She pipes a kettle into a long box. Oak comes out like noodles.")

    (:dry, :action) =>
      everyday("to dry something", "She dries your hair with a sack. It hadn't been wet.")
    (:dry, :doer) => curious("the wind", "She opens the gate, and lets in the east wind.")
    (:dry, :tool) => useful("a mop", "She ties rope ends to a stick, and hands it to the youngest.")
    (:dry, :place) =>
      useful("a drying shed", "She puts up a roof with slatted walls, for the wind to work in.")

    (:rise, :action) =>
      everyday("to hoist", "She hoists you by your belt, and makes the rope fast.")
    (:rise, :doer) =>
      useful("a hoister", "She picks her heaviest hand, and gives him a rope to lean on.")
    (:rise, :tool) => useful("a crane", "She rigs a pole, a pulley and a crank. Up goes the anvil.")
    (:rise, :place) =>
      curious("a bakery", "She takes you to the baker's, and you both watch the dough.")

    (:sew, :action) =>
      curious("to make someone sew", "She rips the foreman's sleeve off, and hands him a needle.")
    (:sew, :doer) => curious(
      "a nail that sticks out",
      "She shows you the nail that has torn every pair of trousers here.",
    )
    (:sew, :tool) =>
      useful("a sewing pattern", "She cuts a sail's shape in card. Now two sails can match.")
    (:sew, :place) =>
      curious("a bramble patch", "She shows you the brambles. Nobody leaves without mending.")

    (:see, :action) => everyday("to show", "She shows you a scar, and then the adze that did it.")
    (:see, :doer) =>
      useful("a harbor pilot", "She hires a woman who knows each rock, having hit them all.")
    (:see, :tool) => everyday("a lantern", "She brings a lantern, and the moth that goes with it.")
    (:see, :place) =>
      useful("a lighthouse", "She has a lamp put on the headland. The wreckers are furious.")

    (:sleep, :action) =>
      everyday("to lull", "She rocks you and hums. You lose a quarter of an hour.")
    (:sleep, :doer) =>
      useful("a bore", "She fetches her uncle, who begins on the history of the nail.")
    (:sleep, :tool) =>
      useful("a lullaby", "She makes up a slow tune about tar. The foreman keels over.")
    (:sleep, :place) =>
      useful("a committee room", "She shows you where the harbor board meets. Tread softly.")

    (:sing, :action) =>
      curious("to make someone sing", "She treads on the foreman's foot. He hits a fine high C.")
    (:sing, :doer) =>
      useful("a shanty leader", "She stands the loudest hand on a barrel. The rest join in.")
    (:sing, :tool) =>
      useful("a fiddle", "She strings a cigar box. Nobody can keep from the chorus.")
    (:sing, :place) =>
      curious("a bath", "She fills a tub with hot water. You're singing before you know it.")

    (:float, :action) => everyday("to launch", "She sets a wood chip on the water, and salutes it.")
    (:float, :doer) =>
      curious("the sea", "She waves at the sea. \"Does it for nothing, and never stops.\"")
    (:float, :tool) => useful("a life belt", "She sews corks into a ring. Nobody here can swim.")
    (:float, :place) =>
      everyday("a slipway", "She shows you the slipway. It's greased, as you find out.")

    (:know, :action) =>
      everyday("to teach", "She teaches you a knot. It takes you both an hour to undo.")
    (:know, :doer) =>
      everyday("a teacher", "She brings you a mirror. \"I've only been fetching things.\"")
    (:know, :tool) =>
      useful("a dictionary", "She looks at your notebook, and orders a dozen copies.")
    (:know, :place) =>
      curious("a school", "She spreads her arms at the whole yard. \"You're standing in it.\"")
  }
}
