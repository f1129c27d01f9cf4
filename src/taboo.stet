// Letters that a drawn language mustn't spell. Editing these lists changes the languages.

// Children play this. The list is short, and only has what can be spelled without c, q, w, x or y.
// Its last line is for roots, which are printed without vowels.
const rude: List<Text> = listed("""
  abo anal anus arse ass bastard bollok boner bugger bum butt dago damn darki dik dildo dong fag
  fanni fap fart fek fuk gimp gringo hell hitler homo hore injun jap jigab jis jiz kaffir kafir kike
  klit knob kok kum kunt lesb lez milf minge mofo mong moron muff nazi negar neger negor negr nig
  nip nob nud paki pedo penis perv pimp piss porn prik pube pubi puss rape rapi sambo semen shag
  shit skank slag slut smut sod spaz sperm spik spunk tard tit tosser tranni turd vagin vulva
  fgt fk knt ngr sht
  """)

// English that the game prints, and that some yard would otherwise draw (see src/english.tests).
const english: List<Text> = listed("""
  dozen file frame gives into later life line mallet moved name rope takes tide tired undo
  """)

pub fn forbids(word: [u8]) -> Bool {
  rude.any(part => word.contains(part)) or english.any(whole => whole.bytes == word)
}

fn listed(words: Str) -> List<Text> { words.words().map(word => "{word}") }
