import server/scenarios { becomes_true, run_command, start_command }

test "each line is answered before the next is typed" with scenarios {
  scenarios.run(main, autostart: false, () => {
    game = start_command("")
    expect becomes_true(1s, () => game.stdout().contains("THREE LETTERS BUILD A SHIP"))
    game.type_text("mizaluf\n")
    expect becomes_true(1s, () => game.stdout().contains("a needle"))
    game.type_text("quit\n")
    expect game.wait_for_exit(1s) == 0
  })
}

test "the game ends quietly when the input does" with scenarios {
  scenarios.run(main, autostart: false, () => {
    result = run_command("", input: "kadar\r\nmizaluf")
    expect result.exit_code == 0 and result.stderr == ""
    expect result.stdout.contains("an apple") and result.stdout.contains("a needle")
  })
}

test "the program prints the session's replies and nothing else, until it's over" with scenarios {
  lines = ["mikadur", "", "oven", "grid", "split torib", "nommil", "torib", "words", "quit"]
  var session = Session.new()
  var stdout = session.opening()
  for line in lines { stdout.add(session.respond(line)) }

  scenarios.run(main, autostart: false, () => {
    result = run_command("", input: "{lines.join("\n")}\nnumela\n")
    expect result.exit_code == 0 and result.stderr == ""
    expect result.stdout == stdout
  })
}

test "--yard starts that yard, and yard 1 is the default" with scenarios {
  (args, yard) = each(("", 1), ("--yard 1", 1), ("--yard 7", 7), ("--yard=999", 999))
  var session = Session.new(yard)
  stdout = session.opening() + session.respond("mikadur")

  scenarios.run(main, autostart: false, () => {
    result = run_command(args, input: "mikadur\n")
    expect result.exit_code == 0 and result.stderr == "" and result.stdout == stdout
  })
}

test "--job starts at that job, before or after --yard" with scenarios {
  (args, yard, start) = each(
    ("--job 1", 1, Job.keel),
    ("--job 4", 1, Job.ribs),
    ("--job 4 --yard 7", 7, Job.ribs),
    ("--yard 7 --job 4", 7, Job.ribs),
    ("--yard=999 --job=13", 999, Job.launch),
  )
  var session = Session.new(yard, start)
  stdout = session.opening() + session.respond("words")

  scenarios.run(main, autostart: false, () => {
    result = run_command(args, input: "words\n")
    expect result.exit_code == 0 and result.stderr == "" and result.stdout == stdout
  })
}

test "a wrong number or an unknown argument gets a message, and starts no game" with scenarios {
  (args, named) = each(
    ("--yard 0", "yard"),
    ("--yard 1000", "yard"),
    ("--yard seven", "yard"),
    ("--yard -1", "yard"),
    ("--yard 7.5", "yard"),
    ("--yard 99999999999999999999", "yard"),
    ("--yard", "yard"),
    ("--yard 0 --yard 3", "yard"),
    ("--job 0", "--job: has to be from 1 to 13"),
    ("--job 14", "--job: has to be from 1 to 13"),
    ("--job ribs", "job"),
    ("--job -1", "job"),
    ("--job 4.5", "job"),
    ("--job 99999999999999999999", "job"),
    ("--job", "job"),
    ("--job 4 --job 4", "--job was given twice"),
    ("--job 2 --yard 7 --job 3", "--job was given twice"),
    ("--job 4 --yard 0", "yard"),
    ("--dock 7", "--dock"),
    ("7", "operands"),
    ("--yard 7 8", "operands"),
  )
  scenarios.run(main, autostart: false, () => {
    result = run_command(args, input: "quit\n")
    expect result.exit_code == 2 and result.stdout == "" and result.stderr.contains(named)
  })
}

test "--help describes the options, and starts no game" with scenarios {
  scenarios.run(main, autostart: false, () => {
    result = run_command("--help", input: "quit\n")
    expect result.exit_code == 0 and result.stderr == ""
    expect result.stdout.contains("--yard N") and result.stdout.contains("1 to 999")
    expect result.stdout.contains("--job N") and result.stdout.contains("1 to 13")
    expect not result.stdout.contains("Keel")
  })
}

fn expect_printed(args: Str, input: Str, expected: [u8]) {
  scenarios.run(main, autostart: false, () => {
    result = run_command(args, input: input)
    expect result.exit_code == 0 and result.stdout == expected.utf8_lossy()
  })
}

// The owner gave these games, to the letter.
const first_job: [u8] = embed "golden/first_job.txt"
const launch: [u8] = embed "golden/launch.txt"
const early_word: [u8] = embed "golden/early_word.txt"
const two_jobs: [u8] = embed "golden/two_jobs.txt"
const yard_7: [u8] = embed "golden/yard_7.txt"

test "the game prints just what its owner asked for" with scenarios {
  (args, input, expected) = each(
    ("", "mikadar\nsplit husseka\nhint\nmikadur\nquit\n", first_job),
    (
      "--yard 1",
      "mikadur\ntorib\nnumela\ngallav\nhusseka\nruggeza\nvorrin\nzolif\nmitavvul\nsuneza\nsmidja\n"
        + "miyaddul\npallam\n",
      launch,
    ),
    ("--job 1", "torib\nship\nquit\n", early_word),
    ("--job 1 --yard 1", "mikadur\ntorib\n", two_jobs),
    ("--yard 7", "rahazag\nlinaz\nkotos\nexit\n", yard_7),
  )
  expect_printed(args, input, expected)
}

const rudder_after_forge: [u8] = embed "golden/rudder_after_forge.txt"
const rudder_again: [u8] = embed "golden/rudder_again.txt"
const rudder_after_nails: [u8] = embed "golden/rudder_after_nails.txt"

test "the rudder reads as its owner asked, after the forge's word has been said" with scenarios {
  (args, input, expected) = each(
    ("--job 7", "ruggeza\nvorrin\nzolif\nmitavvul\nsuneza\n", rudder_after_forge),
    ("--job 10", "smidja\nsuneza\njob\nruggeza\n", rudder_again),
    ("--job 6", "ruggeza\nvorrin\nzolif\nmitavvul\nsuneza\njob\n", rudder_after_nails),
  )
  expect_printed(args, input, expected)
}

const hints_yard_3: [u8] = embed "golden/hints_yard_3.txt"
const hint_yard_2: [u8] = embed "golden/hint_yard_2.txt"
const hint_lantern: [u8] = embed "golden/hint_lantern.txt"
const hints_planks: [u8] = embed "golden/hints_planks.txt"

test "the hints read as their owner asked, after a word has been tried early" with scenarios {
  (args, input, expected) = each(
    ("--yard 3 --job 7", "vusozar\ngavofihar\nhint\nhint\nhint\n", hints_yard_3),
    ("--yard 2", "datezelif\npezalir\nhint\n", hint_yard_2),
    ("--job 8", "mitavul\nzolif\nhint\n", hint_lantern),
    ("", "huseka\nmikadur\ntorib\nnumela\ngallav\nhint\nhint\nwords\n", hints_planks),
  )
  expect_printed(args, input, expected)
}

test "job 4 of yard 7 reads the same, whether it's reached or started at" with scenarios {
  (_, some(rest)) = yard_7.cut_bytes("--- 4 of 13: Ribs") else panic("the ribs are reached")
  ribs = rest.cut_bytes("\n\n\n").0.utf8_lossy()
  scenarios.run(main, autostart: false, () => {
    opening = run_command("--job 4 --yard 7").stdout
    expect opening.contains("This is yard 7, which has a language of its own.")
    expect opening.ends_with(
      "--- 4 of 13: Ribs{ribs}\n\n  Type a word to say it, or type help.\n\n"
    )
  })
}

test "the options that quit gives lead back to the same job, in the same language" with scenarios {
  yard = each(1, 7, 999)
  language = yards.language_of(yard)
  scenarios.run(main, autostart: false, () => {
    // Each sitting does one job, and the next is started just as it says.
    var args = "--yard {yard}", left = ""
    for job in Job.all {
      answer = language.spell(job.script().answers[0].word)
      printed = run_command(args, input: "job\n{answer}\njob\nquit\n").stdout
      replies = printed.split_text("\n\n\n").list()
      if job != :keel { expect replies[1] == left }
      (_, some(options)) = printed.cut_text("To go on from this job, start the game with ") else {
        expect job == :launch and printed.contains("The ship sails on the evening tide.")
        break
      }

      left = replies[3]
      args = options.trim_end().trim_suffix(".")
    }
  })
}
