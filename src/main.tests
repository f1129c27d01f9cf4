import server/scenarios { becomes_true, run_command, start_command }
import ./playing { first_answer }

test "each line is answered before the next is typed" with scenarios {
  scenarios.run(main, autostart: false, () => {
    game = start_command("")
    expect becomes_true(1s, () => game.stdout().contains("THREE LETTERS BUILD A SHIP"))
    game.type_text("mizaluf\n")
    expect becomes_true(1s, () => game.stdout().contains("a needle"))
    game.type_text("quit\n")
    expect game.wait_for_exit(1s) == 0
  })
}

test "the game ends quietly when the input does" with scenarios {
  scenarios.run(main, autostart: false, () => {
    result = run_command("", input: "kadar\r\nmizaluf")
    expect result.exit_code == 0 and result.stderr == ""
    expect result.stdout.contains("an apple") and result.stdout.contains("a needle")
  })
}

test "the program prints the session's replies and nothing else, until it's over" with scenarios {
  lines = ["mikadur", "", "oven", "grid", "split torib", "nommil", "torib", "words", "quit"]
  var session = Session.new()
  var stdout = session.opening()
  for line in lines { stdout.add(session.respond(line)) }

  scenarios.run(main, autostart: false, () => {
    result = run_command("", input: "{lines.join("\n")}\nnumela\n")
    expect result.exit_code == 0 and result.stderr == ""
    expect result.stdout == stdout
  })
}

test "--yard starts that yard, and yard 1 is the default" with scenarios {
  (args, yard) = each(("", 1), ("--yard 1", 1), ("--yard 7", 7), ("--yard=999", 999))
  var session = Session.new(yard)
  stdout = session.opening() + session.respond("mikadur")

  scenarios.run(main, autostart: false, () => {
    result = run_command(args, input: "mikadur\n")
    expect result.exit_code == 0 and result.stderr == "" and result.stdout == stdout
  })
}

test "--job starts at that job, before or after --yard" with scenarios {
  (args, yard, start) = each(
    ("--job 1", 1, Job.keel),
    ("--job 4", 1, Job.ribs),
    ("--job 4 --yard 7", 7, Job.ribs),
    ("--yard 7 --job 4", 7, Job.ribs),
    ("--yard=999 --job=13", 999, Job.launch),
  )
  var session = Session.new(yard, start)
  stdout = session.opening() + session.respond("words")

  scenarios.run(main, autostart: false, () => {
    result = run_command(args, input: "words\n")
    expect result.exit_code == 0 and result.stderr == "" and result.stdout == stdout
  })
}

test "a wrong number or an unknown argument gets a message, and starts no game" with scenarios {
  (args, named) = each(
    ("--yard 0", "yard"),
    ("--yard 1000", "yard"),
    ("--yard seven", "yard"),
    ("--yard -1", "yard"),
    ("--yard 7.5", "yard"),
    ("--yard 99999999999999999999", "yard"),
    ("--yard", "yard"),
    ("--yard 0 --yard 3", "yard"),
    ("--job 0", "--job: has to be from 1 to 13"),
    ("--job 14", "--job: has to be from 1 to 13"),
    ("--job ribs", "job"),
    ("--job -1", "job"),
    ("--job 4.5", "job"),
    ("--job 99999999999999999999", "job"),
    ("--job", "job"),
    ("--job 4 --job 4", "--job was given twice"),
    ("--job 2 --yard 7 --job 3", "--job was given twice"),
    ("--job 4 --yard 0", "yard"),
    ("--dock 7", "--dock"),
    ("7", "operands"),
    ("--yard 7 8", "operands"),
  )
  scenarios.run(main, autostart: false, () => {
    result = run_command(args, input: "quit\n")
    expect result.exit_code == 2 and result.stdout == "" and result.stderr.contains(named)
  })
}

test "--help describes the options, and starts no game" with scenarios {
  scenarios.run(main, autostart: false, () => {
    result = run_command("--help", input: "quit\n")
    expect result.exit_code == 0 and result.stderr == ""
    expect result.stdout.contains("--yard N") and result.stdout.contains("1 to 999")
    expect result.stdout.contains("--job N") and result.stdout.contains("1 to 13")
    expect not result.stdout.contains("Keel")
  })
}

// The owner gave these games, to the letter. To add one, put a file in the folder. Its first line
// is the command, a line that starts with ">" is typed, and every other line is printed.
const transcripts: [(Str, Str)] = embed "golden/"

fn transcript(name: Str) -> Str {
  transcripts.first_where(((file, _)) => file == name)?.1 else panic("there's no such transcript")
}

fn expect_printed(args: Str, input: Str, printed: Str) {
  result = run_command(args, input: input)
  expect result.exit_code == 0 and result.stdout == printed
}

test "the game prints just what each transcript shows" with scenarios {
  name = each(transcripts.map(((file, _)) => file))
  lines = transcript(name).lines()
  args = lines[0].strip_prefix("$ tmp/main") else panic("a transcript starts with its command")
  scenarios.run(main, autostart: false, () => {
    var input = "", printed = ""
    for line in lines[1..] {
      if line.starts_with(">") {
        expect_printed(args, input, printed)
        input.add("{line[1..].trim_prefix(" ")}\n")
      } else {
        printed.add("{line}\n")
      }
    }

    expect_printed(args, input, printed)
  })
}

test "job 4 of yard 7 reads the same, whether it's reached or started at" with scenarios {
  played = transcript("three_jobs_in_yard_7_then_the_way_back.txt")
  (_, some(rest)) = played.cut_text("--- 4 of 13: Ribs") else panic("the ribs are reached")
  ribs = rest.cut_text("\n\n>").0
  scenarios.run(main, autostart: false, () => {
    opening = run_command("--job 4 --yard 7").stdout
    expect opening.contains("This is yard 7, which has a language of its own.")
    expect opening.ends_with(
      "--- 4 of 13: Ribs{ribs}\n\n  Type a word to say it, or type help.\n\n"
    )
  })
}

test "the options that quit gives lead back to the same job, in the same language" with scenarios {
  yard = each(1, 7, 999)
  language = yards.language_of(yard)
  scenarios.run(main, autostart: false, () => {
    // Each sitting does one job, and the next is started just as it says.
    var args = "--yard {yard}", left = ""
    for job in Job.all {
      answer = language.spell(first_answer(job))
      printed = run_command(args, input: "job\n{answer}\njob\nquit\n").stdout
      replies = printed.split_text("\n\n\n").list()
      if job != :keel { expect replies[1] == left }
      (_, some(options)) = printed.cut_text("To go on from this job, start the game with ") else {
        expect job == :launch and printed.contains("The ship sails on the evening tide.")
        break
      }

      left = replies[3]
      args = options.trim_end().trim_suffix(".")
    }
  })
}
