import server/scenarios { becomes_true, run_command, start_command }

test "each line is answered before the next is typed" with scenarios {
  scenarios.run(main, autostart: false, () => {
    game = start_command("")
    expect becomes_true(1s, () => game.stdout().contains("THREE LETTERS BUILD A SHIP"))
    game.type_text("mizaluf\n")
    expect becomes_true(1s, () => game.stdout().contains("a needle"))
    game.type_text("quit\n")
    expect game.wait_for_exit(1s) == 0
  })
}

test "the game ends quietly when the input does" with scenarios {
  scenarios.run(main, autostart: false, () => {
    result = run_command("", input: "kadar\r\nmizaluf")
    expect result.exit_code == 0 and result.stderr == ""
    expect result.stdout.contains("an apple") and result.stdout.contains("a needle")
  })
}

test "the program prints the session's replies and nothing else, until it's over" with scenarios {
  lines = ["mikadur", "", "oven", "grid", "split torib", "nommil", "torib", "words", "quit"]
  var session = Session.new()
  var stdout = session.opening()
  for line in lines { stdout.add(session.respond(line)) }

  scenarios.run(main, autostart: false, () => {
    result = run_command("", input: "{lines.join("\n")}\nnumela\n")
    expect result.exit_code == 0 and result.stderr == ""
    expect result.stdout == stdout
  })
}
