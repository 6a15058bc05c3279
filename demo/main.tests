import server/scenarios { CommandResult, run_command }

test "the gallery has eight pictures of each kind, and players in the last" {
  svg = gallery(each(1, Int.max_value())).text()
  expect svg.starts_with("<svg ") and svg.ends_with("</svg>")
  for kind in Kind.all { expect svg.count(color(kind)) == 8 }
  expect svg.count("gap 30") == 4 and svg.count("gap 50") == 4
  expect svg.count(player_color) == 4 * 10
}

test "the gallery's seed is 1 unless one is given" with scenarios {
  scenarios.run(main, () => {
    expect run_command("1") == CommandResult { stdout: "{gallery(1).text()}\n" }
    expect run_command("") == run_command("1")
  })
}

test "the gallery refuses anything but one number" with scenarios {
  arguments = each("x", "1 2")
  scenarios.run(main, () => {
    expect run_command(arguments)
      == CommandResult { exit_code: 2, stderr: "usage: gallery [SEED] > gallery.svg\n" }
  })
}
