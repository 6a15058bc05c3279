test "the gallery has eight pictures of each kind, and players in the last" {
  svg = gallery(each(1, Int.max_value())).text()
  expect svg.starts_with("<svg ") and svg.ends_with("</svg>")
  for kind in Kind.all { expect svg.count(color(kind)) == 8 }
  expect svg.count("gap 30") == 4 and svg.count("gap 50") == 4
  expect svg.count(player_color) == 4 * 10
}
