test "the gallery has six pictures of each kind" {
  svg = gallery(each(1, Int.max_value())).text()
  expect svg.starts_with("<svg ") and svg.ends_with("</svg>")
  for kind in Kind.all { expect svg.count(color(kind)) == 6 }
}
