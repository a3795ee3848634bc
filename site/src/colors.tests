const style_sheet: [u8] = embed "../style.css"

test "style.css has the same colors as the canvases" {
  for (name, color) in [
    ("gold", Text(of_side(:home))),
    ("teal", Text(of_side(:away))),
    ("danger", danger),
    ("trouble", trouble),
    ("cream", cream),
    ("night", night),
  ] {
    expect style_sheet.contains("--{name}: {color};")
  }
}
