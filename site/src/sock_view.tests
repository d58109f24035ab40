const style_sheet: [u8] = embed "sock_view.css"

// The page's tests read a sock's colors and shapes from its markup, which a style could overrule.
test "the style sheet only draws lines around a sock's parts, and can't repaint or move one" {
  var properties = Set<Text>()
  for rule in style_sheet.utf8_lossy().split('}') {
    (selector, some(declarations)) = rule.cut('{') else continue
    if selector.trim() == ".shadow" or selector.trim().starts_with(".ring") { continue }
    for line in declarations.split(';') {
      if not line.is_blank() { properties.add(line.cut(':').0.trim()) }
    }
  }

  expect properties == Set.of(["stroke", "stroke-width", "stroke-linejoin", "pointer-events"])
}
