const style_sheet: [u8] = embed "sock_view.css"

// The page's tests read a sock's colors and shapes from its markup, which a style could overrule.
test "the style sheet only draws lines around a sock's parts, and can't repaint or move one" {
  var properties = Set<Text>()
  for rule in style_sheet.utf8_lossy().split('}') {
    (selector, some(declarations)) = rule.cut('{') else continue
    if selector.trim() == ".shadow" or selector.trim().starts_with(".ring") { continue }
    for line in declarations.split(';') {
      if not line.is_blank() { properties.add(line.cut(':').0.trim()) }
    }
  }

  expect properties == Set.of(["stroke", "stroke-width", "stroke-linejoin", "pointer-events"])
}

const page_styles: Str = embed "../style.css"
const sources: [(Str, Str)] = embed "../src/"

// test/pixels.mjs looks at what's really drawn, but not in every state or every kind of window.
test "no other style sheet has a rule that could reach a sock's parts and set their fill" {
  // A view's own sheet reaches only that view's elements, unless a rule says :global.
  var rules = page_styles.split('}').list()
  for (name, text) in sources {
    if not name.ends_with(".css") { continue }
    for rule in text.split('}') {
      if rule.contains(":global") { rules.push(rule) }
    }
  }

  expect rules.any(rule => rule.contains(":global"))
  expect rules.filter(rule => rule.lower_ascii().replace(" ", "").contains("fill:")) == []
}
