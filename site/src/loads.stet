// The loads of laundry. All of a load's socks are the same wool, and their cuffs, heels and toes
// share three yarns, so that no part is easier to check than another.
import ./patterns { Pattern }
import ./sock { Feature, Sock, Style }

pub table Yarn | color: Literal {
  white        | "#fffdf6"
  lemon        | "#fff1a1"
  mint         | "#d9fbe8"
  red          | "#e5503a"
  teal         | "#12968f"
  orange       | "#e56f1e"
  blue         | "#3488d8"
  pink         | "#e5468a"
  navy         | "#243067"
  plum         | "#561f5c"
  brown        | "#52301f"
  black        | "#34313d"
}

pub table Load | title: Str    | wool: Literal | dye: Literal {
  blues        | "The blues"   | "#8ec3ea"     | "#3470ad"
  pinks        | "The pinks"   | "#f6afbc"     | "#bd3f67"
  greens       | "The greens"  | "#9bcf9f"     | "#2f7553"
  yellows      | "The yellows" | "#f7cb5c"     | "#b0621b"
  lilacs       | "The lilacs"  | "#bfade9"     | "#5f46a8"
}

// Each load has a light yarn, a middling one and a dark one, for eyes that can't rely on hue.
table yarns_of(load: Load) -> [Yarn; 3] {
  :blues   => [:white, :red, :navy]
  :pinks   => [:lemon, :teal, :plum]
  :greens  => [:white, :orange, :brown]
  :yellows => [:white, :blue, :black]
  :lilacs  => [:mint, :pink, :navy]
}

table patterns_of(load: Load) -> [Pattern; 3] {
  :blues   => [:stripes, :dots, :checks]
  :pinks   => [:hearts, :stripes, :zigzags]
  :greens  => [:zigzags, :diamonds, :stripes]
  :yellows => [:stars, :checks, :zigzags]
  :lilacs  => [:crosses, :stripes, :dots]
}

pub fn Load.yarn(self, style: Style) -> Yarn { yarns_of(self)[style] }

pub fn Load.pattern(self, style: Style) -> Pattern { patterns_of(self)[style] }

// Socks that differ in a feature are never given the same yarn or pattern for it.
pub proof fn styles_look_different(load: Load, a: Style, b: Style) {
  claim (load.yarn(a) == load.yarn(b)) == (a == b)
  claim (load.pattern(a) == load.pattern(b)) == (a == b)
}

// A word such as "red" or "stripes".
pub fn Load.word_for(self, sock: Sock, feature: Feature) -> Text {
  style = sock.style(feature)
  if feature == :pattern { @pattern(style).name } else { @yarn(style).name }
}

pub fn Load.describe(self, sock: Sock) -> Text {
  (cuff, heel, toe) = (@yarn(sock.cuff), @yarn(sock.heel), @yarn(sock.toe))
  "{cuff.name} cuff, {heel.name} heel, {toe.name} toe, {@pattern(sock.pattern).name}"
}
