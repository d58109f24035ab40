// What a sock is, and the ways in which two socks can differ.

pub type Feature = cuff | heel | toe | pattern

// Each feature comes in three styles. The load that's being washed says what they look like.
pub const style_count = 3
pub type Style = Int where 0 <= it < style_count

// How a sock lies is no part of it, so two socks match exactly when they're equal.
pub data Sock { cuff: Style, heel: Style, toe: Style, pattern: Style }

pub fn Sock.style(self, feature: Feature) -> Style {
  match feature {
    :cuff => @cuff
    :heel => @heel
    :toe => @toe
    :pattern => @pattern
  }
}

pub fn Sock.restyled(self, feature: Feature, style: Style) -> Sock {
  claim every other: Feature {
    result.style(other) == if other == feature { style } else { @style(other) }
  }

  match feature {
    :cuff => Sock { ..self, cuff: style }
    :heel => Sock { ..self, heel: style }
    :toe => Sock { ..self, toe: style }
    :pattern => Sock { ..self, pattern: style }
  }
}

pub fn differences(a: Sock, b: Sock) -> List<Feature> {
  claim every feature: Feature {
    result.has(feature) == (a.style(feature) != b.style(feature))
  }

  claim result.is_empty() == (a == b)

  Feature.all.filter(feature => a.style(feature) != b.style(feature))
}

// Near twins differ in one feature, and in nothing else.
pub spec fn differ_only_in(a: Sock, b: Sock, feature: Feature) -> Bool {
  (a.cuff != b.cuff) == (feature == :cuff)
    and (a.heel != b.heel) == (feature == :heel)
    and (a.toe != b.toe) == (feature == :toe)
    and (a.pattern != b.pattern) == (feature == :pattern)
}

pub fn are_near_twins(a: Sock, b: Sock, feature: Feature) -> Bool {
  claim result == differ_only_in(a, b, feature)
  claim result == every other: Feature { (a.style(other) != b.style(other)) == (other == feature) }

  a != b and a.restyled(feature, b.style(feature)) == b
}
