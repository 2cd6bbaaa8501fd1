// The cards, and the costumes that are made of them.

pub type Kind = hat | coat | shoes
pub type Color = red | gold | green | blue

pub table Period | title: Str {
  greek          | "Greek"
  tudor          | "Tudor"
  rococo         | "Rococo"
  deco           | "Deco"
}

pub data Look { color: Color, period: Period }

// There is one card for each kind, color and period.
pub data Garment { kind: Kind, look: Look }

pub fn Look.name(self) -> Text { "{@color.name} {@period.title}" }
pub fn Garment.name(self) -> Text { "{@look.name()} {@kind.name}" }

pub const deck_size = 48

pub fn deck() -> List<Garment> {
  claim result.size == deck_size
  claim every garment: Garment { result.count(card => card == garment) == 1 }

  Kind.all.flat_map(kind => Color.all.flat_map(color => {
    Period.all.map(period => Garment { kind, look: Look { color, period } })
  }))
}

// What one character wears. It may be unfinished.
pub data Costume { hat: Look? = none, coat: Look? = none, shoes: Look? = none }

pub fn Costume.look(self, kind: Kind) -> Look? {
  match kind {
    :hat => @hat
    :coat => @coat
    :shoes => @shoes
  }
}

pub fn Costume.set(edit self, kind: Kind, look: Look?) {
  match kind {
    :hat => @hat = look
    :coat => @coat = look
    :shoes => @shoes = look
  }
}

pub fn Costume.garment(self, kind: Kind) -> Garment? { Garment { kind, look: try @look(kind) } }

pub fn Costume.has(self, garment: Garment) -> Bool { @look(garment.kind) == some(garment.look) }

// What all the pieces of a costume have in common.
pub type Theme = color(Color) | period(Period)

pub fn Theme.name(self) -> Str {
  match self {
    :color(color) => color.name
    :period(period) => period.title
  }
}

pub fn Theme.allows(self, piece: Look?) -> Bool {
  look = piece else return true
  match self {
    :color(color) => look.color == color
    :period(period) => look.period == period
  }
}

pub fn Costume.follows(self, theme: Theme) -> Bool {
  theme.allows(@hat) and theme.allows(@coat) and theme.allows(@shoes)
}

// Returns none if the costume is empty, or its pieces don't match.
pub fn Costume.theme(self) -> Theme? {
  first = try (@hat else @coat else @shoes)
  if @follows(:color(first.color)) { return Theme.color(first.color) }
  if @follows(:period(first.period)) { return Theme.period(first.period) }
  none
}

// The pieces are all of one color, or all of one period.
pub spec fn is_matching(costume: Costume) -> Bool {
  all_agree(costume, look => Int(look.color)) or all_agree(costume, look => Int(look.period))
}

spec fn all_agree(costume: Costume, feature: fn(Look) -> Int) -> Bool {
  every one: Kind {
    every other: Kind {
      if costume.look(one) is some(a) and costume.look(other) is some(b) {
        feature(a) == feature(b)
      }
    }
  }
}

pub fn Costume.matches(self) -> Bool {
  claim result == is_matching(self)

  self == Costume {} or @theme() is not none
}

// Returns a garment that's in both costumes.
pub fn Costume.shared_with(self, other: Costume) -> Garment? {
  claim if result is some(garment) { @has(garment) and other.has(garment) }
  claim if result is none {
    every garment: Garment { not (@has(garment) and other.has(garment)) }
  }

  for kind in Kind.all {
    if @garment(kind) is some(garment) and other.has(garment) { return garment }
  }

  none
}
