// Short ways for tests to write garments, costumes and wardrobes.
import ./garments { Costume, Garment }
import ./plays { Play }
import ./wardrobes { Wardrobe }

// The Queen meets the Usurper, the Ghost and the Fool. The Usurper meets everyone but the Ghost.
pub const crown = Play { script: plays.scripts[0], chart: plays.charts[0] }

pub const queen = 0
pub const usurper = 1
pub const ghost = 2
pub const herald = 3
pub const page = 4
pub const fool = 5

pub fn card(name: Str) -> Garment {
  garments.deck().first_where(garment => garment.name() == name) else panic("there's no {name}")
}

// Reads a list such as "red Tudor hat, red Deco coat".
pub fn cards(names: Str) -> List<Garment> { names.split(',').map(name => card(name.trim())) }

pub fn costume_of(names: Str) -> Costume {
  var costume = Costume {}
  for garment in cards(names) { costume.set(garment.kind, garment.look) }
  costume
}

pub fn wardrobe_of(owned: [Garment], play: Play = crown) -> Wardrobe {
  var wardrobe = Wardrobe.new(play)
  for garment in owned { wardrobe.add(garment) }
  wardrobe
}
