// The revolving rack, and the trunk that refills it.
import ./garments { Garment }

pub const section_count = 6
pub const hook_count = 3
const rack_size = section_count * hook_count

// The two companies sit on opposite sides of the rack.
pub type Seat = Int where 0 <= it < 2

// A place around the rack, counting from seat 0 in the direction that it turns.
pub type Place = Int where 0 <= it < section_count
pub type Hook = Int where 0 <= it < hook_count

pub fn opposite(seat: Seat) -> Seat { 1 - seat }
pub fn place_facing(seat: Seat) -> Place { seat * section_count / 2 }

// How far the rack turns when a garment is taken from this hook.
pub fn notches(hook: Hook) -> Int { hook + 1 }

pub type Rack { hooks: [Garment?; rack_size], trunk: List<Garment>, pub readonly turned: Place = 0 }
  claim @trunk.is_empty() or every at in 0..rack_size { @hooks[at] is not none }

// Hangs up the first of the garments. The rest go in the trunk, which is emptied from the end.
pub fn Rack.new(stock: [Garment]) -> Rack {
  var hooks: [Garment?; rack_size] = [none; rack_size]
  hung = stock.first_items(rack_size)
  for at, garment in hung { hooks[at] = garment }
  Rack { hooks, trunk: copy stock[hung.size..] }
}

pub spec fn Rack.copies(self, garment: Garment) -> Int {
  @hooks.count(hung => hung == some(garment)) + @trunk.count(packed => packed == garment)
}

fn Rack.index(self, place: Place, hook: Hook) -> Int {
  (place + section_count - @turned) % section_count * hook_count + hook
}

pub fn Rack.garment_at(self, place: Place, hook: Hook) -> Garment? { @hooks[@index(place, hook)] }

pub fn Rack.offer(self, seat: Seat, hook: Hook) -> Garment? {
  @garment_at(place_facing(seat), hook)
}

pub fn Rack.has_offer(self, seat: Seat) -> Bool {
  [0, 1, 2].any(hook => @offer(seat, hook) is not none)
}

pub fn Rack.shows(self, garment: Garment) -> Bool { @hooks.has(some(garment)) }
pub fn Rack.trunk_size(self) -> Size { @trunk.size }
pub fn Rack.is_bare(self) -> Bool { @hooks.all(hung => hung is none) }

// Takes a garment from the section that faces this seat, refills its hook and turns the rack.
// Returns none if the hook is empty.
pub fn Rack.draft(edit self, seat: Seat, hook: Hook) -> Garment? {
  claim result == (old self).offer(seat, hook)
  claim if result is none { self == old self }
  claim every garment: Garment {
    @copies(garment) + Int(result == some(garment)) == (old self).copies(garment)
  }

  claim if (old self).trunk_size() > 0 { @turned == (old @turned + hook + 1) % section_count }

  // The other company is never left with nothing to take while the rack has a garment on it.
  claim result is none or @is_bare() or @has_offer(opposite(seat))

  at = @index(place_facing(seat), hook)
  garment = try @hooks[at]
  @hooks[at] = @trunk.pop()
  @turned = (@turned + notches(hook)) % section_count
  while not @is_bare() and not @has_offer(opposite(seat)) {
    @turned = (@turned + 1) % section_count
  }

  garment
}
