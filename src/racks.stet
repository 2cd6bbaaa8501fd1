// The revolving rack, and the trunk that refills it.
import ./garments { Garment }

pub const section_count = 6
pub const hook_count = 3
const rack_size = section_count * hook_count

// The two companies sit on opposite sides of the rack.
pub type Seat = Int where 0 <= it < 2

// A place around the rack, counting from seat 0 in the direction that it turns.
pub type Place = Int where 0 <= it < section_count
pub type Hook = Int where 0 <= it < hook_count

pub fn opposite(seat: Seat) -> Seat { 1 - seat }
pub fn place_facing(seat: Seat) -> Place { seat * section_count / 2 }

// How far the rack turns when a garment is taken from this hook.
pub fn notches(hook: Hook) -> Int { hook + 1 }

pub type Rack { hooks: [Garment?; rack_size], trunk: List<Garment>, pub readonly turned: Place = 0 }
  claim @trunk.is_empty() or every at in 0..rack_size { @hooks[at] is not none }

// Hangs up the first of the garments. The rest go in the trunk, which is emptied from the end.
pub fn Rack.new(stock: [Garment]) -> Rack {
  claim every place: Place {
    every hook: Hook {
      result.garment_at(place, hook) == stock.get(3 * place + hook)
    }
  }

  var hooks: [Garment?; rack_size] = [none; rack_size]
  hung = stock.first_items(rack_size)
  for at, garment in hung { hooks[at] = garment }
  Rack { hooks, trunk: copy stock[hung.size..] }
}

pub spec fn Rack.copies(self, garment: Garment) -> Int {
  @hooks.count(hung => hung == some(garment)) + @trunk.count(packed => packed == garment)
}

fn Rack.index(self, place: Place, hook: Hook) -> Int {
  (place + section_count - @turned) % section_count * hook_count + hook
}

pub fn Rack.garment_at(self, place: Place, hook: Hook) -> Garment? { @hooks[@index(place, hook)] }

pub fn Rack.offer(self, seat: Seat, hook: Hook) -> Garment? {
  // The seats face sections that are half a turn apart.
  claim result == @garment_at(if seat == 0 { 0 } else { 3 }, hook)

  @garment_at(place_facing(seat), hook)
}

pub fn Rack.has_offer(self, seat: Seat) -> Bool {
  claim result == any hook: Hook { @offer(seat, hook) is not none }

  [0, 1, 2].any(hook => @offer(seat, hook) is not none)
}

pub fn Rack.shows(self, garment: Garment) -> Bool { @hooks.has(some(garment)) }
pub fn Rack.trunk_size(self) -> Size { @trunk.size }

pub fn Rack.is_bare(self) -> Bool {
  claim result == every garment: Garment { @copies(garment) == 0 }

  @hooks.all(hung => hung is none)
}

// What hangs on each hook once this seat has taken from `taken`, and before the rack turns.
spec fn Rack.refilled(self, seat: Seat, taken: Hook, place: Place, hook: Hook) -> Garment? {
  if place == 3 * seat and hook == taken { @trunk.last() } else { @garment_at(place, hook) }
}

// Whether turning the rack this far after that draft would bring the other seat an empty section.
spec fn Rack.would_send_nothing(self, seat: Seat, taken: Hook, turns: Int) -> Bool {
  place = (3 * (1 - seat) - turns).floor_mod(6)
  every hook: Hook { @refilled(seat, taken, place, hook) is none }
}

// How many notches a draft turns the rack: the hook's number, and then on past any empty section.
pub spec fn Rack.turns_for(self, seat: Seat, taken: Hook) -> Int {
  for turns in taken + 1..taken + 7 {
    if not @would_send_nothing(seat, taken, turns) { return turns }
  }

  taken + 1
}

// The hook that was taken from has the trunk's top garment, every other hook has kept its own, and
// each section has moved round by this many places.
spec fn Rack.has_turned(self, before: Rack, seat: Seat, taken: Hook, turns: Int) -> Bool {
  every place: Place {
    every hook: Hook {
      @garment_at((place + turns).floor_mod(6), hook) == before.refilled(seat, taken, place, hook)
    }
  }
}

pub spec fn Rack.is_after_draft(self, before: Rack, seat: Seat, taken: Hook) -> Bool {
  @has_turned(before, seat, taken, before.turns_for(seat, taken))
    and @trunk == before.trunk[..max(before.trunk.size - 1, 0)]
}

// Takes a garment from the section that faces this seat, refills its hook and turns the rack.
// Returns none if the hook is empty.
pub fn Rack.draft(edit self, seat: Seat, hook: Hook) -> Garment? {
  claim never panics
  claim terminates
  claim result == (old self).offer(seat, hook)
  claim if result is none { self == old self }
  claim every garment: Garment {
    @copies(garment) + Int(result == some(garment)) == (old self).copies(garment)
  }

  claim if (old self).trunk_size() > 0 { @turned == (old @turned + hook + 1) % section_count }
  claim if result is not none { @is_after_draft(old self, seat, hook) }

  // The other company is never left with nothing to take while the rack has a garment on it.
  claim result is none or @is_bare() or @has_offer(opposite(seat))

  at = @index(place_facing(seat), hook)
  garment = try @hooks[at]
  @hooks[at] = @trunk.pop()
  @turned = (@turned + notches(hook)) % section_count
  spec var turns = hook + 1
  while not @is_bare() and not @has_offer(opposite(seat)) {
    invariant hook < turns <= hook + 6 and @turned == (old @turned + turns) % 6
    invariant if @is_bare() { turns == hook + 1 }
    invariant @has_turned(old self, seat, hook, turns)
    invariant every passed in hook + 1..turns { (old self).would_send_nothing(seat, hook, passed) }
    decreases hook + 6 - turns

    prove (old self).would_send_nothing(seat, hook, turns)
    prove turns < hook + 6 by { is_all_empty(self, old self, seat, hook, turns) }
    @turned = (@turned + 1) % section_count
    spec turns += 1
  }

  prove @is_bare() == (old self).would_send_nothing(seat, hook, turns)

  garment
}

// If six sections in a row are empty, so is the rack.
proof fn is_all_empty(rack: Rack, before: Rack, seat: Seat, taken: Hook, turns: Int) {
  require rack.has_turned(before, seat, taken, turns)
  claim if every passed in taken + 1..taken + 7 { before.would_send_nothing(seat, taken, passed) } {
    rack.is_bare()
  }

  if every passed in taken + 1..taken + 7 { before.would_send_nothing(seat, taken, passed) } {
    prove every at in 0..rack_size { rack.hooks[at] is none } by {
      place = (at / 3 + rack.turned - turns).floor_mod(6)
      passed = taken + 1 + (3 * (1 - seat) - place - taken - 1).floor_mod(6)
      prove before.would_send_nothing(seat, taken, passed)
    }
  }
}
