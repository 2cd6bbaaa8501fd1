// A whole game. On its turn, a company drafts one garment and then lays down a plan. Until it has
// done that, it may put the garment back and draft again.
import random
import ./director
import ./garments { Garment, Theme }
import ./plays { Play, Role, cast_size }
import ./racks { Hook, Rack, Seat, opposite }
import ./wardrobes { Plan, Wardrobe, is_finished }

pub const company_names: [Str; 2] = ["Larks", "Owls"]

// After `won`, the winner is the company whose turn it was.
pub type Phase = drafting | dressing | won | drawn

pub type Game {
  pub readonly rack: Rack,
  pub readonly wardrobes: [Wardrobe; 2],
  pub readonly turn: Seat,
  pub readonly phase: Phase = :drafting,
  // The other company's notes that this turn's draft struck.
  pub readonly struck_this_turn: List<(Role, Theme)> = [],
  // The rack and the trunk as they were before this turn's draft, while it can be put back.
  rack_before: Rack? = none,
}
  // No garment is lost or copied.
  claim every garment: Garment {
    @rack.copies(garment) + @wardrobes[0].copies(garment) + @wardrobes[1].copies(garment) == 1
  }

  // A company has won exactly when its whole cast is dressed, so there are never two winners.
  claim every seat in 0..2 {
    (@phase is :won and @turn == seat)
      == every role in 0..cast_size { is_finished(@wardrobes[seat].plan, role) }
  }

  // No garment is worn in both plays.
  claim every garment: Garment {
    not (@wardrobes[0].plan.any(costume => costume.has(garment))
      and @wardrobes[1].plan.any(costume => costume.has(garment)))
  }

  // A note is struck exactly when the other company has hoarded what it asks for.
  claim every seat: Seat {
    every role: Role {
      if @wardrobes[seat].play.notes.by_role[role] is some(note) {
        note.is_struck == director.is_hoarded(@wardrobes[1 - seat].garments, role, note.theme)
      }
    }
  }

  claim director.differ(@wardrobes[0].play.notes, @wardrobes[1].play.notes)

  claim if @phase is :drafting { @rack.has_offer(@turn) }
  claim if @phase is :dressing { @rack.is_bare() or @rack.has_offer(opposite(@turn)) }
  claim if @phase is :drawn { @rack.is_bare() }

  // No company ever gets an extra garment: the one that drafted last is level, or one ahead.
  claim @lead(if @phase is :drafting { 1 - @turn } else { @turn }) is 0 | 1

  claim if @rack_before is some(rack) { @phase is :dressing and @could_go_back_to(rack) }
  claim @struck_this_turn.is_empty() or (@phase is :dressing and @rack_before is none)

spec fn Game.lead(self, seat: Seat) -> Int {
  @wardrobes[seat].garments.size - @wardrobes[1 - seat].garments.size
}

// The company's newest garment came from this rack, and no costume or struck note depends on it.
spec fn Game.could_go_back_to(self, rack: Rack) -> Bool {
  wardrobe = @wardrobes[@turn]
  newest = wardrobe.garments.last() else return false
  others = wardrobe.garments[..wardrobe.garments.size - 1]
  rack.has_offer(@turn)
    and (every garment: Garment {
      rack.copies(garment) == @rack.copies(garment) + Int(garment == newest)
    })
    and wardrobe.can_spare_newest()
    and every role: Role {
      if @wardrobes[1 - @turn].play.notes.by_role[role] is some(note) {
        note.is_struck == director.is_hoarded(others, role, note.theme)
      }
    }
}

// The two plays have the same scene chart, so that neither is easier to dress.
pub fn Game.deal(edit rng: random.Rng, first: Seat) -> Game {
  chart = plays.charts[rng.below(plays.charts.size)]
  scripts = rng.sample(plays.scripts, 2)
  var stock = garments.deck()
  rng.shuffle(edit stock)
  Game.new([Play { script: scripts[0], chart }, Play { script: scripts[1], chart }], stock, first)
}

pub fn Game.new(bill: [Play; 2], stock: [Garment], first: Seat) -> Game {
  proved require stock.size == garments.deck_size
  proved require every garment: Garment { stock.count(card => card == garment) == 1 }
  proved require every play in bill { play.notes.are_all_in_force() }
  proved require director.differ(bill[0].notes, bill[1].notes)
  claim result.turn == first and result.phase is :drafting
  claim every seat in 0..2 {
    result.wardrobes[seat].play == bill[seat] and result.wardrobes[seat].garments.is_empty()
  }

  proof director.nothing_is_hoarded_yet([])
  Game {
    rack: Rack.new(stock),
    wardrobes: [Wardrobe.new(bill[0]), Wardrobe.new(bill[1])],
    turn: first,
  }
}

// Deals each company its director's notes, before the first draft.
pub fn Game.deal_notes(edit self, edit rng: random.Rng) {
  require @wardrobes[0].garments.is_empty() and @wardrobes[1].garments.is_empty()
  claim @rack == old @rack
  claim @has_fair_notes()

  proof director.nothing_is_hoarded_yet(@wardrobes[0].garments)
  [larks, owls] = director.deal(edit rng, @wardrobes[0].play)
  @wardrobes[0].give_notes(larks)
  @wardrobes[1].give_notes(owls)
}

pub spec fn Game.has_fair_notes(self) -> Bool {
  director.are_fair(@wardrobes[0].play.notes, @wardrobes[1].play.notes)
}

pub fn Game.is_over(self) -> Bool { @phase is :won | :drawn }

// Gives the garment on this hook to the company whose turn it is, which may strike the other's
// notes. Returns none if the hook is empty, or it isn't the time to draft.
pub fn Game.draft(edit self, hook: Hook) -> Garment? {
  claim result == if old @phase is :drafting { (old @rack).offer(@turn, hook) } else { none }
  claim if result is some(garment) {
    @phase is :dressing
      and @wardrobes[@turn].garments == (old @wardrobes)[@turn].garments + [garment]
  } else {
    self == old self
  }

  claim if result is not none and (old @rack).trunk_size() > 0 {
    @rack.turned == ((old @rack).turned + hook + 1) % racks.section_count
  }

  claim if result is not none { @rack.is_after_draft(old @rack, @turn, hook) }
  claim if result is some(garment) {
    every plan: Plan {
      @wardrobes[@turn].allows(plan) == (old @wardrobes)[@turn].allows_with(garment, plan)
    }
  }

  claim @wardrobes[@turn].play == (old @wardrobes)[@turn].play
  claim @turn == old @turn and @wardrobes[@turn].plan == (old @wardrobes)[@turn].plan
  claim has_only_lost_notes(
    (old @wardrobes)[opposite(@turn)],
    @wardrobes[opposite(@turn)],
    @wardrobes[@turn].garments,
  )

  if @phase is not :drafting { return none }
  rack = @rack
  garment = try @rack.draft(@turn, hook)
  @wardrobes[@turn].add(garment)
  @struck_this_turn = @wardrobes[opposite(@turn)].strike_notes(@wardrobes[@turn].garments)
  @phase = :dressing

  // A note that's struck never comes back, so a draft that strikes one has to stand.
  if @struck_this_turn.is_empty() { @rack_before = rack }
  garment
}

// Nothing of a company's has changed, except that the notes that its rival hoards are struck.
spec fn has_only_lost_notes(before: Wardrobe, after: Wardrobe, rival_owns: [Garment]) -> Bool {
  after.garments == before.garments
    and after.plan == before.plan
    and after.play == Play { ..before.play, notes: after.play.notes }
    and director.has_relented(before.play.notes, after.play.notes, rival_owns)
}

// Returns whether drafting from this hook now would strike a note, and so couldn't be put back.
pub fn Game.would_strike(self, hook: Hook) -> Bool {
  var after = self
  after.draft(hook) is not none and not after.struck_this_turn.is_empty()
}

pub fn Game.can_put_back(self) -> Bool { @rack_before is not none }

// Undoes this turn's draft, and returns its garment. Returns none if there's been no draft on this
// turn, or it struck a note.
pub fn Game.put_back(edit self) -> Garment? {
  claim (result is not none) == (old self).can_put_back()

  // Only a turn that hasn't ended can be taken back.
  claim if old @phase is not :dressing { result is none }
  claim if result is none { self == old self }

  // No note comes back, and no costume that's laid down changes.
  claim every seat in 0..2 {
    @wardrobes[seat].play == (old @wardrobes)[seat].play
      and @wardrobes[seat].plan == (old @wardrobes)[seat].plan
  }

  @rack = try @rack_before.take()
  @phase = :drafting
  @wardrobes[@turn].remove_newest()
}

// Any draft that strikes no note can be put back, and the whole game is then just as it was, down
// to the order of the trunk. One that strikes a note stands, and `would_strike` says so beforehand.
// This is only here to be proved.
pub fn putting_back_undoes_a_draft(before: Game, hook: Hook) -> Bool {
  claim result

  var game = before
  garment = game.draft(hook) else return true
  other = opposite(before.turn)
  if game.wardrobes[other].play.notes == before.wardrobes[other].play.notes {
    not before.would_strike(hook) and game.put_back() == garment and game == before
  } else {
    before.would_strike(hook) and game.put_back() is none
  }
}

// Lays down the plan and ends the turn, or fails with the reason that the plan can't stand.
pub fn Game.lay_down(edit self, plan: Plan) {
  require @phase is :dressing

  claim succeeds == (old @wardrobes)[old @turn].allows(plan)
  claim if fails { self == old self } else { @wardrobes[old @turn].plan == plan }
  claim if succeeds {
    @phase is not :dressing and (@turn == old @turn) == @is_over()
  }

  // The game is drawn only when nobody has won and there's nothing left to take.
  claim if succeeds {
    (@phase is :drawn) == (@rack.is_bare() and wardrobes.dressed_count(plan) < cast_size)
  }

  claim @rack == old @rack
  claim every seat in 0..2 {
    @wardrobes[seat].garments == (old @wardrobes)[seat].garments
      and @wardrobes[seat].play == (old @wardrobes)[seat].play
  }

  claim @wardrobes[opposite(old @turn)] == (old @wardrobes)[opposite(old @turn)]

  @wardrobes[@turn].rearrange(plan)
  @rack_before = none
  @struck_this_turn = []
  if wardrobes.finished_roles(plan).size == cast_size {
    @phase = :won
  } else if @rack.is_bare() {
    @phase = :drawn
  } else {
    @turn = opposite(@turn)
    @phase = :drafting
  }
}
