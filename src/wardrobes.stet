// One company's garments, and the costumes that it has laid down. Every change to those goes
// through `rearrange`.
import ./director
import ./garments { Costume, Garment, Kind, Theme, is_matching }
import ./plays { Notes, Play, Role, calls_for, cast_size }

// Each role's costume.
pub type Plan = [Costume; cast_size]

pub const empty_plan: Plan = [Costume {}; cast_size]

pub type Wardrobe {
  pub readonly play: Play,
  pub readonly garments: List<Garment> = [],
  pub readonly plan: Plan = empty_plan,
}
  claim has_no_clash(@play, @plan)
  claim every role in 0..cast_size { is_valid(@garments, role, @plan[role]) }
  claim every role in 0..cast_size { obeys_note(@play, role, @plan[role]) }

// No garment is worn by two characters in the same scene, or changes hands across a straight-on.
pub spec fn has_no_clash(play: Play, plan: Plan) -> Bool {
  (every scene in play.chart { share_nothing(plan, scene, scene) })
    and if play.notes.straight_on is some(scene) {
      share_nothing(plan, play.chart[scene], play.chart[scene + 1])
    }
}

spec fn share_nothing(plan: Plan, ones: [Role], others: [Role]) -> Bool {
  every one in ones {
    every other in others {
      every garment: Garment {
        one == other or not (plan[one].has(garment) and plan[other].has(garment))
      }
    }
  }
}

// The costume matches, and each piece is one that the company owns and the role calls for.
pub spec fn is_valid(owned: [Garment], role: Role, costume: Costume) -> Bool {
  is_matching(costume) and every garment: Garment {
    if costume.has(garment) { owned.has(garment) and calls_for(role, garment.kind) }
  }
}

// If the role has a note in force, every piece has its color or its period.
pub spec fn obeys_note(play: Play, role: Role, costume: Costume) -> Bool {
  every kind: Kind {
    if play.notes.by_role[role] is some(note) and costume.look(kind) is some(look) {
      note.is_struck or note.theme == :color(look.color) or note.theme == :period(look.period)
    }
  }
}

// Returns the color or period that this role has to wear, if the costume has a piece without it.
pub fn broken_note(play: Play, role: Role, costume: Costume) -> Theme? {
  claim (result is none) == obeys_note(play, role, costume)
  claim result is none or result == play.notes.by_role[role]?.theme

  theme = try play.theme_for(role)
  if costume.follows(theme) { none } else { theme }
}

// Returns whether the role has every piece that it calls for.
pub fn is_finished(plan: Plan, role: Role) -> Bool {
  claim result == every kind: Kind {
    if calls_for(role, kind) { plan[role].look(kind) is not none }
  }

  Kind.all.all(kind => not calls_for(role, kind) or plan[role].look(kind) is not none)
}

pub spec fn dressed_count(plan: Plan) -> Int { plays.roles.count(role => is_finished(plan, role)) }

pub fn finished_roles(plan: Plan) -> List<Role> {
  claim result.size == dressed_count(plan)
  claim every role: Role { result.has(role) == is_finished(plan, role) }

  plays.roles.filter(role => is_finished(plan, role))
}

pub fn Wardrobe.new(play: Play) -> Wardrobe { Wardrobe { play } }

pub fn Wardrobe.add(edit self, garment: Garment) { @garments.push(garment) }

// The costumes that are laid down don't need the garment that was added last.
pub spec fn Wardrobe.can_spare_newest(self) -> Bool {
  not @garments.is_empty()
    and every role in 0..cast_size { is_valid(@garments[..@garments.size - 1], role, @plan[role]) }
}

pub fn Wardrobe.remove_newest(edit self) -> Garment {
  proved require @can_spare_newest()
  claim old @garments == @garments + [result]

  @garments.remove(@garments.size - 1)
}

pub fn Wardrobe.give_notes(edit self, notes: Notes) {
  require @garments.is_empty()

  // Nobody can be wearing anything yet.
  prove every role: Role {
    every kind: Kind {
      if @plan[role].garment(kind) is some(garment) { @garments.has(garment) }
    }
  }

  @play.notes = notes
}

pub fn Wardrobe.strike_notes(edit self, rival_owns: [Garment]) -> List<(Role, Theme)> {
  director.relent(edit @play.notes, rival_owns)
}

pub spec fn Wardrobe.copies(self, garment: Garment) -> Int {
  @garments.count(owned => owned == garment)
}

// Why a rearrangement can't stand.
pub type Fault =
  | off_note(Role, Theme)
  | clash(Role, Role, Garment)
  | mismatched(Role)
  | not_owned(Garment)
  | not_called_for(Role, Garment)
  | undressed(Role)

pub spec fn Wardrobe.allows(self, plan: Plan) -> Bool {
  has_no_clash(@play, plan) and every role in 0..cast_size {
    is_valid(@garments, role, plan[role])
      and obeys_note(@play, role, plan[role])
      and if is_finished(@plan, role) { is_finished(plan, role) }
  }
}

// The same, once the company has one more garment.
pub spec fn Wardrobe.allows_with(self, extra: Garment, plan: Plan) -> Bool {
  has_no_clash(@play, plan) and every role in 0..cast_size {
    is_valid(@garments + [extra], role, plan[role])
      and obeys_note(@play, role, plan[role])
      and if is_finished(@plan, role) { is_finished(plan, role) }
  }
}

// The plan really has this fault, in the roles and the garment that it names.
spec fn Wardrobe.has_fault(self, plan: Plan, fault: Fault) -> Bool {
  match fault {
    :off_note(role, theme) =>
      @play.notes.by_role[role]?.theme == theme and not obeys_note(@play, role, plan[role])
    :clash(one, other, garment) =>
      @play.keeps_apart(one, other) and plan[one].has(garment) and plan[other].has(garment)
    :mismatched(role) => not is_matching(plan[role])
    :not_owned(garment) => not @garments.has(garment) and any role: Role { plan[role].has(garment) }
    :not_called_for(role, garment) => plan[role].has(garment) and not calls_for(role, garment.kind)
    :undressed(role) => is_finished(@plan, role) and not is_finished(plan, role)
  }
}

// Returns the first thing that's wrong with putting this plan in place of the one that's laid down.
pub fn Wardrobe.fault(self, plan: Plan) -> Fault? {
  claim (result is none) == @allows(plan)
  claim if result is some(fault) { @has_fault(plan, fault) }

  // Notes come first, so that a refusal names one that's broken, whatever else is wrong.
  for role in 0..cast_size {
    if broken_note(@play, role, plan[role]) is some(theme) { return Fault.off_note(role, theme) }
  }

  for role in 0..cast_size {
    if @costume_fault(role, plan[role]) is some(fault) { return fault }
    if is_finished(@plan, role) and not is_finished(plan, role) { return Fault.undressed(role) }
  }

  find_clash(@play, plan)
}

fn Wardrobe.costume_fault(self, role: Role, costume: Costume) -> Fault? {
  claim (result is none) == is_valid(@garments, role, costume)

  for kind in Kind.all {
    garment = costume.garment(kind) else continue
    if not @garments.has(garment) { return Fault.not_owned(garment) }
    if not calls_for(role, kind) { return Fault.not_called_for(role, garment) }
  }

  if costume.matches() { none } else { Fault.mismatched(role) }
}

fn find_clash(play: Play, plan: Plan) -> Fault? {
  claim (result is none) == has_no_clash(play, plan)
  claim if result is some(fault) {
    fault is :clash(one, other, garment)
      and play.keeps_apart(one, other)
      and plan[one].has(garment)
      and plan[other].has(garment)
  }

  for scene in play.chart {
    if find_shared(plan, scene, scene) is some(fault) { return fault }
  }

  before = try play.notes.straight_on
  find_shared(plan, play.chart[before], play.chart[before + 1])
}

fn find_shared(plan: Plan, ones: [Role], others: [Role]) -> Fault? {
  claim (result is none) == share_nothing(plan, ones, others)

  for one in ones {
    for other in others {
      if one != other and plan[one].shared_with(plan[other]) is some(garment) {
        return Fault.clash(one, other, garment)
      }
    }
  }

  none
}

pub fn Wardrobe.rearrange(edit self, plan: Plan) {
  claim succeeds == (old self).allows(plan)
  claim @plan == if succeeds { plan } else { old @plan }
  claim @garments == old @garments and @play == old @play

  // A character who has been dressed is never left without a costume.
  claim every role in 0..cast_size {
    if is_finished(old @plan, role) { is_finished(@plan, role) }
  }

  if @fault(plan) is some(fault) { fail fault }
  @plan = plan
}

// Returns the roles that wear this garment and can't share it with `role`.
pub fn competitors(play: Play, plan: Plan, role: Role, garment: Garment) -> List<Role> {
  claim every other: Role {
    result.has(other)
      == (other != role
        and plan[other].has(garment)
        and ((any scene in play.chart { scene.has(role) and scene.has(other) })
          or play.notes.straight_on is some(at)
            and (play.chart[at].has(role) and play.chart[at + 1].has(other)
              or play.chart[at].has(other) and play.chart[at + 1].has(role))))
  }

  plays.roles.filter(other => play.keeps_apart(role, other) and plan[other].has(garment))
}

// Puts the garment on this role, and takes it off anyone who can't share it with that role.
pub fn put_on(play: Play, edit plan: Plan, role: Role, garment: Garment) {
  claim plan[role].has(garment)
  claim if has_no_clash(play, old plan) { has_no_clash(play, plan) }

  // Nothing else changes.
  claim every one: Role {
    every kind: Kind {
      plan[one].look(kind)
        == if kind == garment.kind and one == role {
          some(garment.look)
        } else if kind == garment.kind
            and play.keeps_apart(role, one)
            and (old plan)[one].has(garment) {
              none
            } else {
              (old plan)[one].look(kind)
            }
    }
  }

  for other in 0..cast_size {
    invariant every one: Role {
      every kind: Kind {
        plan[one].look(kind)
          == if one < other
              and kind == garment.kind
              and play.keeps_apart(role, one)
              and (old plan)[one].has(garment) {
                none
              } else {
                (old plan)[one].look(kind)
              }
      }
    }

    invariant every one in 0..cast_size {
      every worn: Garment {
        if plan[one].has(worn) { (old plan)[one].has(worn) }
      }
    }

    if play.keeps_apart(role, other) and plan[other].has(garment) {
      plan[other].set(garment.kind, none)
    }
  }

  plan[role].set(garment.kind, garment.look)
}
