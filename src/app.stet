// The state of the interface, and what each key does to it. Nothing here draws or uses a port.
import random
import extra/tui { Key }
import ./games { Game }
import ./garments { Garment, Kind }
import ./hints { Hint }
import ./plays { Role, calls_for, cast_size }
import ./printout
import ./racks { Hook, Seat }
import ./rival { Skill }
import ./wardrobes { Fault, Plan, Wardrobe, empty_plan, finished_roles }
import ./dresser

// A box that's open over the menu or the table, and takes every key. In a window that's too small,
// the quit question can be asked over another box, which comes back if the question is withdrawn.
pub type Dialog =
  | closed
  | picker(selected: Size)
  | hint(Hint)
  | printout(first_line: Size)
  | rules
  | confirm_quit(returns_to: Dialog)

pub data App {
  rng: random.Rng,
  game: Game,
  // Until the game that's been dealt has begun, the menu is shown in place of the table.
  has_begun: Bool = false,
  // The company that went first in this game. They take turns at it, since it's an advantage.
  first: Seat = 0,
  // The computer plays the Owls. Without it, two people share the keyboard.
  computer: Skill? = none,
  // Whether games are played with director's notes.
  has_notes: Bool = false,
  // The plan that's being worked on. It's laid down when the turn ends.
  fitting: Plan = empty_plan,
  role: Role = 0,
  kind: Kind = :hat,
  // Whether the screen shows the other company's cast.
  is_peeking: Bool = false,
  // How many notches the picture of the rack still has to turn, to catch up with the game.
  spin: Size = 0,
  dialog: Dialog = :closed,
  message: Text = "",
  // The notes that the latest draft struck. They're announced until the next one, which is longer
  // than a message lasts.
  just_struck: List<Text> = [],
  // The plan of each game that has been won, to be printed when the program ends.
  printouts: List<Text> = [],
  has_quit: Bool = false,
}

pub fn App.new(seed: Int) -> App {
  var rng = random.new(seed)
  game = Game.deal(edit rng, 0)
  App { rng, game }
}

pub fn App.start(edit self, computer: Skill?) {
  claim if @has_notes { @game.has_fair_notes() }

  if @has_notes {
    // Notes have a generator of their own, so that they don't change the deals of later games.
    var spare = copy @rng
    var rng = random.new(spare.next())
    @game.deal_notes(edit rng)
  }

  @computer = computer
  @has_begun = true
  @say("The {@company()} go first.{if computer is none { "" } else { " You are the Larks." }}")
}

fn App.deal_again(edit self) {
  @first = racks.opposite(@first)
  @game = Game.deal(edit @rng, @first)
  @just_struck = []
  @has_begun = false
  @dialog = :closed
  @say("")
}

pub fn App.wardrobe(self) -> read Wardrobe { @game.wardrobes[@game.turn] }

// The costumes that the screen shows for the company whose turn it is.
pub fn App.shown_plan(self) -> Plan {
  if @game.phase is :dressing { @fitting } else { @wardrobe().plan }
}

fn App.company(self) -> Str { games.company_names[@game.turn] }

pub fn App.press(edit self, key: Key) {
  @spin = 0
  match @dialog {
    :closed => if @has_begun { @press_at_table(key) } else { @press_in_menu(key) }
    :picker(selected) => @press_in_picker(key, selected)
    :hint(hint) => @press_in_hint(key, hint)
    :printout(first_line) => @press_in_printout(key, first_line)
    :rules => @dialog = :closed
    :confirm_quit(returns_to) => @press_in_question(key, returns_to)
  }
}

// For a window that's too small to show the game. Nobody should play a move that they can't see.
pub fn App.press_while_paused(edit self, key: Key) {
  if @dialog is :confirm_quit(returns_to) {
    @press_in_question(key, returns_to)
  } else if key == :char('q') {
    @quit_or_ask()
  }
}

fn App.is_under_way(self) -> Bool { @has_begun and not @game.is_over() }

// Quits at once only if there's no game to lose.
fn App.quit_or_ask(edit self) {
  if @is_under_way() { @dialog = :confirm_quit(@dialog) } else { @has_quit = true }
}

fn App.press_in_question(edit self, key: Key, returns_to: Dialog) {
  if key == :char('y') { @has_quit = true } else { @dialog = returns_to }
}

fn App.press_in_menu(edit self, key: Key) {
  match key {
    :char('1') => @start(:apprentice)
    :char('2') => @start(:master)
    :char('3') => @start(none)
    :char('d') => @has_notes = not @has_notes
    :char('?') => @dialog = :rules
    :char('q') => @quit_or_ask()
    else => {}
  }
}

fn App.press_at_table(edit self, key: Key) {
  was_peeking = replace(edit @is_peeking, false)
  match (@game.phase, key) {
    (:won | :drawn, :char('n')) => @deal_again()
    (_, :char('q')) => @quit_or_ask()
    (_, :char('?')) => @dialog = :rules
    (_, :tab) => @is_peeking = not was_peeking
    (_, :enter | :char(' ')) if @is_computers_turn() => @step_computer()
    _ if @is_computers_turn() => {}
    (:drafting | :dressing, :char('h')) => @open_hint()
    (:won, :char('p')) => @dialog = :printout(0)
    (:drafting, :char('1')) => @draft(0)
    (:drafting, :char('2')) => @draft(1)
    (:drafting, :char('3')) => @draft(2)
    (:drafting, :char('b')) => @say("There's nothing to put back.")
    (:dressing, :char('b')) => @put_back()
    (:dressing, :up) => @role = (@role - 1).floor_mod(cast_size)
    (:dressing, :down) => @role = (@role + 1) % cast_size
    (:dressing, :left) => @kind = Kind.all[(Int(@kind) - 1).floor_mod(Kind.all.size)]
    (:dressing, :right) => @kind = Kind.all[(Int(@kind) + 1) % Kind.all.size]
    (:dressing, :char(' ')) => @open_picker()
    (:dressing, :char('x') | :backspace | :delete) => @take_off()
    (:dressing, :char('u')) => @undo()
    (:dressing, :enter) => @end_turn()
    else => {}
  }
}

fn App.draft(edit self, hook: Hook) {
  before = @game.rack.turned
  garment = @game.draft(hook) else return @say("Hook {hook + 1} is empty.")
  @spin = (@game.rack.turned - before).floor_mod(racks.section_count)
  @fitting = @wardrobe().plan
  @kind = garment.kind
  @role = plays.roles.first_where(role => @is_gap(role, garment.kind)) else 0
  @just_struck = @game.struck_this_turn.map(((role, theme)) => @other_play().note_text(role, theme))
  @say("The {@company()} take the {garment.name()}.")
  if not @just_struck.is_empty() { @message.add(" The director relents!") }
}

fn App.put_back(edit self) {
  garment = @game.put_back()
    else return @say("That draft struck a director's note, so it can't be put back.")
  @fitting = @wardrobe().plan
  @say("The {@company()} put back the {garment.name()}.")
}

fn App.other_play(self) -> read plays.Play { @game.wardrobes[racks.opposite(@game.turn)].play }

pub fn App.is_computers_turn(self) -> Bool {
  @is_under_way() and @computer is not none and @game.turn == 1
}

// Plays half of the computer's turn, so that the player can watch each half.
pub fn App.step_computer(edit self) {
  require @is_computers_turn()

  if @game.phase is :drafting and @computer is some(skill) {
    @draft(rival.choose(@game, skill))
    @fitting = dresser.fullest_plan(@wardrobe())
  } else {
    @end_turn()
  }
}

fn App.say(edit self, take message: Text) { @message = message }

fn App.is_gap(self, role: Role, kind: Kind) -> Bool {
  calls_for(role, kind) and @fitting[role].look(kind) is none
}

// The garments that could go where the cursor is.
pub fn App.choices(self) -> List<Garment> {
  garments.deck().filter(garment => garment.kind == @kind and @wardrobe().garments.has(garment))
}

fn App.open_picker(edit self) {
  if not calls_for(@role, @kind) {
    return @say("The {@wardrobe().play.name(@role)} wears no {@kind.name}.")
  }

  choices = @choices()
  if choices.is_empty() { return @say("The {@company()} have no {@kind.name} yet.") }
  @dialog = :picker(choices.find_where(garment => @fitting[@role].has(garment)) else 0)
}

fn App.press_in_picker(edit self, key: Key, selected: Size) {
  choices = @choices()
  match key {
    :up => @dialog = :picker((selected - 1).floor_mod(choices.size))
    :down => @dialog = :picker((selected + 1) % choices.size)
    :enter | :char(' ') => @put_on(choices[selected])
    :escape | :char('q') => @dialog = :closed
    :char(digit) => {
      if digit.to_digit(10) is some(number) and choices.get(number - 1) is some(garment) {
        @put_on(garment)
      }
    }
    else => {}
  }
}

fn App.put_on(edit self, garment: Garment) {
  play = @wardrobe().play
  losers = wardrobes.competitors(play, @fitting, @role, garment)
  wardrobes.put_on(play, edit @fitting, @role, garment)
  @dialog = :closed
  @say(
    if losers.is_empty() {
      "The {play.name(@role)} puts on the {garment.name()}."
    } else {
      "That takes the {@kind.name} from {play.list(losers)}."
    }
  )

  if Kind.all.first_where(kind => @is_gap(@role, kind)) is some(next) { @kind = next }
}

fn App.take_off(edit self) {
  garment = @fitting[@role].garment(@kind) else return
  @fitting[@role].set(@kind, none)
  @say("The {@wardrobe().play.name(@role)} takes off the {garment.name()}.")
}

fn App.undo(edit self) {
  @fitting = @wardrobe().plan
  @say("The costumes are back as they were at the start of the turn.")
}

fn App.open_hint(edit self) {
  hint = hints.find(@game) else return @say(
    if @game.phase is :drafting {
      "None of these garments completes another costume yet."
    } else {
      "No rearrangement completes another costume yet."
    }
  )

  shown = @shown_plan()
  if @wardrobe().fault(shown) is none
      and finished_roles(shown).size == finished_roles(hint.plan).size {
    return @say("You've dressed as many as you can on this turn.")
  }

  @dialog = :hint(hint)
  @say("")
}

fn App.press_in_hint(edit self, key: Key, hint: Hint) {
  match key {
    :enter | :char(' ') if @can_follow(hint) => @follow(hint)
    :enter | :escape | :char(' ' | 'h' | 'q') => @dialog = :closed
    else => {}
  }
}

// Before the draft, a hint that names no garment has to wait until one has been taken.
pub fn App.can_follow(self, hint: Hint) -> Bool {
  hint.pick is not none or @game.phase is :dressing
}

fn App.follow(edit self, hint: Hint) {
  if hint.pick is some(pick) { @draft(pick.hook) }
  @fitting = hint.plan
  @dialog = :closed
  @say("The cast is dressed as the hint showed. Press Enter to lay it down.")
}

fn App.end_turn(edit self) {
  taken = @wardrobe().garments.last() else panic("a turn begins with a draft")
  gained = finished_roles(@fitting).size - finished_roles(@wardrobe().plan).size
  dressed = if gained > 0 { " and dressed {gained} more" } else { "" }
  summary = "The {@company()} took the {taken.name()}{dressed}."

  @game.lay_down(@fitting) catch fault { return @say(explain(@wardrobe().play, fault)) }
  @is_peeking = false
  @say(match @game.phase {
    :won => "Curtain up! The {@company()} have dressed their whole cast."
    :drawn => "The rack is bare, and neither play can open. It's a draw."
    :drafting | :dressing => "{summary} {@company()} to play."
  })

  if @game.phase is :won {
    @printouts.push(printout.wardrobe_plan(@wardrobe(), @company()))
    @dialog = :printout(0)
  }
}

// How many lines of the wardrobe plan are on the screen at once.
pub const printout_rows = 20

pub fn App.printout_lines(self) -> List<Str> {
  (@printouts.last() else panic("a plan is shown only after a win")).lines()
}

fn App.press_in_printout(edit self, key: Key, first_line: Size) {
  last = max(@printout_lines().size - printout_rows, 0)
  match key {
    :up => @dialog = :printout(max(first_line - 1, 0))
    :down => @dialog = :printout(min(first_line + 1, last))
    :page_up | :home => @dialog = :printout(0)
    :page_down | :end => @dialog = :printout(last)
    :escape => @dialog = :closed
    :char('n') => @deal_again()
    :char('q') => @quit_or_ask()
    else => {}
  }
}

fn explain(play: plays.Play, fault: Fault) -> Text {
  match fault {
    :off_note(role, theme) => "That breaks a director's note: {play.note_text(role, theme)}."
    :undressed(role) =>
      "The {play.name(role)}'s costume was finished. Finish it again, or press u to undo."
    :mismatched(role) =>
      "The {play.name(role)}'s costume has to be all one color, or all one period."
    :clash(one, other, garment) =>
      "The {garment.name()} can't be on both {play.list([one, other])}."
    :not_owned(garment) => "The {garment.name()} isn't in this company's wardrobe."
    :not_called_for(role, garment) => "The {play.name(role)} wears no {garment.kind.name}."
  }
}
