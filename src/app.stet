// The state of the interface, and what each key does to it. Nothing here draws or uses a port.
import random
import extra/tui { Key }
import ./board { company_names }
import ./games { Game }
import ./racks { Hook }
import ./wardrobes { Plan, Wardrobe, empty_plan }

pub data App {
  game: Game,
  // The plan that's being worked on. It's laid down when the turn ends.
  fitting: Plan = empty_plan,
  message: Text = "",
  has_quit: Bool = false,
}

pub fn App.new(seed: Int) -> App {
  var rng = random.new(seed)
  App { game: Game.deal(edit rng, 0), message: "The Larks go first. Take a garment from the rack." }
}

pub fn App.wardrobe(self) -> read Wardrobe { @game.wardrobes[@game.turn] }

fn App.company(self) -> Str { company_names[@game.turn] }

pub fn App.press(edit self, key: Key) {
  match (@game.phase, key) {
    (_, :char('q')) => @has_quit = true
    (:drafting, :char('1')) => @draft(0)
    (:drafting, :char('2')) => @draft(1)
    (:drafting, :char('3')) => @draft(2)
    (:dressing, :enter) => @end_turn()
    else => {}
  }
}

fn App.draft(edit self, hook: Hook) {
  garment = @game.draft(hook) else {
    @message = "Hook {hook + 1} is empty."
    return
  }

  @fitting = @wardrobe().plan
  @message = "The {@company()} take the {garment.name()}."
}

fn App.end_turn(edit self) {
  @game.lay_down(@fitting) catch _ { panic("the plan hasn't changed") }
  @message = "It's the {@company()}' turn."
}
