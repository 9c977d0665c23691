// Shaping a slope that the player made: the tool in hand, and what it does on the picture.
import widgets/toasts
import ./game
import ./hand
import ./rules/grid { Spot }
import ./rules/monkey { Kind }
import ./rules/shape { Flaw, bare_snow }
import ./rules/shaping { Piece, free_children, piece_at }
import ./words { par_lost }

pub table ShapeTool | label: Str | hint: Str {
  spring            | "Spring"   | "Set a spring's water, and click the slope to place it."
  monkey            | "Monkey"   | "Set a monkey's rank and liking, and click the slope to place its stone."
  crag              | "Crag"     | "Click the slope to place a crag."
  move              | "Move"     | "Drag a crag, a spring or a stone. Or click it, and then where it goes."
  change            | "Change"   | "Click a spring or a monkey's stone, and then change its settings."
  remove            | "Remove"   | "Click a crag, a spring or a monkey's stone to remove it."
}

// The settings as they were typed. They're for the next piece, or the one that's being changed.
pub data Draft { units: Text = "10", degrees: Text = "46", kind: Kind = :elder, likes: Text = "41" }

pub var tool = ShapeTool.spring
pub var draft = Draft {}

// Why the last click or drag did nothing.
pub var refusal: Flaw? = none

var picked: Spot? = none

live shape = game.own?.shape else bare_snow
live aimed_spot = hand.aim?.spot
live shaped_slope = if game.is_shaping { some(game.slope.id()) } else { none }

// The spot of the piece that's been picked up. Undo or another tab may have taken it away.
pub live held = if @picked is some(spot) and piece_at(@shape, spot) is not none {
  @picked
} else {
  none
}

// This is the piece that's being changed, as it stands on the slope.
live changing = if @tool == :change and @held is some(spot) { piece_at(@shape, spot) } else { none }

pub live children = free_children(@shape, @held)

// A mother has the child that was chosen, or else the first that's free.
pub live kind: Kind = if @draft.kind is :mother(child) and not @children.has(child) {
  :mother(@children.first() else "")
} else {
  @draft.kind
}

// What the settings describe, if the tool has any.
pub live piece: Piece? = if @tool == :spring or @changing is some(:spring(_, _)) {
  :spring(@draft.units.to_int(), @draft.degrees.to_int())
} else if @tool == :monkey or @changing is some(:monkey(_, _)) {
  :monkey(@kind, @draft.likes.to_int())
} else {
  none
}

task follow_piece {
  restart on @changing

  load_draft()
}

fn load_draft() {
  match @changing {
    some(:spring(some(units), some(degrees))) => @draft = Draft {
      ..@draft,
      units: "{units}",
      degrees: "{degrees}",
    }
    some(:monkey(kind, some(likes))) => @draft = Draft { ..@draft, kind, likes: "{likes}" }
    else => {}
  }
}

pub fn set_draft(take next: Draft) { @draft = next }

// Gives the settings to the piece that's being changed. If they're refused, they go back to its
// own.
pub fn apply_draft() {
  (some(spot), some(wanted)) = (@held, @piece) else return
  game.reshape(:change(spot, wanted)) catch flaw {
    toasts.show(flaw.reason, kind: :warning)
    load_draft()
  }
}

task let_go_on_leaving {
  restart on @shaped_slope

  let_go()
}

task forget_refusal {
  restart on @aimed_spot, @shape, @tool, @shaped_slope

  @refusal = none
}

// Gives up a drag, and puts back a piece that was picked up.
pub fn let_go() {
  hand.cancel_stroke()
  @picked = none
}

pub fn choose_tool(chosen: ShapeTool) {
  let_go()
  @tool = chosen
}

pub fn mirror() {
  let_go()
  if game.mirror() == :done_but_cost_par { report_lost_par() }
}

live par_now = (game.slope.id(), @shape, game.slope.par)

// The notice goes as soon as it may have stopped being true.
action report_lost_par() {
  restart if running

  reported = @par_now
  await race(
    () => _ = await toasts.show_with_button(par_lost, "OK", kind: :warning, duration: 15s),
    () => await until @par_now != reported,
  )
}

pub fn apply_stroke(from: Spot, to: Spot) {
  @refusal = none
  use_tool(from, to) catch flaw { @refusal = flaw }
}

fn use_tool(from: Spot, to: Spot) {
  match @tool {
    :spring | :monkey => game.reshape(:place(to, @piece else panic("these tools have settings")))
    :crag => game.reshape(:place(to, :crag))
    :remove => game.reshape(:remove(to))
    :change => {
      // A tap comes before its field is left, so what was typed there is still waiting.
      apply_draft()
      if piece_at(@shape, to) == :crag { fail Flaw.plain_crag }
      pick_up(to)
      load_draft()
    }
    :move => {
      start = if from != to { from } else { @held else return pick_up(to) }
      game.reshape(:move(start, to))
      @picked = none
    }
  }
}

fn pick_up(spot: Spot) {
  if piece_at(@shape, spot) is none { fail Flaw.nothing_there }
  @picked = spot
}
