// The slope that's being played, and the changes that the player can make to it and to the list.
import page
import widgets/toasts
import ./hand
import ./rules/carving { Carving }
import ./rules/edits { Deed, Edit }
import ./rules/history { History, Snapshot }
import ./rules/mountain { slopes }
import ./rules/own { Name, OwnId, OwnSlope }
import ./rules/progress { Reply }
import ./rules/shape { Shape }
import ./rules/shaping { Step, after_step }
import ./saving { progress_save }

live saved = progress_save(on.outside_change: forget_steps())

var history = History()

// The slope that this tab has switched from Carve to Shape.
var shaped_id: Text? = none

pub live progress = @saved.value
pub live slope = @progress.slope(@progress.current) else slopes[0]

// This is none on the eight.
pub live own: OwnSlope? = @progress.own.get(@slope.id())

pub live carvings = @progress.carvings_on(@slope)

pub live is_shaping = @shaped_id == @slope.id()
pub live can_undo = @history.can_undo()
pub live can_redo = @history.can_redo()

// After the last slope, this goes round to any that were skipped.
pub fn next_unsolved(number: Int) -> Text? {
  ahead = slopes[number + 1..] + slopes[..number]
  ahead.first_where(it => @progress.standing(it) == :unsolved)?.id()
}

pub fn visit(id: Str) {
  if id == @slope.id() { return }
  leave_slope()
  _ = save(id, :visit)
}

fn leave_slope() {
  forget_steps()
  set_shaping(false)
}

pub fn set_shaping(is_on: Bool) {
  hand.cancel_stroke()
  hand.point_at(none)
  @shaped_id = if is_on { @slope.id() } else { none }
}

// It's random, so that a new slope never finds the minerals of one that was deleted or lost.
fn new_id() -> OwnId { "own-{page.uuid()}" }

pub fn make(name: Name, shape: Shape) -> Reply {
  reply = save(new_id(), :add(OwnSlope.made(name, shape)))
  if reply.is_done() {
    leave_slope()
    set_shaping(true)
  }

  reply
}

pub fn receive(sent: OwnSlope) -> Reply {
  showing = @slope.id()
  reply = save(new_id(), :add(sent))
  if @slope.id() != showing { leave_slope() }
  reply
}

pub fn rename(id: Str, name: Name) { _ = save(id, :rename(name)) }

pub fn delete(id: OwnId) {
  if id == @slope.id() { leave_slope() }
  _ = save(id, :delete)
}

// Makes a change that Undo leaves alone.
fn save(id: Str, take deed: Deed) -> Reply {
  @saved.change(Edit { id, seen: @history.snapshot(@progress, id), deed })
}

pub fn carve(next: [Carving]) {
  if next == @carvings { return }
  _ = take_step(:carve(next))
}

pub fn reshape(step: Step) {
  shape = @own?.shape else return
  if after_step(shape, step) == shape { return }
  if take_step(:reshape(step)) is :refused(flaw) { fail flaw }
}

pub fn mirror() -> Reply {
  shape = @own?.shape else return :done
  if shape.mirrored() == shape and @carvings.map(Carving.mirrored) == @carvings { return :done }
  take_step(:mirror)
}

// It's recorded before it's saved, since saving may find another tab's work and clear the history.
fn take_step(take deed: Deed) -> Reply {
  seen = @history.snapshot(@progress, @slope.id())
  @history.record(seen, deed == :mirror)
  @saved.change(Edit { id: @slope.id(), seen, deed })
}

pub fn step_back() {
  if hand.is_dragging { return hand.cancel_stroke() }
  seen = @history.snapshot(@progress, @slope.id())
  restore(seen, @history.undo(seen) else return)
}

pub fn step_forward() {
  seen = @history.snapshot(@progress, @slope.id())
  restore(seen, @history.redo(seen) else return)
}

fn restore(seen: Snapshot, wanted: Snapshot) {
  hand.cancel_stroke()
  _ = @saved.change(Edit { id: @slope.id(), seen, deed: :restore(wanted) })
}

// The history is of one slope as this tab left it, and would do harm anywhere else.
fn forget_steps() {
  hand.cancel_stroke()
  @history.clear()
}

task report_lost_work {
  run while @progress.has_lost_work

  notice = "Some of your saved work couldn't be read."
  _ = await toasts.show_with_button(notice, "OK", kind: :warning, duration: 0s)
  _ = save(@slope.id(), :dismiss_notice)
}
