// What the player does to the save. An edit is a value, so one that couldn't be saved can be kept.
import ./carving { Carving }
import ./history { Snapshot, restore }
import ./own { Name, OwnSlope }
import ./progress { Progress, Reply }
import ./shaping { Step }

pub type Deed =
  | visit
  | add(OwnSlope)
  | rename(Name)
  | delete
  | carve(List<Carving>)
  | reshape(Step)
  | mirror
  | restore(Snapshot)
  | dismiss_notice

// `seen` is the slope as this tab had it just before.
pub data Edit { id: Text, seen: Snapshot, deed: Deed }

pub fn Edit.apply_to(self, edit progress: Progress) -> Reply {
  match @deed {
    :visit => progress.current = copy @id
    :add(own) if own.is_received => return progress.receive(@id, own)
    :add(own) => return progress.add(@id, own)
    :rename(name) => progress.rename(@id, name)
    :delete => progress.delete(@id)
    :carve(wanted) => progress.carve(@id, @seen.carvings, wanted)
    :reshape(step) => progress.reshape(@id, step) catch flaw { return :refused(flaw) }
    :mirror => return progress.mirror(@id)
    :restore(wanted) => restore(edit progress, @id, @seen, wanted)
    :dismiss_notice => progress.has_lost_work = false
  }

  :done
}
