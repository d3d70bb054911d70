// Undo, Redo and Start over.
import ./chosen
import ./host
import ./stage

pub fn undo() {
  host.drop_everything()
  if not stage.timeline.can_undo() { return }
  before = copy stage.visit
  stage.change(it => it.undo())
  chosen.follow_undo(before)
}

pub fn redo() {
  host.drop_everything()
  if stage.timeline.can_redo() { host.step(it => it.redo()) }
}

pub fn start_over() {
  host.drop_everything()
  host.step(it => it.start_over())
}
