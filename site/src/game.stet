// The crossing that's open, and what the player has written on it.
import extra/undo
import ./rules/sheet { Sheet }
import ./story/crossing { Crossing, Ticket }

pub live current = Crossing(Ticket { service: :local, number: 1 })

pub var written = Sheet(@current.train())
pub var history = undo.History<Sheet>.new()

pub fn write(changed: Sheet) {
  if changed == @written { return }
  @history.record(@written)
  @written = changed
}

pub fn step_back() { @history.undo(edit @written) }

pub fn step_forward() { @history.redo(edit @written) }
