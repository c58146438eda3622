// The diagram that's being worked on. Each change is saved at once, and can be undone.
import router
import storage
import extra/undo { History }
import widgets/toasts
import ../examples
import ../rules/diagram { Diagram, Refusal }

var history = History<Diagram>.new()

// Once another tab has changed the diagram, Undo here would erase that tab's work.
live saved =
  storage.slot("diagram", examples.all()[0], area: :unsent, on.outside_change: @history.clear())

pub live current = @saved.value
pub live can_undo = @history.can_undo()
pub live can_redo = @history.can_redo()

pub fn change<E>(make_change: fn(edit Diagram) fails E) fails E {
  var next = copy @current
  @history.change(edit next, make_change)
  if next != @current { @saved.set(next) }
}

// Makes a change that may be refused. If it is, this says why in a toast, and returns false.
pub fn attempt(make_change: fn(edit Diagram) fails Refusal) -> Bool {
  change(make_change) catch refusal {
    toasts.show(refusal.reason)
    return false
  }

  true
}

pub fn step_back() {
  var next = copy @current
  if @history.undo(edit next) { @saved.set(next) }
}

pub fn step_forward() {
  var next = copy @current
  if @history.redo(edit next) { @saved.set(next) }
}

task guard_unsaved_work {
  run while @saved.has_failed

  await router.ask_before_leaving("This diagram couldn't be saved here. Leave anyway?")
}

task report_unreadable {
  run while @saved.is_unreadable

  toasts.show(
    "The diagram that was saved here couldn't be read, so this is the example.",
    kind: :warning,
    duration: 0s,
  )
}
