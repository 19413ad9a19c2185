// The register that's saved in this browser, and what follows from it.
import locale
import storage
import extra/undo
import ./rules/example
import ./rules/minutes { Minutes }
import ./rules/outlook { Outlook }
import ./rules/register { DepartmentId, Register }
import ./rules/system { Basis, SystemId }
import ./rules/verdict { Standing }

var history = undo.History<Register>.new(max_steps: 200)

// After another tab's change, an undo here would erase that tab's work.
live saved = storage.slot("register", example.hospital(), on.outside_change: @history.clear())

pub live register = @saved.value
pub live outlook = Outlook(@register)
pub live findings = @outlook.findings()
pub live can_undo = @history.can_undo()
pub live can_redo = @history.can_redo()

pub live systems_by_name = {
  var ids = @register.systems.keys()
  locale.sort_by(edit ids, id => system_name(id))
  ids
}

pub live departments_by_name = {
  var ids = @register.departments.keys()
  locale.sort_by(edit ids, id => department_name(id))
  ids
}

// Makes a change as one step that can be undone. If it fails, nothing is changed.
pub fn change<E>(make_change: pure fn(edit Register) fails E) fails E {
  before = @saved.change(it => {
    var changed = copy it
    make_change(edit changed)
    replace(edit it, changed)
  })

  if before != @register { @history.record(before) }
}

pub fn undo_change() {
  var shown = copy @register
  if @history.undo(edit shown) { @saved.set(shown) }
}

pub fn redo_change() {
  var shown = copy @register
  if @history.redo(edit shown) { @saved.set(shown) }
}

// A view can outlast its row for a moment, so a name that has gone is blank.
pub fn system_name(id: SystemId) -> Text { @register.systems.get(id)?.name else "" }

pub fn department_name(id: DepartmentId) -> Text { @register.departments.get(id) else "" }

pub fn restore_time(id: SystemId) -> Minutes? { @outlook.register.systems.get(id)?.restore_time() }

pub fn basis(id: SystemId) -> Basis { @register.systems.get(id)?.basis() else :untimed }

// How the worst of the promises about a system stands, if there are any.
pub fn standing_of(id: SystemId) -> Standing? {
  @findings.first_where(it => it.promise.system == id)?.standing
}
