// The register that's saved in this browser, and what follows from it.
import locale
import storage
import extra/undo
import ./rules/entry { Entry, with_entry }
import ./rules/example
import ./rules/links { Link }
import ./rules/minutes { Minutes }
import ./rules/outlook { Outlook }
import ./rules/register { DepartmentId, PromiseId, Register }
import ./rules/stored
import ./rules/system { Basis, Rehearsal, SystemId }
import ./rules/verdict { Standing }
import ./words

var history = undo.History<Register>.new(max_steps: 200)

// The what-if's restore times, if one is on. Any change to the register ends it, so that it
// can't hide a new rehearsal.
pub var what_if = Map<SystemId, Minutes>()

live saved =
  storage.slot("register", example.hospital().records(), on.outside_change: take_outside_change())

pub live register = stored.register_from(@saved.value)
pub live recorded = Outlook(@register)
pub live recorded_findings = @recorded.findings()

// These include the what-if. The findings keep their order, so that none jumps out of sight.
pub live outlook = Outlook(@register.with_what_if(@what_if))
pub live findings = @recorded_findings.map(it => @outlook.finding(it.id, it.promise))

pub live is_unreadable = @saved.is_unreadable
pub live is_mended = stored.needs_mending(@saved.value)
pub live is_example = @register == example.hospital()
pub live can_undo = not @what_if.is_empty() or @history.can_undo()
pub live can_redo = @history.can_redo()

pub live systems_by_name = words.alphabetical(@register, @register.systems.keys())

pub live departments_by_name = {
  var ids = @register.departments.keys()
  locale.sort_by(edit ids, id => department_name(id))
  ids
}

pub fn has_own_work() -> Bool {
  catch_up()
  not @is_example and @register != Register()
}

pub fn enter(entry: Entry, seen: Register) { change(it => it = with_entry(it, entry, seen)) }

pub fn remove_system(id: SystemId) { change(it => it.remove_system(id)) }

pub fn remove_department(id: DepartmentId) { change(it => it.remove_department(id)) }

pub fn remove_promise(id: PromiseId) { change(it => it.remove_promise(id)) }

pub fn remove_rehearsal(id: SystemId, rehearsal: Rehearsal, at: Size) {
  change(it => it.remove_rehearsal(id, rehearsal, at))
}

pub fn replace_register(replacement: Register) { change(it => it = copy replacement) }

// Makes a change as one step that can be undone. If it fails, nothing is changed. It's private, so
// that a screen can't get round the claims in app.stet.
fn change<E>(make_change: pure fn(edit Register) fails E) fails E {
  before = @saved.change(it => {
    newest = stored.register_from(it)
    var changed = copy newest
    make_change(edit changed)
    it = changed.records()
    newest
  })

  if before != @register { @history.record(before) }
  end_what_if()
}

// During a what-if it only ends that, since the slider going back would hide any other effect.
pub fn undo_change() {
  if not @what_if.is_empty() { return end_what_if() }

  catch_up()
  var shown = copy @register
  if @history.undo(edit shown) { @saved.set(shown.records()) }
}

pub fn redo_change() {
  catch_up()
  var shown = copy @register
  if @history.redo(edit shown) { @saved.set(shown.records()) }
  end_what_if()
}

// A tab that was frozen may have missed another's change, which mustn't be overwritten unseen.
fn catch_up() { @saved.read_again() }

// After another tab's change, an undo here would erase that tab's work.
fn take_outside_change() {
  @history.clear()
  end_what_if()
}

pub fn set_what_if(id: SystemId, length: Minutes) {
  if @register.systems.get(id)?.restore_time() == length {
    _ = @what_if.swap_remove(id)
  } else {
    @what_if[id] = length
  }
}

pub fn end_what_if() { @what_if.clear() }

// A view can outlast its row for a moment, so a name that has gone is blank.
pub fn system_name(id: SystemId) -> Text { @register.systems.get(id)?.name else "" }

pub fn department_name(id: DepartmentId) -> Text { @register.departments.get(id) else "" }

pub fn is_running_only(link: Link) -> Bool {
  @register.systems.get(link.requirer)?.running_only.has(link.required) == true
}

pub fn has_supplier(id: SystemId) -> Bool { @register.systems.get(id)?.has_supplier == true }

pub fn restore_time(id: SystemId) -> Minutes? { @outlook.register.systems.get(id)?.restore_time() }

pub fn basis(id: SystemId) -> Basis {
  if @what_if.has(id) { :what_if } else { @register.systems.get(id)?.basis() else :untimed }
}

// How the worst of the promises about a system stands, if there are any.
pub fn standing_of(id: SystemId) -> Standing? {
  @findings.filter(it => it.promise.system == id).min_by(it => Int(it.standing))?.standing
}
