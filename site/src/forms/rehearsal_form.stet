// Records a timed rehearsal of one system.
import time
import unicode
import ../calendar { today }
import ../rules/register { Register }
import ../rules/system { Rehearsal, SystemId }
import ../store
import ./form { FormDialog, Problem, TimeField }

pub view RehearsalForm(id: SystemId, on.close) {
  var date: time.Date? = today()
  var took = ""
  var note = ""
  var problem: Text? = none

  fn save(seen: Register) {
    held_on = @date else fail Problem { message: "Give the day that it was held." }

    // One with a mistyped year would override every real rehearsal until then.
    if held_on > today() {
      fail Problem { message: "A rehearsal can’t be dated in the future." }
    }

    length = form.read_time("Time taken", @took)
    rehearsal = Rehearsal { date: held_on, took: length, note: unicode.trim(@note) }
    form.save(:rehearsal(id, rehearsal), seen)
    on.close()
  }

  <FormDialog
    title="Rehearsal of {store.system_name(id)}"
    problem={@problem}
    on.save={save(value) catch Problem(it) { @problem = it.message }}
    on.close={on.close()}
  >
    <TimeField
      label="Time taken"
      hint={
        if store.has_supplier(id) {
          "Count from the disaster, since a supplier restores this system."
        } else {
          "Count this system’s own restore, from when all that it requires was up."
        }
      }
      text={edit @took}
    />
    <label>"Held on" <input type="date" value={edit @date}/></label>
    <label>"Note (optional)" <input autocomplete="off" value={edit @note}/></label>
  </FormDialog>
}
