// Records a promise, or changes one.
import icons { Icon }
import page
import text_search
import unicode
import widgets/combobox
import ../rules/register { DepartmentId, Promise, PromiseId, Register }
import ../rules/system { Name, SystemId }
import ../store
import ./form { FormDialog, Problem, TimeField }

// A button that opens the form, which starts with `system` chosen if there is one.
pub view AddPromise(system: SystemId? = none, ...button) {
  var is_adding = false

  <button on.click={@is_adding = true} ...><Icon name={icons.plus}/>"Add a promise"</button>
  if @is_adding {
    <PromiseForm about={system} on.close={@is_adding = false}/>
  }
}

// Without `editing`, it adds a promise.
pub view PromiseForm(editing: (PromiseId, Promise)? = none, about: SystemId? = none, on.close) {
  var department = editing.map(it => store.department_name(it.1.department)) else ""
  var system = Text(editing?.1.system else about else SystemId(""))
  var back_within = form.time_text(editing?.1.back_within)
  var loss_limit = form.time_text(editing?.1.loss_limit)
  var problem: Text? = none

  fn save(seen: Register) {
    name = Name.of(unicode.trim(@department)) else fail Problem { message: "Name the department." }
    if @system.is_empty() { fail Problem { message: "Choose a system." } }

    existing = store.register.department_named(name)
    id = editing?.0 else PromiseId(page.uuid())
    promise = Promise {
      department: existing else DepartmentId(page.uuid()),
      system: SystemId(@system),
      back_within: form.read_time("Back within", @back_within),
      loss_limit: form.read_optional_time("Loses at most", @loss_limit),
    }

    form.save(:promise(id, promise, if existing is none { name } else { none }), seen)
    on.close()
  }

  <FormDialog
    title={if editing is none { "Add a promise" } else { "Edit the promise" }}
    problem={@problem}
    on.save={save(value) catch Problem(it) { @problem = it.message }}
    on.close={on.close()}
  >
    <DepartmentField name={edit @department}/>
    <label>
      "System"
      <select value={edit @system}>
        <option value="">"Choose a system"</option>
        for id in store.systems_by_name key Text(id) {
          <option value={Text(id)}>{store.system_name(id)}</option>
        }
      </select>
    </label>
    <TimeField label="Back within" hint="Count from the disaster." text={edit @back_within}/>
    <TimeField
      label="Loses at most"
      hint="How much recent data may be lost. Leave it blank if that wasn’t promised."
      text={edit @loss_limit}
    />
  </FormDialog>
}

view DepartmentField(edit name: Text) {
  live names = store.departments_by_name.map(id => store.department_name(id))
  live offered = Set.of(@names.filter(it => text_search.contains(it, @name))).keys()
  live is_new = not @name.is_blank() and store.register.department_named(@name) is none

  <div class="field">
    <label for="department">"Department"</label>
    <combobox.Combobox
      id="department"
      text={@name}
      options={@offered}
      no_options=""
      on.input={@name = value}
      on.pick={@name = value}
    >
      view row(it) { {it} }
    </combobox.Combobox>
    <small class="muted">
      if @is_new { "This will be a new department." } else { "Pick one, or type a new name." }
    </small>
  </div>
}
