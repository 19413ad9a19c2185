// Each department, and what it has been promised.
import icons { Icon }
import page
import widgets/dialog
import ../forms/form { FormDialog, Problem }
import ../parts/labels { StandingBadge, SystemLink }
import ../rules/minutes { show }
import ../rules/register { DepartmentId, Register }
import ../store
import ../words

pub view Departments() {
  var is_adding = false

  <header>
    <hgroup><h1>"Departments"</h1><p>"Who is counting on what."</p></hgroup>
    <button class="primary" on.click={@is_adding = true}>
      <Icon name={icons.plus}/>"Add a department"
    </button>
  </header>
  if store.departments_by_name.is_empty() {
    <p class="empty">"No departments are recorded yet."</p>
  }
  <div class="departments" tabindex="-1">
    for id in store.departments_by_name key Text(id) { <Department id={id}/> }
  </div>
  if @is_adding { <NameForm editing={none} on.close={@is_adding = false}/> }
}

view Department(id: DepartmentId) {
  var is_renaming = false
  live name = store.department_name(id)
  live findings = store.findings.filter(it => it.promise.department == id)

  <article class="panel">
    <header>
      <h2>{@name}</h2>
      <button class="ghost icon" aria-label="Rename {@name}" on.click={@is_renaming = true}>
        <Icon name={icons.pencil}/>
      </button>
      <button class="ghost icon" aria-label="Remove {@name}" on.click={remove(id, @findings.size)}>
        <Icon name={icons.trash_2}/>
      </button>
    </header>
    if @findings.is_empty() { <p class="muted">"It has been promised nothing."</p> }
    <ul class="list">
      for finding in @findings {
        <li>
          <div>
            <SystemLink id={finding.promise.system}/>
            " "
            <small>
              "Promised in {show(finding.promise.back_within)}, {words.back_after(finding.ready)}"
            </small>
            if finding.promise.loss_limit is some(limit) and finding.on_loss is not some(:kept(_)) {
              " "
              <small>"{words.could_lose(finding.loss)} The limit is {show(limit)}."</small>
            }
          </div>
          " "
          <StandingBadge standing={finding.standing}/>
        </li>
      }
    </ul>
  </article>
  if @is_renaming { <NameForm editing={id} on.close={@is_renaming = false}/> }
}

action remove(id: DepartmentId, promised: Int) {
  skip if running

  question = "Remove {store.department_name(id)}?"
  detail = if promised > 0 {
    "{promised.with_noun("promise", "promises")} will go with it."
  } else {
    ""
  }

  if await dialog.confirm(question, detail: detail, accept: "Remove it", is_destructive: true) {
    store.remove_department(id)
  }
}

view NameForm(editing: DepartmentId?, on.close) {
  var name = editing.map(id => store.department_name(id)) else ""
  var problem: Text? = none

  fn save(seen: Register) {
    id = editing else DepartmentId(page.uuid())
    valid_name = form.read_name(@name)
    form.save(:department(id, valid_name), seen)
    on.close()
  }

  <FormDialog
    title={if editing is none { "Add a department" } else { "Rename the department" }}
    problem={@problem}
    on.save={save(value) catch Problem(it) { @problem = it.message }}
    on.close={on.close()}
  >
    <label>"Name" <input autocomplete="off" value={edit @name}/></label>
  </FormDialog>
}
