// Marking requirements as running only.
import ../rules/links { Link }
import ../rules/register { Register }
import ../rules/system { SystemId }
import ../store
import ../words
import ./form { FormDialog, Problem }

// One form for all the systems that require this one directly.
pub view MarksForm(required: SystemId, on.close) {
  var marked = links.dependents(store.register.systems, required)
    .filter(requirer => store.is_running_only(Link { requirer, required }))
  var problem: Text? = none

  live name = store.system_name(required)
  live listed =
    words.alphabetical(store.register, links.dependents(store.register.systems, required))

  fn save(seen: Register) {
    form.save(:marks(required, @marked), seen)
    on.close()
  }

  <FormDialog
    title="Systems that require {@name}"
    problem={@problem}
    on.save={save(value) catch Problem(it) { @problem = it.message }}
    on.close={on.close()}
  >
    <div class="row">
      <button type="button" on.click={@marked = @listed}>"Mark all"</button>
      <button type="button" on.click={@marked.clear()}>"Clear all"</button>
      <span class="muted end" role="status">
        "{@listed.count(id => @marked.has(id))} of {@listed.size} marked"
      </span>
    </div>
    <div class="scrolling">
      <MarkBoxes
        ids={@listed}
        hint="Mark each system that needs {@name} to be up, but keeps no data there."
        marked={edit @marked}
      />
    </div>
  </FormDialog>
}

// A box for each of these systems. `hint` says what it means to tick one.
pub view MarkBoxes(ids: [SystemId], hint: Str, edit marked: List<SystemId>) {
  <fieldset class="marks" aria-describedby="marks-hint">
    <legend>"Running only"</legend>
    <small id="marks-hint">{hint}</small>
    <div class="boxes">
      for id in ids key Text(id) {
        <label>
          <input
            type="checkbox"
            aria-label="{store.system_name(id)}, running only"
            checked={@marked.has(id)}
            on.change={
              if checked { @marked.push(id) } else { @marked.retain(other => other != id) }
            }
          />
          {store.system_name(id)}
        </label>
      }
    </div>
  </fieldset>
}
