// Marking requirements as running only.
import ../rules/system { SystemId }
import ../store

// A box for each of these systems. `hint` says what it means to tick one.
pub view MarkBoxes(ids: [SystemId], hint: Str, edit marked: List<SystemId>) {
  <fieldset class="marks" aria-describedby="marks-hint">
    <legend>"Running only"</legend>
    <small id="marks-hint">{hint}</small>
    <div class="boxes">
      for id in ids key Text(id) {
        <label>
          <input
            type="checkbox"
            aria-label="{store.system_name(id)}, running only"
            checked={@marked.has(id)}
            on.change={
              if checked { @marked.push(id) } else { @marked.retain(other => other != id) }
            }
          />
          {store.system_name(id)}
        </label>
      }
    </div>
  </fieldset>
}
