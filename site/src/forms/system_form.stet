// Adds a system, or changes one.
import page
import text_search
import widgets/combobox { Option }
import ../rules/links
import ../rules/register { Register, is_same_name }
import ../rules/system { Backup, Details, System, SystemId }
import ../store
import ./form { FormDialog, Problem, TimeField }
import ./marks { MarkBoxes }

table BackupKind | label: Str {
  unknown        | "Not known yet"
  interval       | "Backed up at an interval"
  not_backed_up  | "Not backed up"
  keeps_no_data  | "Keeps no data of its own"
}

table kind_of(backup: Backup) -> BackupKind {
  :unknown       => :unknown
  :interval(_)   => :interval
  :not_backed_up => :not_backed_up
  :keeps_no_data => :keeps_no_data
}

fn read_backup(kind: BackupKind, interval: Str) -> Backup {
  match kind {
    :unknown => :unknown
    :interval => :interval(form.read_time("Backup interval", interval))
    :not_backed_up => :not_backed_up
    :keeps_no_data => :keeps_no_data
  }
}

fn estimate_hint(has_supplier: Bool, is_rehearsed: Bool) -> Text {
  from = if has_supplier { "the disaster" } else { "when all that it requires is up" }
  advice = if is_rehearsed {
    "This system has been rehearsed, and its latest rehearsal overrides any estimate."
  } else {
    "Leave it blank if nobody knows."
  }

  "Count from {from}. {advice}"
}

// Without `editing`, it adds a system.
pub view SystemForm(editing: (SystemId, System)? = none, on.saved: SystemId, on.close) {
  var id = editing?.0 else SystemId(page.uuid())
  var name: Text = editing?.1.name else ""
  var estimate = form.time_text(editing?.1.estimate)
  var requires: List<SystemId> = editing?.1.requires else []
  var running_only: List<SystemId> = editing?.1.running_only else []
  var has_supplier = editing?.1.has_supplier else false
  var backup_kind = kind_of(editing?.1.backup else :unknown)
  var interval = if editing?.1.backup is some(:interval(length)) {
    form.time_text(length)
  } else {
    ""
  }

  var search = ""
  var problem: Text? = none

  live is_rehearsed = editing?.1.basis() == :rehearsed

  fn save(seen: Register) {
    valid_name = form.read_name(@name)

    // To drop a name that was typed and never picked would make the system look sooner than it is.
    if not @search.is_blank() {
      fail Problem { message: "Requires: Pick “{@search.trim()}” from the list, or clear it." }
    }

    details = Details {
      name: valid_name,
      requires: @requires,
      running_only: @running_only,
      has_supplier: @has_supplier,
      estimate: form.read_optional_time("Estimated restore time", @estimate),
      backup: read_backup(@backup_kind, @interval),
    }

    form.save(:system(@id, details), seen)
    on.saved(@id)
  }

  <FormDialog
    title={if editing is none { "Add a system" } else { "Edit the system" }}
    problem={@problem}
    on.save={save(value) catch Problem(it) { @problem = it.message }}
    on.close={on.close()}
  >
    <label>"Name" <input autocomplete="off" value={edit @name}/></label>
    <Requirements
      id={@id}
      chosen={edit @requires}
      marked={edit @running_only}
      search={edit @search}
    />
    <fieldset>
      <legend>"Who restores it"</legend>
      <label>
        <input type="checkbox" aria-describedby="supplier-hint" checked={edit @has_supplier}/>
        "Restored by a supplier"
      </label>
      <small id="supplier-hint" class="muted">
        "A supplier starts work at the disaster. The system still isn’t back before all that it requires."
      </small>
    </fieldset>
    <TimeField
      label="Estimated restore time"
      hint={estimate_hint(@has_supplier, @is_rehearsed)}
      text={edit @estimate}
    />
    <label>
      "Backup"
      <select value={edit @backup_kind}>
        for kind in BackupKind.all { <option value={kind.name}>{kind.label}</option> }
      </select>
    </label>
    if @backup_kind is :interval {
      <TimeField
        label="Backup interval"
        hint="Enter 0 for a continuous copy."
        text={edit @interval}
      />
    }
  </FormDialog>
}

view Requirements(
  id: SystemId,
  edit chosen: List<SystemId>,
  edit marked: List<SystemId>,
  edit search: Text,
) {
  // Enter picks the first, so that has to be the one whose whole name was typed, if any.
  live offered = store.systems_by_name
    .filter(other => other != id and text_search.contains(store.system_name(other), @search))
    .sorted_by(other => not is_same_name(store.system_name(other), @search))

  live circular =
    @chosen.filter(other => links.with_supports(store.register.systems, other).has(id))

  <div class="field">
    <label for="requires">"Requires"</label>
    <combobox.MultiSelect
      id="requires"
      placeholder="Find a system"
      chosen={@chosen.map(option_for)}
      options={@offered.map(option_for)}
      on.search={@search = value}
      on.change={
        @chosen = value.map(option => SystemId(option.value))
        @marked = @marked.filter(other => @chosen.has(other))
      }
    />
    for other in @circular key Text(other) {
      <small class="danger" role="status">
        "{store.system_name(other)} relies on this system, so that makes a circle."
      </small>
    }
  </div>
  if not @chosen.is_empty() {
    <MarkBoxes
      ids={@chosen}
      hint="Mark a requirement if this system needs it to be up, but keeps no data there."
      marked={edit @marked}
    />
  }
}

fn option_for(id: SystemId) -> Option { Option { value: Text(id), label: store.system_name(id) } }
