// Every system in one table.
import fields
import icons { Icon }
import router
import extra/data_table { column }
import ../forms/system_form { SystemForm }
import ../parts/labels { BasisBadge, StandingBadge, SupplierBadge }
import ../rules/links { Link }
import ../rules/system { Basis, SystemId }
import ../rules/verdict { Standing }
import ../store
import ../words

// The table sorts by these fields, and puts whatever has no figure last.
pub data Row {
  id: Text,
  name: Text,
  restore: Int?,
  basis: Basis,
  ready: Int?,
  loss: Int?,
  requires: Text,
  standing: Standing?,
}

pub Row is fields.Fields

fn row_of(id: SystemId, requires: [SystemId]) -> Row {
  Row {
    id: Text(id),
    name: store.system_name(id),
    restore: store.restore_time(id),
    basis: store.basis(id),
    ready: store.outlook.ready(id).known(),
    loss: store.outlook.loss(id).known(),
    requires: requires.map(required => requirement(Link { requirer: id, required })).join(", "),
    standing: store.standing_of(id),
  }
}

fn requirement(link: Link) -> Text {
  name = store.system_name(link.required)
  if store.is_running_only(link) { "{name} (running only)" } else { name }
}

pub view Systems() {
  live columns = [
    column("name", "System"),
    column("requires", "Requires", cell_class: "wrap"),
    column("restore", "Own restore", searchable: false),
    column("basis", "Based on", filter: true),
    column("ready", "Earliest return", searchable: false),
    column("loss", "Data it could lose", searchable: false),
    column("standing", "Promises", searchable: false),
  ]
  live rows = store.register.systems.map((id, it) => row_of(id, it.requires))
  live table = data_table.table(@rows, row => row.id, @columns, default_sort: "name")

  <header>
    <hgroup>
      <h1>"Systems"</h1>
      <p>"Open one to see what it rests on, or to record a rehearsal."</p>
    </hgroup>
    <AddSystem/>
  </header>
  <div class="panel">
    <data_table.DataTable table={@table} label="Systems">
      view cell(row, field) {
        match field {
          "name" => {
            <a class="row-link" href="?system={row.id}">{row.name}</a>
            <SupplierBadge id={SystemId(row.id)}/>
          }
          "restore" => "{words.restore(row.restore)}"
          "basis" => <BasisBadge basis={row.basis}/>
          "ready" => "{words.ready(store.outlook.ready(SystemId(row.id)))}"
          "loss" => "{words.loss(store.outlook.loss(SystemId(row.id)))}"
          "standing" => if row.standing is some(standing) { <StandingBadge standing={standing}/> }
          else => "{row.requires}"
        }
      }
    </data_table.DataTable>
  </div>
}

var is_adding = false

pub view AddSystem() {
  <button class="primary" on.click={@is_adding = true}>
    <Icon name={icons.plus}/>"Add a system"
  </button>
}

// The page draws this apart from the button, since another tab's change can take the button's
// screen away.
pub view NewSystemForm() {
  if @is_adding {
    <SystemForm
      on.saved={
        @is_adding = false
        router.push("/?system={Text(value)}")
      }
      on.close={@is_adding = false}
    />
  }
}
