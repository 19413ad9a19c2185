// One system: its figures and their reasons, its links, and what's been promised about it.
import icons { Icon }
import router
import widgets/dialog
import ../forms/marks { MarksForm }
import ../forms/promise_form { AddPromise }
import ../forms/system_form { SystemForm }
import ../parts/labels { SupplierBadge, SystemLink }
import ../parts/promise_card { PromiseCards }
import ../parts/reasons { ReturnReasons }
import ../parts/rehearsals { Rehearsals }
import ../rules/links { Link }
import ../rules/system { System, SystemId }
import ../store
import ../words

pub view SystemPage(id: SystemId) {
  if store.register.systems.get(id) is some(it) {
    <header>
      <hgroup><h1>{it.name}</h1><p>{what_rests_on(id)}</p></hgroup>
      <Buttons id={id} it={it}/>
    </header>
    <div class="with-aside">
      <div class="stack">
        <Figures id={id} it={it}/>
        <Rehearsals id={id} it={it}/>
        <Promises id={id}/>
      </div>
      <aside class="stack">
        <Neighbors
          title="Requires"
          ids={it.requires}
          marked={it.running_only}
          otherwise="Nothing, so it can start at once."
        />
        <RequiredBy id={id}/>
      </aside>
    </div>
  } else {
    <div class="empty">
      <h1>"This system isn’t in the register"</h1>
      <a href="?screen=systems">"See all systems"</a>
    </div>
  }
}

fn what_rests_on(id: SystemId) -> Text {
  waiting = links.with_dependents(store.register.systems, id)
  others = waiting.size - 1
  promised = store.findings.count(it => waiting.has(it.promise.system))
  var parts = List<Text>()
  if others > 0 {
    parts.push(others.with_noun("other system", "other systems"))
  }

  if promised > 0 { parts.push(promised.with_noun("promise", "promises")) }
  if parts.is_empty() { "Nothing rests on it." } else { "Resting on it: {parts.join(" and ")}." }
}

view Buttons(id: SystemId, it: System) {
  var is_editing = false

  <div class="row">
    <button on.click={@is_editing = true}><Icon name={icons.pencil}/>"Edit"</button>
    <button class="ghost" on.click={remove(id)}><Icon name={icons.trash_2}/>"Remove"</button>
  </div>
  if @is_editing {
    <SystemForm
      editing={(id, copy it)}
      on.saved={@is_editing = false}
      on.close={@is_editing = false}
    />
  }
}

// It asks first, since without this system, those that wait for it may look sooner than they are.
action remove(id: SystemId) {
  skip if running

  waiting = links.dependents(store.register.systems, id).count(other => other != id)
  promised = store.register.promises.count((_, promise) => promise.system == id)
  var detail = ""
  if waiting > 0 {
    detail += "{waiting.with_noun("system", "systems")} will no longer wait for it. "
  }

  if promised > 0 {
    detail += "{promised.with_noun("promise", "promises")} will go with it."
  }

  question = "Remove {store.system_name(id)}?"
  if await dialog.confirm(
    question,
    detail: detail.trim(),
    accept: "Remove it",
    is_destructive: true,
  ) {
    store.remove_system(id)
    router.replace("/?screen=systems")
  }
}

view Figures(id: SystemId, it: System) {
  live loss = store.outlook.loss(id)

  <div class="panel stack" id="figures">
    <dl class="figures">
      <div>
        <dt>"Own restore"</dt>
        <dd>{words.restore(store.restore_time(id))}</dd>
        <dd class="detail">
          if store.basis(id) is :what_if {
            "a what-if; the record says {words.restore(it.restore_time())}"
          } else {
            "{words.basis(it)}"
          }
          <SupplierBadge id={id}/>
        </dd>
      </div>
      <div>
        <dt>"Earliest return"</dt>
        <dd>{words.ready(store.outlook.ready(id))}</dd>
        <dd class="detail">"counted from the disaster"</dd>
      </div>
      <div>
        <dt>"Data it could lose"</dt>
        <dd>{words.loss(@loss)}</dd>
        <dd class="detail">
          {words.backup(it.backup)}
          if store.outlook.worst_backup(id) is some(worst) {
            ", but relies on "
            <SystemLink id={worst}/>
          }
        </dd>
      </div>
    </dl>
    <ReturnReasons id={id}/>
  </div>
}

view Promises(id: SystemId) {
  live findings = store.findings.filter(it => it.promise.system == id)

  <div class="row">
    <h2>
      if @findings.is_empty() { "No promises about it yet" } else { "Promises about it" }
    </h2>
    <AddPromise class="end" system={id}/>
  </div>
  <PromiseCards findings={@findings}/>
}

view RequiredBy(id: SystemId) {
  var is_marking = false

  live ids = links.dependents(store.register.systems, id)
  live marked = @ids.filter(other => store.is_running_only(Link { requirer: other, required: id }))

  <Neighbors title="Required by" ids={@ids} marked={@marked} otherwise="No other system.">
    if not @ids.is_empty() {
      <button class="small" on.click={@is_marking = true}>"Mark as running only…"</button>
    }
  </Neighbors>
  if @is_marking {
    <MarksForm required={id} on.close={@is_marking = false}/>
  }
}

view Neighbors(title: Str, ids: [SystemId], marked: [SystemId], otherwise: Str, children: view()) {
  <div class="panel neighbors">
    <h2>{title}</h2>
    children()
    if ids.is_empty() { <p class="muted">{otherwise}</p> }
    <ul class="list">
      for at, id in ids key at {
        <li>
          <div>
            <SystemLink id={id}/>
            if marked.has(id) { " " <small>"running only"</small> }
          </div>
          " "
          <span class="muted">{words.back_after(store.outlook.ready(id))}</span>
        </li>
      }
    </ul>
  </div>
}
