// A chain of restores, drawn to scale against the time that was promised.
import ../rules/chains
import ../rules/minutes { show }
import ../rules/system { SystemId }
import ../store
import ../words
import ./labels { SupplierBadge, SystemLink }
import ./scale { percent }

// The steps below the bar say all that it shows, so a screen reader skips it.
pub view ChainBar(chain: [SystemId], due: Int?) {
  top = chain.first() else return
  ready = store.outlook.ready(top).known() else return
  span = max(ready, due else 0)

  <div class="chain-bar" class.has-due={due is not none} aria-hidden="true">
    for id in chain.reversed() key Text(id) {
      if chains.adds_no_time(store.register.systems, chain, id) { continue }
      slot = store.outlook.slots.get(id) else continue
      width = percent(slot.finish - slot.start, span)
      <span
        class="restore"
        data-basis={store.basis(id).name}
        data-tip="{store.system_name(id)}: {show(slot.finish - slot.start)}"
        style.left="{percent(slot.start, span)}%"
        style.width="{width}%"
      >
        if width > 14.0 { <span>{store.system_name(id)}</span> }
      </span>
    }
    if due is some(limit) {
      if ready > limit {
        <span class="overrun" style.left="{percent(limit, span)}%"></span>
      }
      <span class="due" class.at-end={limit * 2 > span} style.left="{percent(limit, span)}%">
        <span>"promised {show(limit)}"</span>
      </span>
    }
  </div>
}

pub view ChainSteps(chain: [SystemId]) {
  <ol class="chain-steps" aria-label="The slowest chain">
    for id in chain.reversed() key Text(id) {
      <li>
        <SystemLink id={id}/>
        " "
        <b>{words.restore(store.restore_time(id))}</b>
        if store.basis(id) is :estimated { " " <small>"estimate"</small> }
        if store.basis(id) is :what_if { " " <small class="is-what-if">"what-if"</small> }
        <SupplierBadge id={id}/>
        if chains.adds_no_time(store.register.systems, chain, id) {
          " " <small>"runs alongside, so isn’t added"</small>
        }
      </li>
    }
  </ol>
}
