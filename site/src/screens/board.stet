// The first screen: every promise, with the worst first.
import ../forms/promise_form { AddPromise }
import ../parts/gaps { Gaps }
import ../parts/promise_card { PromiseCards }
import ../parts/what_if { WhatIf }
import ../rules/verdict { Standing }
import ../store
import ../words

pub view Board() {
  <header>
    <hgroup>
      <h1>{words.headline(store.findings.map(it => it.standing))}</h1>
      <p>"What each department was promised after a disaster, beside what its systems allow."</p>
    </hgroup>
    <AddPromise class="primary"/>
  </header>
  <div class="with-aside">
    <Promises/>
    <aside class="stack"><WhatIf/><Gaps/></aside>
  </div>
}

view Promises() {
  var only: Standing? = none
  live standings = store.findings.map(it => it.standing)
  live shown = store.findings.filter(it => @only is none or @only == it.standing)

  <div class="stack">
    <div class="segmented" role="group" aria-label="Show">
      <button aria-pressed={@only is none} on.click={@only = none}>"All {@standings.size}"</button>
      for standing in Standing.all {
        <button aria-pressed={@only == standing} on.click={@only = standing}>
          "{standing.label} {@standings.count(it => it == standing)}"
        </button>
      }
    </div>
    if @shown.is_empty() {
      <p class="empty">
        if @standings.is_empty() {
          "Add a promise to see whether the systems can keep it."
        } else {
          "There are no promises of this kind."
        }
      </p>
    }
    <PromiseCards findings={@shown}/>
  </div>
}
