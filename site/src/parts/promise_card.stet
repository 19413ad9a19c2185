// One promise: what was promised, what's possible, and the gap between them.
import ../rules/outlook { Finding }
import ../rules/minutes { show }
import ../store
import ../words
import ./labels { StandingBadge, SystemLink }

pub view PromiseCard(finding: Finding) {
  promise = finding.promise
  (margin_label, margin) = words.margin(finding.on_return)

  <li class="promise" data-standing={finding.standing.name}>
    <header>
      <h2>
        <span class="department">{store.department_name(promise.department)}</span>
        " "
        <SystemLink id={promise.system}/>
      </h2>
      <StandingBadge standing={finding.standing}/>
    </header>
    <dl class="figures">
      <div><dt>"Promised back in"</dt><dd>{show(promise.back_within)}</dd></div>
      <div><dt>"Earliest return"</dt><dd>{words.ready(finding.ready)}</dd></div>
      <div>
        <dt>{margin_label}</dt>
        <dd class={words.tone(finding.on_return.standing())}>{margin}</dd>
      </div>
    </dl>
  </li>
}
