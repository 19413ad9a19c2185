// Small pieces that every screen uses.
import icons { Icon }
import ../rules/system { Basis, SystemId }
import ../rules/verdict { Standing }
import ../store
import ../words

pub view SystemLink(id: SystemId) {
  <a class="system-link" href="?system={Text(id)}">{store.system_name(id)}</a>
}

// The links are joined as in a sentence: "A, B and C", or "A, B, C and 2 more".
pub view SystemLinks(ids: [SystemId], more: Int = 0) {
  for at, id in ids key at {
    if at > 0 {
      if at == ids.size - 1 and more == 0 { " and " } else { ", " }
    }
    <SystemLink id={id}/>
  }
  if more > 0 { " and {more.with_commas()} more" }
}

// Systems in the order that they come back.
pub view Trail(ids: [SystemId]) {
  for at, id in ids key at {
    if at > 0 { " → " }
    <SystemLink id={id}/>
  }
}

// Each standing has a shape of its own, so that color isn't the only sign.
pub view StandingIcon(standing: Standing) {
  match standing {
    :broken => <Icon name={icons.octagon_x}/>
    :undecided => <Icon name={icons.circle_question_mark}/>
    :kept => <Icon name={icons.circle_check}/>
  }
}

pub view StandingBadge(standing: Standing) {
  <span class="badge {words.tone(standing)}">
    <StandingIcon standing={standing}/>
    {standing.label}
  </span>
}

pub view SupplierBadge(id: SystemId) {
  if store.has_supplier(id) { " " <span class="badge supplier">"supplier"</span> }
}

pub view BasisBadge(basis: Basis) {
  match basis {
    :rehearsed => <span class="badge primary">"Rehearsed"</span>
    :estimated => <span class="badge">"Estimated"</span>
    :untimed => <span class="badge warning">"Untimed"</span>
    :what_if => <span class="badge is-what-if">"What-if"</span>
  }
}
