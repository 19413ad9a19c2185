// Every system and what it requires, as boxes and arrows.
import extra/zoomable { Zoom, Zoomable }
import ../parts/labels { StandingIcon }
import ../parts/scale { percent }
import ../rules/layout { Layout, box_height, box_width, lay_out, left_of }
import ../rules/links { Link }
import ../rules/system { SystemId }
import ../store
import ../words

const font_size = 14

type LinkKind = plain | late | circular

// On a phone, the whole map would be too small to read.
fn first_zoom() -> Zoom {
  window = max(Window.size().0, 1)
  needed = F64(lay_out(store.register.systems).width) * 0.75 / F64(window)
  Zoom.new(scale: if window < 640 { min(needed, 4.0) } else { 1.0 })
}

pub view DependencyMap() {
  var zoom = first_zoom()

  <header>
    <hgroup>
      <h1>"Map"</h1>
      <p>
        "An arrow leads from a system to one that waits for it. Point at a box to trace its links."
      </p>
    </hgroup>
  </header>
  <div class="panel stack">
    <Zoomable label="Map of dependencies" zoom={edit @zoom}><Drawing/></Zoomable>
    <p class="legend">
      <span><i data-kind="late"></i>"The slowest chain of a late promise"</span>
      <span><i data-kind="circular"></i>"A circle"</span>
      <span><i data-kind="plain"></i>"Any other dependency"</span>
      <span>
        <svg width="38" height="8" aria-hidden="true">
          <path class="beads" data-kind="plain" d="M0 4 H38"/><path class="line" d="M0 4 H38"/>
        </svg>
        "Dots on any arrow: running only, so no data is kept there"
      </span>
    </p>
  </div>
}

fn link_kinds() -> Map<Link, LinkKind> {
  var kinds = Map<Link, LinkKind>()
  for requirer, it in store.register.systems {
    for required in it.requires { kinds[Link { requirer, required }] = :plain }
  }

  for circle in store.recorded.circles {
    for link in circle.links { kinds[link] = :circular }
  }

  for finding in store.findings {
    if finding.on_return is not :broken(_) { continue }
    chain = store.outlook.slowest_chain(finding.promise.system)
    for at in 1..chain.size {
      kinds[Link { requirer: chain[at - 1], required: chain[at] }] = :late
    }
  }

  kinds
}

view Drawing() {
  var pointed_at: SystemId? = none

  live systems = store.register.systems
  live layout = lay_out(@systems)
  live beneath = @pointed_at.map(id => links.with_supports(@systems, id))
  live above = @pointed_at.map(id => links.with_dependents(@systems, id))

  <div class="room" style.--width={@layout.width} style.--height={@layout.height}>
    <div class="map">
      <svg
        viewBox="0 0 {@layout.width} {@layout.height}"
        preserveAspectRatio="none"
        aria-hidden="true"
      >
        <Arrowhead/>
        <Arrows layout={@layout} beneath={@beneath} above={@above}/>
      </svg>
      for id, _ in @layout.columns key Text(id) {
        <SystemBox
          id={id}
          layout={@layout}
          is_dimmed={@beneath?.has(id) == false and @above?.has(id) == false}
          on.point={@pointed_at = if value { id } else { none }}
        />
      }
    </div>
  </div>
}

view Arrowhead() {
  <marker
    id="arrowhead"
    viewBox="0 0 8 8"
    refX="8"
    refY="4"
    markerWidth="9"
    markerHeight="9"
    markerUnits="userSpaceOnUse"
    orient="auto"
  >
    <path d="M0 0 L8 4 L0 8 z"/>
  </marker>
}

// While a box is pointed at, `beneath` and `above` have the systems that are traced from it. A view
// for each arrow would make a large map a fifth slower to open.
view Arrows(layout: Layout, beneath: Set<SystemId>?, above: Set<SystemId>?) {
  // The links that matter most are drawn last, on top of the others.
  live in_order = link_kinds().map((link, kind) => (link, kind)).sorted_by(it => Int(it.1))

  for (link, kind) in @in_order key "{Text(link.required)} {Text(link.requirer)}" {
    path = layout.arrow(link)
    is_dimmed = beneath?.has(link.requirer) == false and above?.has(link.required) == false
    if store.is_running_only(link) {
      <path class="beads" class.dimmed={is_dimmed} data-kind={kind.name} d={path}/>
    }
    <path
      class="arrow"
      class.dimmed={is_dimmed}
      data-kind={kind.name}
      data-link="{store.system_name(link.required)} → {store.system_name(link.requirer)}"
      d={path}
    />
  }
}

// It lies over the arrows, and is sized in shares of the map so that the two shrink together.
view SystemBox(id: SystemId, layout: Layout, is_dimmed: Bool, on.point: Bool) {
  column = layout.columns.get(id) else return
  name = store.system_name(id)
  ready = words.back_after(store.outlook.ready(id))
  standing = store.standing_of(id)
  promised = standing.map(it => ". Promises: {it.label}") else ""

  <a
    class="box"
    class.dimmed={is_dimmed}
    href="?system={Text(id)}"
    draggable="false"
    aria-label="{name}, {ready}{promised}"
    data-standing={standing?.name}
    style.left="{percent(left_of(column), layout.width)}%"
    style.top="{percent(layout.middle_of(id) - box_height / 2, layout.height)}%"
    style.width="{percent(box_width, layout.width)}%"
    style.height="{percent(box_height, layout.height)}%"
    style.font-size="{percent(font_size, layout.width)}cqw"
    on.pointerenter={on.point(true)}
    on.pointerleave={on.point(false)}
    on.focus={on.point(true)}
    on.blur={on.point(false)}
  >
    <b class="name">{name}</b>
    <span class="ready">{ready}</span>
    if standing is some(it) {
      <span class="sign {words.tone(it)}"><StandingIcon standing={it}/></span>
    }
  </a>
}
