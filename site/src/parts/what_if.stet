// Sliders for trying faster restores, without changing the register.
import icons { Icon }
import ../rules/minutes { Minutes, show }
import ../rules/suspects { Suspect, suspects }
import ../store

const most_sliders = 6

pub view WhatIf() {
  // They're chosen from what's recorded, so that they stay put while one is dragged.
  live found = suspects(store.recorded)
  live remaining = suspects(store.outlook)

  if not @found.is_empty() {
    <div class="panel what-if">
      <h2>"What if it were faster?"</h2>
      <p class="muted">"These restores cost the most. Drag one to see which promises come good."</p>
      for suspect in @found[..min(@found.size, most_sliders)] key Text(suspect.id) {
        <Slider
          suspect={suspect}
          delays={@remaining.first_where(it => it.id == suspect.id)?.delays else 0}
        />
      }
    </div>
  }
}

view Slider(suspect: Suspect, delays: Int) {
  live name = store.system_name(suspect.id)
  live length: Int = store.restore_time(suspect.id) else suspect.restore

  <label>
    <span class="name">
      {@name} " " <small>"delays {delays.with_noun("promise", "promises")}"</small>
    </span>
    " "
    <b class.is-what-if={@length != suspect.restore}>{show(@length)}</b>
    <input
      type="range"
      aria-label="Try a restore time for {@name}"
      aria-valuetext={show(@length)}
      min="0"
      max={suspect.restore}
      step={if suspect.restore % 5 == 0 { 5 } else { 1 }}
      value={@length}
      on.input={store.set_what_if(suspect.id, Minutes(value))}
    />
  </label>
}

// This shows on every screen, so that a what-if is never taken for the record.
pub view WhatIfBanner() {
  if not store.what_if.is_empty() {
    before = store.recorded_findings.count(it => it.standing is :broken)
    after = store.findings.count(it => it.standing is :broken)
    <div class="banner">
      <Icon name={icons.flask_conical}/>
      <span role="status">
        <b>"What-if, not recorded."</b>
        " With {store.what_if.size.with_noun("faster restore", "faster restores")}, broken promises "
        if after == before { "stay at {before}." } else { "go from {before} to {after}." }
      </span>
      <button class="small" on.click={store.end_what_if()}>"Back to the record"</button>
    </div>
  }
}
