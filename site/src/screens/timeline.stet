// The whole recovery on one scale, with a clock that can be dragged or played.
import icons { Icon }
import widgets/menus { Popover }
import ../parts/labels { SystemLink }
import ../parts/scale { percent }
import ../rules/axis { Axis, axis_for }
import ../rules/links
import ../rules/minutes { show }
import ../rules/outlook { Finding }
import ../rules/stage { Stage, in_order, is_overdue, stage_at }
import ../rules/system { SystemId }
import ../store
import ../words

const milliseconds_to_play = 12_000.0

pub view Timeline() {
  // The clock rests at the end until it's moved.
  var moved_to: Int? = none
  var is_playing = false

  live axis = axis_for(store.outlook)
  live now = min(@moved_to else @axis.span, @axis.span)

  task play {
    run while @is_playing

    var reached = if @now == @axis.span { 0.0 } else { F64(@now) }
    var last_frame = await Window.next_frame()
    while reached < F64(@axis.span) {
      frame = await Window.next_frame()

      // A hidden tab gets no frames, so a long gap doesn't count in full.
      reached += min(frame - last_frame, 250.0) / milliseconds_to_play * F64(@axis.span)
      last_frame = frame
      @moved_to = reached.to_int_clamped(0, @axis.span)
    }

    @is_playing = false
  }

  <header>
    <hgroup>
      <h1>"Timeline"</h1>
      <p>
        "Each restore starts as soon as all that it requires is back, or at the disaster if a supplier does it, and they run side by side. No system is back before all that it requires."
      </p>
    </hgroup>
    <button class="primary play" on.click={@is_playing = not @is_playing}>
      if @is_playing {
        <Icon name={icons.pause}/>"Pause"
      } else {
        <Icon name={icons.play}/>"Play the recovery"
      }
    </button>
  </header>
  <div class="panel stack">
    <Situation now={@now}/>
    <div class="line">
      <input
        type="range"
        aria-label="Time since the disaster"
        aria-valuetext={show(@now)}
        min="0"
        max={@axis.span}
        value={@now}
        on.input={(@moved_to, @is_playing) = (value, false)}
      />
    </div>
    <Chart axis={@axis} now={@now}/>
    <Legend/>
  </div>
}

view Situation(now: Int) {
  live stages = store.systems_by_name.map(id => stage_at(store.outlook, id, now))
  live most_digits = "{@stages.size}".size

  <div class="situation">
    <h2>"{show(now)} in"</h2>
    <p class="counts">
      for stage in Stage.all {
        count = "{@stages.count(it => it == stage)}"

        // It keeps room for the most digits that it could have, so that the line always wraps
        // alike.
        <span data-stage={stage.name} style.padding-right="{@most_digits - count.size}ch">
          "{count} {stage.name}"
        </span>
        " "
      }
    </p>
    <Overdue now={now}/>
  </div>
}

// The line has the count and as many names as fit. The whole list floats, so that it moves nothing.
view Overdue(now: Int) {
  live late = store.findings.filter(it => is_overdue(store.outlook, it.promise, now))
  live names = Set.of(@late.map(it => store.department_name(it.promise.department))).keys()

  <div class="overdue" class.danger={not @names.is_empty()}>
    <Popover class="link" popup_label="Overdue departments">
      view label() {
        "{@names.size.with_noun("department", "departments")} overdue"
        <Icon name={icons.chevron_down}/>
      }
      if @names.is_empty() {
        <p>"Nobody is overdue at this point."</p>
      } else {
        <ul>
          for name in @names { <li>{name}</li> }
        </ul>
      }
    </Popover>
    " "
    <span class="names">{@names.join(", ")}</span>
  </div>
}

view Chart(axis: Axis, now: Int) {
  var pointed_at: SystemId? = none
  live supports = @pointed_at.map(id => links.with_supports(store.register.systems, id))

  <div class="chart">
    <div class="line backdrop" aria-hidden="true">
      <div class="track">
        for tick in axis.ticks() {
          <span class="tick" style.left="{percent(tick, axis.span)}%">
            <span>
              {if tick == 0 { "0" } else { show(tick) }}
            </span>
          </span>
        }
        <span class="future" style.left="{percent(now, axis.span)}%"></span>
      </div>
    </div>
    <ol on.pointerleave={@pointed_at = none}>
      for id in in_order(store.outlook) key Text(id) {
        <li
          class="line"
          class.dimmed={@supports?.has(id) == false}
          on.pointerenter={@pointed_at = id}
        >
          <span class="name" data-stage={stage_at(store.outlook, id, now).name}>
            <SystemLink id={id}/>
          </span>
          " "
          <Track id={id} span={axis.span}/>
          " "
          <span class="ready">{words.ready(store.outlook.ready(id))}</span>
        </li>
      }
    </ol>
  </div>
}

view Track(id: SystemId, span: Int) {
  <div class="track">
    match store.outlook.slots.get(id) {
      some(slot) if slot.is_known => {
        <span
          class="restore"
          data-basis={store.basis(id).name}
          data-tip="From {show(slot.start)} to {show(slot.restored)}"
          style.left="{percent(slot.start, span)}%"
          style.width="{percent(slot.restored - slot.start, span)}%"
        ></span>
        if slot.restored < slot.finish {
          <span
            class="held"
            data-tip="Waits until {show(slot.finish)} for what it requires"
            style.left="{percent(slot.restored, span)}%"
            style.width="{percent(slot.finish - slot.restored, span)}%"
          ></span>
        }
      }
      some(_) => {
        names = store.outlook.untimed(id).map(it => store.system_name(it))
        <span class="no-time warning">"No restore time for {names.join(", ")}"</span>
      }
      none => <span class="no-time danger">"Held up by a circle"</span>
    }
    for finding in store.findings if finding.promise.system == id {
      <Deadline finding={finding} span={span}/>
    }
  </div>
}

view Deadline(finding: Finding, span: Int) {
  due = finding.promise.back_within
  label = "Promised to {store.department_name(finding.promise.department)} in {show(due)}"

  if finding.ready is :exactly(ready) and ready > due {
    <span
      class="late"
      style.left="{percent(due, span)}%"
      style.width="{percent(ready - due, span)}%"
    ></span>
  }
  <span
    class="deadline {words.tone(finding.on_return.standing())}"
    class.is-later={due > span}
    role="img"
    aria-label={label}
    data-tip={label}
    style.left="{percent(min(due, span), span)}%"
  ></span>
}

view Legend() {
  <p class="legend">
    <span><i class="restore"></i>"Rehearsed"</span>
    <span><i class="restore" data-basis="estimated"></i>"Estimated"</span>
    if store.outlook.slots.any((_, slot) => slot.is_known and slot.restored < slot.finish) {
      <span><i class="held"></i>"Restored by its supplier, and waiting"</span>
    }
    <span><i class="deadline success"></i>"Promised time, met"</span>
    <span><i class="deadline danger"></i>"Missed"</span>
    <span><i class="deadline warning"></i>"Can’t tell"</span>
    <span><i class="deadline is-later"></i>"Due off the scale"</span>
  </p>
}
