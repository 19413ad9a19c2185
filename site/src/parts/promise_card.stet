// One promise: what was promised, what's possible, and the gap between them.
import icons { Icon }
import widgets/dialog
import ../forms/promise_form { PromiseForm }
import ../rules/minutes { show }
import ../rules/outlook { Finding }
import ../rules/register { Promise, PromiseId }
import ../rules/verdict { Verdict }
import ../store
import ../words
import ./labels { StandingBadge, SystemLink, Trail }
import ./reasons { NotCounted, ReturnReasons, WeakBackups }

const most_other_chains = 3

// The form belongs to the list, since another tab's change can take away the card that opened it.
pub view PromiseCards(findings: [Finding]) {
  var editing: (PromiseId, Promise)? = none

  <ul class="cards">
    for finding in findings {
      <PromiseCard finding={finding} on.edit={@editing = (finding.id, finding.promise)}/>
    }
  </ul>
  if @editing is not none {
    <PromiseForm editing={@editing} on.close={@editing = none}/>
  }
}

view PromiseCard(finding: Finding, on.edit) {
  promise = finding.promise

  <li class="promise" data-standing={finding.standing.name}>
    <header>
      <h2>
        <span class="department">{store.department_name(promise.department)}</span>
        " "
        <SystemLink id={promise.system}/>
      </h2>
      <StandingBadge standing={finding.standing}/>
      <Buttons id={finding.id} promise={promise} on.edit={on.edit()}/>
    </header>
    <Comparison
      promised={("Promised back in", show(promise.back_within))}
      possible={("Earliest return", words.ready(finding.ready))}
      verdict={finding.on_return}
    />
    <ReturnReasons id={promise.system} due={promise.back_within}/>
    if finding.on_return is :broken(_) { <OtherLateChains promise={promise}/> }
    <DataLoss finding={finding}/>
  </li>
}

view Buttons(id: PromiseId, promise: Promise, on.edit) {
  live department = store.department_name(promise.department)
  live title = "{@department}’s promise about {store.system_name(promise.system)}"

  <div class="buttons">
    <button class="ghost icon small" aria-label="Edit {@title}" on.click={on.edit()}>
      <Icon name={icons.pencil}/>
    </button>
    <button class="ghost icon small" aria-label="Remove {@title}" on.click={remove(id, @title)}>
      <Icon name={icons.trash_2}/>
    </button>
  </div>
}

// It asks first, since the next card moves up under the pointer, where a second click would land.
action remove(id: PromiseId, title: Text) {
  skip if running

  if await dialog.confirm("Remove {title}?", accept: "Remove it", is_destructive: true) {
    store.remove_promise(id)
  }
}

view OtherLateChains(promise: Promise) {
  // One more than is shown is asked for, to learn whether there are others.
  live late = store.outlook.other_late_chains(promise, most_other_chains + 1)

  if not @late.is_empty() {
    <div class="also-late">
      <p>"Too slow as well:"</p>
      <ul>
        for at, it in @late[..min(@late.size, most_other_chains)] key at {
          <li><span><Trail ids={it.steps.reversed()}/></span> " " <b>{words.trim(it.over)}</b></li>
        }
      </ul>
      if @late.size > most_other_chains {
        <p>"There are more, which show once these are trimmed."</p>
      }
    </div>
  }
}

// Data gets figures of its own only when it's a problem. Otherwise a line is enough.
view DataLoss(finding: Finding) {
  limit = finding.promise.loss_limit

  <div class="loss">
    if limit is some(most) and finding.on_loss is some(verdict) and verdict is not :kept(_) {
      <Comparison
        promised={("Promised to lose at most", show(most))}
        possible={("Data it could lose", words.loss(finding.loss))}
        verdict={verdict}
      />
      <WeakBackups id={finding.promise.system} limit={most}/>
    } else {
      <p>
        <Icon name={icons.database}/>
        "{words.could_lose(finding.loss)} "
        if limit is some(most) {
          "That’s within the {show(most)} promised."
        } else {
          "No limit was promised."
        }
      </p>
    }
    if limit is some(most) { <NotCounted id={finding.promise.system} limit={most}/> }
  </div>
}

// `promised` and `possible` are each a label and a figure.
view Comparison(promised: (Text, Text), possible: (Text, Text), verdict: Verdict) {
  margin = words.margin(verdict)

  <dl class="figures">
    <div><dt>{promised.0}</dt><dd>{promised.1}</dd></div>
    <div><dt>{possible.0}</dt><dd>{possible.1}</dd></div>
    <div><dt>{margin.0}</dt><dd class={words.tone(verdict.standing())}>{margin.1}</dd></div>
  </dl>
}
