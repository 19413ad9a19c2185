// How the page puts figures and verdicts into words.
import locale
import ./rules/figure { Figure }
import ./rules/minutes { show }
import ./rules/register { Register }
import ./rules/system { Backup, System, SystemId }
import ./rules/verdict { Standing, Verdict }

pub fn ready(figure: Figure) -> Text {
  match figure {
    :exactly(length) => show(length)
    :unknown(_) => "Unknown"
    :endless => "Blocked"
  }
}

pub fn back_after(figure: Figure) -> Text {
  match figure {
    :exactly(length) => "back after {show(length)}"
    :unknown(_) => "return unknown"
    :endless => "blocked by a circle"
  }
}

pub fn basis(it: System) -> Text {
  at = it.latest_rehearsal() else {
    return if it.estimate is none {
      "no estimate or rehearsal"
    } else {
      "an estimate, never rehearsed"
    }
  }

  rehearsed = "rehearsed {locale.date(it.rehearsals[at].date)}"
  if it.estimate is some(estimate) {
    "{rehearsed}; the estimate was {show(estimate)}"
  } else {
    rehearsed
  }
}

pub fn loss(figure: Figure) -> Text {
  match figure {
    :exactly(0) => "Nothing"
    :exactly(length) => show(length)
    :unknown(_) => "Unknown"
    :endless => "Everything"
  }
}

pub fn could_lose(figure: Figure) -> Text {
  match figure {
    :exactly(0) => "Loses no data."
    :exactly(length) => "Could lose {show(length)} of data."
    :unknown(_) => "How much data it could lose is unknown."
    :endless => "Could lose everything that isn’t backed up."
  }
}

pub fn restore(length: Int?) -> Text { length.map(it => show(it)) else "Unknown" }

pub fn backup(it: Backup) -> Text {
  match it {
    :interval(0) => "copied continuously"
    :interval(length) => "backed up every {show(length)}"
    :not_backed_up => "not backed up"
    :keeps_no_data => "keeps no data"
    :unknown => "backup interval unknown"
  }
}

// What follows a system's name in a list of backups, as in "Log (not backed up)".
pub fn backup_after_name(it: Backup) -> Text { " ({backup(it)})" }

pub fn alphabetical(register: Register, take ids: List<SystemId>) -> List<SystemId> {
  var sorted = ids
  locale.sort_by(edit sorted, id => register.systems[id].name)
  sorted
}

// The gap between a promise and what's possible, as a label and a figure.
pub fn margin(verdict: Verdict) -> (Text, Text) {
  match verdict {
    :kept(spare) => ("To spare", show(spare))
    :undecided => ("To spare", "Unknown")
    :broken(:exactly(over)) => ("Must be trimmed", show(over))
    :broken(:unknown(over)) => ("Must be trimmed", "At least {show(over)}")
    :broken(:endless) => ("Must be trimmed", "No trim will do")
  }
}

pub fn trim(over: Figure) -> Text {
  match over {
    :exactly(length) => "trim {show(length)}"
    :unknown(floor) => "trim at least {show(floor)}"
    :endless => "no trim will do"
  }
}

// The look's class for the color of a standing.
pub table tone(standing: Standing) -> Literal {
  :broken    => "danger"
  :undecided => "warning"
  :kept      => "success"
}

pub fn headline(standings: [Standing]) -> Text {
  (broken, undecided) =
    (standings.count(it => it == :broken), standings.count(it => it == :undecided))
  promises = standings.size.with_noun("promise", "promises")
  if standings.is_empty() {
    "No promises yet"
  } else if broken > 0 {
    "{broken} of {promises} {if broken == 1 { "is" } else { "are" }} broken"
  } else if undecided > 0 {
    "{undecided} of {promises} can’t be judged yet"
  } else {
    "Every promise is kept"
  }
}
