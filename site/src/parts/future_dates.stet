// The warning of rehearsals that are dated after tomorrow. One with a mistyped year overrides every
// real one, but it may be the computer's date that's wrong, so the planner has to judge.
import locale
import ../calendar
import ../rules/dates
import ../store
import ../words
import ./labels { SystemLinks }

const most_links = 5

pub var today = calendar.today()

// Nothing tells a page when the computer's date is set, so it keeps looking.
task follow_the_date {
  restart on store.register

  loop {
    @today = calendar.today()
    await sleep(1s)
  }
}

pub view FutureDatesWarning() {
  live misdated = words.alphabetical(store.register, dates.misdated(store.register, @today))

  if not @misdated.is_empty() {
    shown = min(@misdated.size, most_links)
    <p class="alert warning future-dates" role="alert">
      <span>
        <b>"Check the dates."</b>
        " This computer says that today is {locale.date(@today)}, but a rehearsal is dated after tomorrow for "
        <SystemLinks ids={@misdated[..shown]} more={@misdated.size - shown}/>
        ". Either the computer’s date or the rehearsal’s is wrong. The latest rehearsal by date still counts."
      </span>
    </p>
  }
}
