// The scale of the timeline.
import ./minutes { day, hour }
import ./outlook { Outlook }
import ./stage { is_overdue }

const steps: List<Int> = [5, 10, 15, 30, hour, 2 * hour, 3 * hour, 6 * hour, 12 * hour, day]
const most_steps = 8

// It runs from 0 to `span`, with a tick at each `step`.
pub data Axis { span: Int, step: Int }

// It reaches every known return, and the end of the known steps of every unknown one. It stretches
// for a promise too, but not so far that the restores would be squashed.
pub fn axis_for(outlook: Outlook) -> Axis {
  claim every _, slot in outlook.slots { slot.finish <= result.span }

  // So nobody is overdue at a time that the clock can't show, unless their system is blocked.
  claim every _, promise in outlook.register.promises {
    every now: Int {
      if outlook.slots.has(promise.system) and is_overdue(outlook, promise, now) {
        now < result.span
      }
    }
  }

  last = outlook.slots.values().map(slot => slot.finish).max() else 0
  near = outlook.register.promises.values()
    .map(it => Int(it.back_within))
    .filter(due => due <= last * 3 / 2)
  reach = max(near.max() else 0, max(last, 1))
  step =
    steps.first_where(it => it * most_steps >= reach) else (reach.ceil_div(most_steps * day) * day)
  Axis { span: reach.ceil_div(step) * step, step }
}

pub fn Axis.ticks(self) -> List<Int> { List.filled_by(@span / @step + 1, at => at * @step) }
