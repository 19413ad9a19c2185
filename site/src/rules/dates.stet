// Which rehearsals can't have been held yet, if the computer's date is right.
import time
import ./register { Register }
import ./system { Rehearsal, SystemId }

// One day is allowed, since a copy may come from a time zone where it's already tomorrow.
pub fn is_after_tomorrow(rehearsal: Rehearsal, today: time.Date) -> Bool {
  claim result == (rehearsal.date.day_number() >= today.day_number() + 2)

  rehearsal.date.day_number() - today.day_number() > 1
}

// The systems that have such a rehearsal.
pub fn misdated(register: Register, today: time.Date) -> List<SystemId> {
  claim every id: SystemId {
    result.has(id)
      == (register.systems.get(id) is some(it)
        and any rehearsal in it.rehearsals { is_after_tomorrow(rehearsal, today) })
  }

  register.systems.keys().filter(id => {
    register.systems[id].rehearsals.any(rehearsal => is_after_tomorrow(rehearsal, today))
  })
}
