// Which rehearsals can't have been held yet, if the computer's date is right.
import time
import ./register { Register }
import ./system { Rehearsal, SystemId }

// One day is allowed, since a copy may come from a time zone where it's already tomorrow.
pub fn is_after_tomorrow(rehearsal: Rehearsal, today: time.Date) -> Bool {
  claim result == (rehearsal.date.day_number() >= today.day_number() + 2)

  rehearsal.date.day_number() - today.day_number() > 1
}

// The systems that have such a rehearsal.
pub fn misdated(register: Register, today: time.Date) -> List<SystemId> {
  claim every id: SystemId {
    result.has(id)
      == (register.systems.get(id) is some(it)
        and any rehearsal in it.rehearsals { is_after_tomorrow(rehearsal, today) })
  }

  // No other system's restore time comes from a day that's still to come after tomorrow.
  claim every id, it in register.systems {
    result.has(id) or every at, rehearsal in it.rehearsals {
      if it.is_latest(at) and today.plus_days(1) is some(tomorrow) { rehearsal.date <= tomorrow }
    }
  }

  register.systems.keys().filter(id => {
    register.systems[id].rehearsals.any(rehearsal => is_after_tomorrow(rehearsal, today))
  })
}
