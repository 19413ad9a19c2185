// What's recorded about one system, and how long its own restore is taken to last.
import fields
import json { Json }
import time
import ./minutes { Minutes }

pub type SystemId = distinct Text
pub type Name = Text where not it.is_blank(), "must not be blank"

// A rehearsal times the system's own restore, from when all that it requires is up, or if it has a
// supplier, from the disaster.
pub data Rehearsal { date: time.Date, took: Minutes, note: Text = "" }

pub type Backup =
  | unknown            // It keeps data, and nobody has said how often that's copied.
  | interval(Minutes)  // An interval of 0 is a continuous copy.
  | not_backed_up
  | keeps_no_data

pub data System {
  name: Name,
  requires: List<SystemId> = [],
  // The requirements that are marked: it needs those to be up, but keeps no data there.
  running_only: List<SystemId> = [],
  // Whether it's restored by a supplier, who starts work at the disaster.
  has_supplier: Bool = false,
  estimate: Minutes? = none,
  backup: Backup = :unknown,
  // These are in the order that they were recorded, which needn't be that of their dates.
  rehearsals: List<Rehearsal> = [],
}

pub type Systems = Map<SystemId, System>

// All of a system but its rehearsals, as its form sets it. No field has a default, so a caller
// can't clear one by leaving it out.
pub data Details {
  name: Name,
  requires: List<SystemId>,
  running_only: List<SystemId>,
  has_supplier: Bool,
  estimate: Minutes?,
  backup: Backup,
}

// Which requirements to follow. A system needs each one for something, and those that aren't marked
// as running only for storage too.
pub type Need = anything | storage

pub SystemId is Json
pub System is Json

pub fn System.details(self) -> Details {
  System { name, requires, running_only, has_supplier, estimate, backup, rehearsals: _ } = self
  Details { name, requires, running_only, has_supplier, estimate, backup }
}

// Whether a system has these details, but for their repeated requirements and stray marks.
pub spec fn has_details(it: System, given: Details) -> Bool {
  it.name == given.name
    and it.requires == once_each(given.requires)
    and has_marks(it, given.running_only)
    and it.has_supplier == given.has_supplier
    and it.estimate == given.estimate
    and it.backup == given.backup
}

// Whether a system's marks are just those of `wanted` that are on its requirements.
pub spec fn has_marks(it: System, wanted: [SystemId]) -> Bool {
  every id: SystemId {
    it.running_only.has(id) == (wanted.has(id) and it.requires.has(id))
  }
}

// Each requirement once, in the place of its first mention.
pub fn once_each(requires: [SystemId]) -> List<SystemId> {
  claim every id: SystemId { result.has(id) == requires.has(id) }
  claim result.all_distinct(id => id)
  claim every later in 0..result.size {
    every earlier in 0..later {
      (requires.find(result[earlier]) else 0) < (requires.find(result[later]) else 0)
    }
  }

  claim if requires.all_distinct(id => id) { result == requires }

  Set.of(requires).keys()
}

// Whether the rehearsal at this position is the latest. Of two on one day, that's the one that was
// recorded second.
pub spec fn System.is_latest(self, at: Int) -> Bool {
  0 <= at < @rehearsals.size and every other in 0..@rehearsals.size {
    @rehearsals[other].date < @rehearsals[at].date
      or (@rehearsals[other].date == @rehearsals[at].date and other <= at)
  }
}

// Returns the position of the latest rehearsal.
pub fn System.latest_rehearsal(self) -> Size? {
  claim (result is none) == @rehearsals.is_empty()
  claim if result is some(at) { @is_latest(at) }

  if @rehearsals.is_empty() { return none }
  var latest: Size = 0
  for at, rehearsal in @rehearsals {
    if rehearsal.date >= @rehearsals[latest].date { latest = at }
  }

  latest
}

// How long the system's own restore takes, or none if that's unknown.
pub fn System.restore_time(self) -> Minutes? {
  claim if @rehearsals.is_empty() { result == @estimate } else { result is not none }
  claim every at, rehearsal in @rehearsals {
    if @is_latest(at) { result == rehearsal.took }
  }

  at = @latest_rehearsal() else return @estimate
  @rehearsals[at].took
}

// Where a restore time comes from. No recorded system has `what_if`.
pub type Basis = rehearsed | estimated | untimed | what_if

// The Systems table's filter and search show this word to the planner, so it isn't the code's.
pub Basis is fields.Fields { what_if as "supposed" }

pub fn System.basis(self) -> Basis {
  if not @rehearsals.is_empty() {
    :rehearsed
  } else if @estimate is none {
    :untimed
  } else {
    :estimated
  }
}
