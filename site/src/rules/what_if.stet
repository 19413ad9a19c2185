// The register as a what-if has it.
part of register

// The register as it would be if these systems took these times to restore.
pub fn Register.with_what_if(self, restore_times: Map<SystemId, Minutes>) -> Register {
  claim every id: SystemId { result.systems.has(id) == @systems.has(id) }
  claim every id, it in @systems { restore_times.has(id) or result.systems.get(id) == it }

  // A system in the what-if takes just that long, and keeps all but its estimate and rehearsals.
  claim every id, it in @systems {
    if restore_times.get(id) is some(length) {
      result.systems.get(id) is some(after)
        and after.restore_time() == length
        and (after.name, after.requires, after.running_only, after.has_supplier, after.backup)
          == (it.name, it.requires, it.running_only, it.has_supplier, it.backup)
    }
  }

  claim identical(result.departments, @departments) and identical(result.promises, @promises)

  var changed = self
  for id, length in restore_times {
    invariant every other, before in @systems {
      changed.systems.get(other)
        == if restore_times.has(other) and not _rest.has(other) {
          System { ..before, estimate: restore_times[other], rehearsals: [] }
        } else {
          before
        }
    }

    edit it = changed.systems.get(id) else continue
    (it.estimate, it.rehearsals) = (length, [])
  }

  changed
}
