// The register as a what-if has it.
part of register

// The register as it would be if these systems took these times to restore.
pub fn Register.supposing(self, restore_times: Map<SystemId, Minutes>) -> Register {
  claim every id: SystemId { result.systems.has(id) == @systems.has(id) }
  claim every id, it in @systems { restore_times.has(id) or result.systems.get(id) == it }

  // A system that's tried takes just that long, and keeps all but its estimate and rehearsals.
  claim every id, it in @systems {
    if restore_times.get(id) is some(length) {
      result.systems.get(id) is some(tried)
        and tried.restore_time() == length
        and (tried.name, tried.requires, tried.running_only, tried.has_supplier, tried.backup)
          == (it.name, it.requires, it.running_only, it.has_supplier, it.backup)
    }
  }

  claim identical(result.departments, @departments) and identical(result.promises, @promises)

  var supposed = self
  for id, length in restore_times {
    invariant every other, before in @systems {
      supposed.systems.get(other)
        == if restore_times.has(other) and not _rest.has(other) {
          System { ..before, estimate: restore_times[other], rehearsals: [] }
        } else {
          before
        }
    }

    edit it = supposed.systems.get(id) else continue
    (it.estimate, it.rehearsals) = (length, [])
  }

  supposed
}
