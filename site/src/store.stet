// The register that's saved in this browser, and what follows from it.
import storage
import ./rules/example
import ./rules/minutes { Minutes }
import ./rules/outlook { Outlook }
import ./rules/register { DepartmentId }
import ./rules/system { Basis, SystemId }
import ./rules/verdict { Standing }

live saved = storage.slot("register", example.hospital())

pub live register = @saved.value
pub live outlook = Outlook(@register)
pub live findings = @outlook.findings()

// A view can outlast its row for a moment, so a name that has gone is blank.
pub fn system_name(id: SystemId) -> Text { @register.systems.get(id)?.name else "" }

pub fn department_name(id: DepartmentId) -> Text { @register.departments.get(id) else "" }

pub fn restore_time(id: SystemId) -> Minutes? { @outlook.register.systems.get(id)?.restore_time() }

pub fn basis(id: SystemId) -> Basis { @register.systems.get(id)?.basis() else :untimed }

// How the worst of the promises about a system stands, if there are any.
pub fn standing_of(id: SystemId) -> Standing? {
  @findings.first_where(it => it.promise.system == id)?.standing
}
