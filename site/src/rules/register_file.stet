// A register as a file, to keep somewhere safer than a browser or to pass to a colleague.
import json { Json }
import ./register { Records, Register, Repeat }

// Without this mark, any JSON object would read as an empty register.
type Format = recovery_promise_register
data Contents { format: Format, register: Records }

Contents is Json { is_saved = true }

pub data Unusable { reason: Text }

pub fn write(register: Register) -> Text { json.pretty(unindented(register)) }

fn unindented(register: Register) -> Text {
  json.encode(Contents { format: :recovery_promise_register, register: register.records() })
}

// Nothing but a system with no id, which the page never makes, stops a copy from opening as the
// register that was saved. That its indentation makes no difference is left to the tests.
pub proof fn a_saved_copy_opens(register: Register) {
  require every id, _ in register.systems { not Text(id).is_empty() }
  claim read(unindented(register)) returns opened and opened == register

  prove json.decode_strict<Contents>(unindented(register)) returns contents
    and contents.register == register.records()
}

// It's strict, since a misspelled "requires" that was skipped would make systems look sooner.
// It doesn't judge dates, since after a disaster the computer's own may be wrong.
pub fn read(text: Str) -> Register {
  contents = json.decode_strict<Contents>(text) catch error {
    fail Unusable { reason: "That isn’t a register that this page can read ({error})." }
  }

  opened = Register.from_records(contents.register) catch repeat {
    fail Unusable { reason: explain(repeat, contents.register) }
  }

  for id, it in opened.systems {
    if Text(id).is_empty() { fail Unusable { reason: "{it.name} has no id." } }
  }

  opened
}

fn explain(repeat: Repeat, records: Records) -> Text {
  match repeat {
    :system(name) => "It has two systems named {name}."
    :department(name) => "It has two departments named {name}."
    :promise(it) => {
      (to, about) = (records.departments[it.department], records.systems[it.system].name)
      "It has two promises to {to} about {about}."
    }
  }
}
