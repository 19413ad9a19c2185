// The pieces that the forms share.
import unicode
import widgets/dialog
import ../rules/entry { Entry }
import ../rules/minutes { Minutes, parse }
import ../rules/register { Register }
import ../rules/system { Name }
import ../store

// A click outside doesn't close it, so that a half-filled form isn't lost by accident. `on.save`
// gets the register as it was when the form opened.
pub view FormDialog(title: Str, problem: Text?, children: view(), on.save: Register, on.close) {
  var seen = store.register

  <dialog.AlertDialog role="dialog" aria-label={title} class="form-dialog" on.close={on.close()}>
    <form on.submit={on.save(@seen)}>
      <h2>{title}</h2>
      children()
      if problem is some(message) { <p class="alert danger" role="alert">{message}</p> }
      <footer>
        <button type="button" on.click={on.close()}>"Cancel"</button>
        <button class="primary">"Save"</button>
      </footer>
    </form>
  </dialog.AlertDialog>
}

pub view TimeField(label: Str, hint: Str, edit text: Text) {
  <label>
    {label}
    <input
      aria-label={label}
      placeholder="such as 1 h 30 min"
      autocomplete="off"
      value={edit @text}
    />
    <small>{hint}</small>
  </label>
}

// Why a form can't be saved.
pub data Problem { message: Text }

pub fn read_time(label: Str, text: Str) -> Minutes {
  parse(text) catch misreading { fail Problem { message: "{label}: {misreading.advice}" } }
}

pub fn read_optional_time(label: Str, text: Str) -> Minutes? {
  if text.is_blank() { none } else { read_time(label, text) }
}

pub fn read_name(text: Str) -> Name {
  Name.of(unicode.trim(text)) else fail Problem { message: "Give it a name." }
}

// What a field for an optional time starts with.
pub fn time_text(length: Minutes?) -> Text { length.map(it => minutes.show(it)) else "" }

// Saves an entry, or fails with why the register refused it.
pub fn save(entry: Entry, seen: Register) {
  store.enter(entry, seen) catch refusal { fail Problem { message: refusal.advice } }
}
