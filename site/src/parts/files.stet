// Saving the register to a file, opening one, and starting over.
import browser
import icons { Icon }
import uploads
import widgets/dialog
import widgets/menus { Menu, MenuItem }
import widgets/toasts
import ../calendar { today }
import ../report
import ../rules/example
import ../rules/register { Register }
import ../rules/register_file { Unusable }
import ../store

pub view FileMenu() {
  var is_opening = false

  <Menu class="ghost" aria-label="File">
    view label() {
      <Icon name={icons.folder_open}/><span class="wide-only">"File"</span>
    }
    <MenuItem on.click={download("register", "json", register_file.write(store.register))}>
      "Save a copy"
    </MenuItem>
    <MenuItem on.click={@is_opening = true}>"Open a copy…"</MenuItem>
    <MenuItem on.click={download("promises", "csv", report.spreadsheet(store.recorded))}>
      "Export the promises as CSV"
    </MenuItem>
    <hr/>
    <MenuItem on.click={start_over(Register())}>"Start an empty register"</MenuItem>
    <MenuItem on.click={start_over(example.hospital())}>"Load the example"</MenuItem>
  </Menu>
  if @is_opening { <OpenDialog on.close={@is_opening = false}/> }
}

fn download(subject: Str, extension: Str, text: Str) {
  Files.download(File([text], "recovery-{subject}-{today()}.{extension}"))
}

pub action start_over(replacement: Register) {
  skip if running

  _ = await offer_to_replace(replacement)
}

// It asks first, unless there's none of the planner's own work to lose. Returns false for a no.
fn offer_to_replace(replacement: Register) -> Bool {
  if store.has_own_work() {
    detail =
      "Undo can bring it back until you leave the page. To keep it longer, save a copy first."
    is_sure = await dialog.confirm(
      "Replace your register?",
      detail: detail,
      accept: "Replace it",
      is_destructive: true,
    )
    if not is_sure { return false }
  }

  store.replace_register(replacement)
  true
}

view OpenDialog(on.close) {
  var problem: Text? = none

  action open(files: List<File>) {
    skip if running

    @problem = none
    text = await Files.read_text(files.first() else return) else {
      @problem = "That isn’t a text file."
      return
    }

    opened = register_file.read(text) catch Unusable(it) {
      @problem = it.reason
      return
    }

    if not await offer_to_replace(opened) { return }
    toasts.show("Opened a register of {opened.systems.size.with_noun("system", "systems")}.")
    await on.close()
  }

  <dialog.Dialog aria-label="Open a copy" class="form-dialog" on.close={on.close()}>
    <div class="stack">
      <h2>"Open a copy"</h2>
      <p>
        "It replaces the register that’s here. Undo can bring that back until you leave the page."
      </p>
      <uploads.DropZone class="empty" on.files={open(value)}>
        <p>"Drop a saved copy here, or"</p>
        <uploads.FileButton accept=".json,application/json" multiple={false} on.files={open(value)}>
          "Choose a file"
        </uploads.FileButton>
      </uploads.DropZone>
      if @problem is some(message) { <p class="alert danger" role="alert">{message}</p> }
      <button on.click={on.close()}>"Cancel"</button>
    </div>
  </dialog.Dialog>
}
