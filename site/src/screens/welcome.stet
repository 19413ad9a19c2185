// What a newcomer sees: a word about the example, or how to begin an empty register.
import ../parts/files
import ../rules/example
import ../rules/register { Register }
import ../store
import ./systems { AddSystem }

pub view Welcome() {
  <div class="panel welcome">
    <h1>"Can you keep your recovery promises?"</h1>
    <ol>
      <li>
        <b>"Add your systems,"</b>
        " starting with those that others rest on, such as power and the network."
      </li>
      <li>
        <b>"Record what each department was promised:"</b> " how soon, and with how much data lost."
      </li>
      <li>
        <b>"See which promises hold,"</b> " and replace estimates with timed rehearsals as you go."
      </li>
    </ol>
    <div class="row">
      <AddSystem/>
      <button class="ghost" on.click={files.start_over(example.hospital())}>
        "See an example"
      </button>
    </div>
  </div>
}

// Says when the register isn't the one that the planner saved: that was unreadable or was mended,
// or this is the example. For the example, the first screen is enough.
pub view RegisterNotice(is_first_screen: Bool) {
  if store.is_unreadable {
    <p class="alert danger" role="alert">
      "The register that’s saved in this browser couldn’t be read, so this is the example. If you have a copy, open it from the File menu."
    </p>
  } else if store.is_mended {
    <p class="alert warning" role="status">
      "The register that’s saved in this browser had repeats. A repeated name now has a number, and repeated promises have become one with the strictest terms. Check them, since your next change saves this."
    </p>
  } else if store.is_example and is_first_screen {
    <p class="example">
      "This is a made-up hospital, so change whatever you like, or "
      <button class="link" on.click={files.start_over(Register())}>
        "start your own register"
      </button>
      ". It stays in this browser."
    </p>
  }
}
