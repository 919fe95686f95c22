// A warning for each saved library that can't be read, which stays until it's discarded.
import browser
import icons { Icon }
import widgets/dialog
import ../shelf

pub view UnreadableLibraries() {
  for at, text in shelf.unreadable key at {
    which = if shelf.unreadable.size > 1 {
      " ({at + 1} of {shelf.unreadable.size}, oldest first)"
    } else {
      ""
    }
    <div class="alert danger stack unreadable" role="alert">
      <p>
        "A library that was saved in this browser can't be read{which}. Its text has been kept, in case it can be repaired. You can also open a backup from Your data."
      </p>
      <div class="row">
        <button class="small" on.click={Files.download(File([text], "stillgreen-unreadable.txt"))}>
          <Icon name={icons.download}/>"Download the text"
        </button>
        <button class="small" on.click={ask_to_discard(text)}>"Discard it…"</button>
      </div>
    </div>
  }
}

action ask_to_discard(text: Text) {
  skip if running

  if await dialog.confirm(
    "Discard the library that can't be read?",
    detail: "This erases its text from this browser, and changes nothing else. It can't be undone.",
    accept: "Discard",
    is_destructive: true,
  ) {
    shelf.discard(text)
  }
}
