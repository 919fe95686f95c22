// The saved library, and the text of any that couldn't be read. Whatever saves a library moves such
// text aside first, and only `discard` removes it.
import json
import page
import storage
import ./rules/library { Library, Refusal }
import ./rules/manifest { Manifest }

const library_key = "library"
const manifest_key = "manifest"

// Each text that's moved aside has its own key, which starts with this. Left to itself, the slot
// would copy one to this very key, over the one before, and only if there were room for it twice.
const aside_prefix = "library.unread"

pub table StorageRefusal | message: Str {
  no_room                | "That change wasn't made, since this browser has no room for it."
  outdated               | "Another tab has saved a library, so that change wasn't made. Download this tab's from Your data, and then reload."
  crowded_out            | "That change wasn't made, since this browser has no room for it beside the library that can't be read."
}

// While its text can't be read, this has the last library that the tab read, or else an empty one.
live saved = storage.slot(library_key, Library(), area: :unsent)
live saved_manifest = storage.slot(manifest_key, Manifest(), area: :unsent)
live other_tabs = storage.watch(library_key, on.outside_change: read_again())

pub var unreadable: List<Text> = []

pub live library = @saved.value
pub live manifest = @saved_manifest.value
pub live is_empty = @saved.found is none and not @saved.is_unreadable
pub live has_failed = @saved.has_failed

task open { read_again() }

// Takes in what's saved now, even if word of another tab's save hasn't come.
pub fn read_again() {
  @saved.read_again()
  @saved_manifest.read_again()
  @unreadable = []
  for text in unreadable_keys().filter_map(key => text_at(key)) {
    if not @unreadable.has(text) { @unreadable.push(text) }
  }
}

// This tab has a library that it couldn't save, and so hasn't taken in the one that's saved now.
pub fn is_outdated() -> Bool { @has_failed and text_at(library_key) is not none }

pub fn change<R: Owned>(edit_library: pure fn(edit Library) -> R fails Refusal) -> R
    fails Refusal | StorageRefusal {
  if is_outdated() { fail StorageRefusal.outdated }
  if not make_way() { fail StorageRefusal.crowded_out }
  var next = copy @library
  answer = edit_library(edit next)
  next.note_origins(@library)
  if not save(next, none) { fail StorageRefusal.no_room }
  answer
}

// Returns false, and changes nothing, if the browser won't keep the new library in place of the
// old.
pub fn replace_with(next: Library, its_manifest: Manifest) -> Bool {
  make_way() and save(next, its_manifest)
}

// Only a browser that has stored no library may go on with one that it can't save.
fn save(next: Library, its_manifest: Manifest?) -> Bool {
  was = text_at(library_key)

  // This is tried outside the slot, which would take the new value even if it couldn't save it, and
  // would then stop following other tabs.
  is_saved = put(library_key, json.encode(next))
    and (its_manifest is not some(it) or put(manifest_key, json.encode(it)))
  if not is_saved and was is not none {
    _ = put(library_key, was)
    return false
  }

  @saved_manifest.read_again()
  @saved.set(next)
  true
}

// It goes by the text, which another tab may have moved since the person was asked.
pub fn discard(text: Str) {
  read_again()
  shown = copy @library
  for key in unreadable_keys() {
    if text_at(key) != text { continue }
    _ = put(key, none)
    if key == library_key { @saved.set(shown) }
  }

  read_again()
}

// If the saved library can't be read, this moves it aside, and saves the one that's shown in its
// place. It returns false if there's no room for that, and then nothing may be saved.
fn make_way() -> Bool {
  read_again()
  if not @saved.is_unreadable { return true }
  text = text_at(library_key) else return true
  aside_key = "{aside_prefix}.{Clock.now().ms()}.{page.uuid()}"
  shown = json.encode(@library)

  // If the text won't fit twice, the shown library takes the new key, and then they change places.
  if not put(aside_key, text) and not put(aside_key, shown) { return false }
  is_moved = put(library_key, shown) and put(aside_key, text)
  if not is_moved and put(library_key, text) { _ = put(aside_key, none) }
  read_again()
  is_moved
}

// The oldest comes first.
fn unreadable_keys() -> List<Text> {
  var keys = Storage.keys(:unsent).filter(key => key.starts_with(aside_prefix))
  if @saved.is_unreadable { keys.push(library_key) }
  keys
}

fn text_at(key: Str) -> Text? { Storage.get(:unsent, key) }
fn put(key: Str, text: Str?) -> Bool { Storage.set(:unsent, key, text) }
