// What the page says when the browser refuses to save, or to open its storage.
import ../meetings
import ../preferences
import ../saving
import ../trials
import ../words { list_in_words }

// Each save takes along all of its kind that were refused before, so only the latest matters.
live unsaved = [
  ("slices", saving.is_refused),
  ("meetings", meetings.is_refused),
  ("trials", trials.is_refused),
  ("settings", preferences.is_refused),
]
  .filter(((_, is_refused)) => is_refused)
  .map(((kind, _)) => kind)

pub live has_unsaved = not @unsaved.is_empty()

pub view Warning() {
  <p class="unsaved" role="alert">
    "Your latest {list_in_words(@unsaved)} couldn't be saved, and will be lost if you leave or reload."
  </p>
}

pub view Unopened() {
  <p class="unopened" role="alert">
    "This browser wouldn't open its storage, so your earlier progress may be missing. There are no travelers or trials until it does, which may take a reload."
  </p>
}
