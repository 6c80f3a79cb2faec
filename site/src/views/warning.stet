// What the page says when the browser refuses to save, or to open its storage.
import ../stores
import ../words { list_in_words }

pub view Warning() {
  live kinds = list_in_words(stores.unsaved.map(store => store.name))

  <p class="unsaved" role="alert">
    "Your latest {@kinds} couldn't be saved, and will be lost if you leave or reload."
  </p>
}

pub view Unopened() {
  <p class="unopened" role="alert">
    "This browser wouldn't open its storage, so your earlier progress may be missing. There are no travelers or trials until it does, which may take a reload."
  </p>
}
