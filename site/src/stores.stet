// How the browser's storage stands. Other files ask here, and not the stores themselves.
import ./meetings
import ./preferences
import ./rules/reading { Reading, worst_of }
import ./slices
import ./trials

// The warning lists them by these names, and in this order.
pub type Store = slices | meetings | trials | settings

pub live reading = worst_of(Store.all.map(reading_of))

// Each save takes along all of its kind that were refused before, so only the latest matters.
pub live unsaved = Store.all.filter(is_refused)
pub live has_unsaved = not @unsaved.is_empty()

pub fn reading_of(store: Store) -> Reading {
  match store {
    :slices => slices.reading
    :meetings => meetings.reading
    :trials => trials.reading
    // They're read as the page opens, and have their defaults if they can't be.
    :settings => :complete
  }
}

fn is_refused(store: Store) -> Bool {
  match store {
    :slices => slices.is_refused
    :meetings => meetings.is_refused
    :trials => trials.is_refused
    :settings => preferences.is_refused
  }
}
