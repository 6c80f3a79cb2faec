stet 56 sha384:658c0ceddce032c2ec93ad0d6c2df790ca35b82e3f3ce2910de0543e517042ed50e513aa28f6096ac7d51be6bb79e9c1

// The sites that the page may load from or send to. It checks each address against this as it runs (stet doc NEEDS, Pages).
limits site
  may connect to self

  // Kept slices are among the storage's files, where no other code may remove or replace one.
  only site/src/slices, site/src/meetings, site/src/trials may use Storage.set_file
  only site/src/slices, site/src/meetings, site/src/trials, site/src/preferences may use Storage

  // Other files may add a slice and read them, and can't call anything that's later put beside those.
  only site/src/slices may use site/src/slices.stet except site/src/slices.add, site/src/slices.entries, site/src/slices.reading, site/src/slices.is_refused
  only site/src/trials may use site/src/trials.stet except site/src/trials.add, site/src/trials.cards, site/src/trials.reading, site/src/trials.is_refused

ui site/
