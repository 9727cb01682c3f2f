stet 56 sha384:658c0ceddce032c2ec93ad0d6c2df790ca35b82e3f3ce2910de0543e517042ed50e513aa28f6096ac7d51be6bb79e9c1

// The sites that the page may load from or send to. It checks each address against this as it runs (stet doc NEEDS, Pages).
limits site
  may connect to self

  // Nothing is sent anywhere, even to the page's own site. app.stet loads its icon.
  nobody may use Http, Dom.link
  only site/src/app may use Dom.load
  only site/src/state/navigation may use Nav

  // One module saves. The book reaches it, and knows whether the example is showing. A backup and
  // an erase are always for the user's own tally.
  only site/src/state/own_tally may use Storage
  only site/src/state/book, site/src/state/consent, site/src/state/erasing, site/src/state/restoring may use site/src/state/own_tally.stet except site/src/state/own_tally.put_back_branch
  only site/src/state/erasing may use site/src/state/own_tally.erase_entries, site/src/state/own_tally.forget_removals, site/src/state/own_tally.erase_branch
  only site/src/state/naming may use site/src/state/own_tally.put_back_branch

  // A view can't go round the checks and the questions by changing the book itself.
  only site/src/state/ may use site/src/state/book.change_branch, site/src/state/book.set_entry
  only site/src/state/ may use site/src/state/tallying.put_entry, site/src/state/staffing.replace_rosters, site/src/state/undo.stet

ui site/
