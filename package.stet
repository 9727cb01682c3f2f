stet 56 sha384:658c0ceddce032c2ec93ad0d6c2df790ca35b82e3f3ce2910de0543e517042ed50e513aa28f6096ac7d51be6bb79e9c1

// The sites that the page may load from or send to. It checks each address against this as it runs (stet doc NEEDS, Pages).
limits site
  may connect to self

  // Nothing is sent anywhere, even to the page's own site. app.stet loads its icon.
  nobody may use Http, Dom.link
  only site/src/app may use Dom.load
  only site/src/state/navigation may use Nav

  // One module saves. It's reached through the book, which knows whether the example is showing.
  only site/src/state/own_tally may use Storage
  only site/src/state/book may use site/src/state/own_tally.stet except site/src/state/own_tally.can_read_branch
  only site/src/state/consent may use site/src/state/own_tally.can_read_branch

ui site/
