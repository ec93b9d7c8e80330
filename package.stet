stet 55 sha384:26ddffcae810c9e652173bd82c143449b901fbec22662ef3d37be99e9c436ea6b13803723d2f2c6d0cbd96cded67af8a

// All that this program may access. If its code needs more, stet check says what to add.
limits src/main.stet
  // A link can lead anywhere, and its target has to be looked up.
  may read anything
  may run readlink -z -- *, readlink -n -- *
  only src/open_files may use programs
  only src/links, src/open_files, src/proc may use system.any_path
  only src/open_files, src/processes may use src/proc.stet
