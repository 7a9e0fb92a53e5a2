stet 55 sha384:26ddffcae810c9e652173bd82c143449b901fbec22662ef3d37be99e9c436ea6b13803723d2f2c6d0cbd96cded67af8a

// All that this program may access. If its code needs more, stet check says what to add.
limits src/main.stet
  may edit $--folder, $XDG_STATE_HOME/whales, $HOME/.local/state/whales
  only src/save_file, test/run may use files
  only src/main may use src/save_file.stet
  // The true paths are for the replay and the pay alone.
  only src/pay, src/replay may use src/trip.Trip.truth
  only src/app may use src/replay.Replay.of
  only src/trip may use src/sites.Site.sources
