stet 55 sha384:26ddffcae810c9e652173bd82c143449b901fbec22662ef3d37be99e9c436ea6b13803723d2f2c6d0cbd96cded67af8a

// All that this program may access.
limits src/main.stet
  may listen on ($HOST or 127.0.0.1):($PORT or 8080)
  may connect to $DATABASE_URL

  // One file says which rows a statement can reach. Plain SQL can reach any.
  only src/access may use server/tables
  only src/upgrades may use src/access.devices_with_held_villages, src/access.runs_of_held_taps
  only src/main may use src/upgrades.finish
  only src/merges may use src/merges.save, src/turns.MergeTurn.for_device
  only src/merges, src/upgrades may use src/intake.settle
  only src/upgrades may use src/intake.accept_and_save
  only src/repairs may use src/discards.discard
  only src/uploads may use src/intake.submit
  nobody may use db.unchecked
