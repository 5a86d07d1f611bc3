stet 55 sha384:26ddffcae810c9e652173bd82c143449b901fbec22662ef3d37be99e9c436ea6b13803723d2f2c6d0cbd96cded67af8a

// All that this program may access. If its code needs more, stet check says what to add.
limits src/main.stet
  may listen on ($HOST or 127.0.0.1):($PORT or 8080)
  may read $BACKUP_SENT
  // `including` lets an operator link a subfolder to another disk, which they name in MORE_DATA.
  may edit ($DATA or data) including $MORE_DATA
  // Only the endpoint for findings applies one, and only the one for reports has a rack hear one.
  only src/api/rounds may use src/slot.Slot.inspect
  only src/api/reports may use src/rack.Rack.hear
  // Every sign is made by code that's proved to count the whole of its aisle or floor.
  only src/tally may use src/sign.AisleSign.new, src/sign.FloorSign.new, src/sign.GarageSign.new
  // Only the signs and the depot's list take `http.Anyone`. Other public callers, such as
  // `http.IfSignedIn`, aren't restricted, so it's only tested that strangers see no label's details.
  only src/api/signs, src/api/depot may use http.Anyone.admit
  // No change is left out of the proofs of `State.rules`.
  nobody may use saved_state.Tx.skip_proof
