stet 55 sha384:26ddffcae810c9e652173bd82c143449b901fbec22662ef3d37be99e9c436ea6b13803723d2f2c6d0cbd96cded67af8a

// All that this program may access. If its code needs more, stet check says what to add.
limits src/main.stet
  may listen on ($HOST or 127.0.0.1):($PORT or 8080)
  may read $BACKUP_SENT
  // `including` lets an operator link a subfolder to another disk, which they name in MORE_DATA.
  may edit ($DATA or data) including $MORE_DATA
  // So that the proofs in `State.rules` cover every change.
  nobody may use saved_state.Tx.skip_proof
  // Sales are only read through an access.Viewer. The first line covers any new way to read them.
  only src/access may use src/ledger.stet except src/ledger.Volume.add, src/ledger.Ledger.new, src/ledger.Ledger.resolve_and_record, src/ledger.Ledger.only_adds, src/ledger.Ledger.volume_follows
  // Routes get a Viewer from access.read_domain, which checks the caller again after the read.
  only src/access may use saved_state.Database.read
  only src/proofs/privacy may use src/access.viewer_for
  only src/state may use src/ledger.Ledger.only_adds, src/ledger.Ledger.volume_follows
