stet 55 sha384:26ddffcae810c9e652173bd82c143449b901fbec22662ef3d37be99e9c436ea6b13803723d2f2c6d0cbd96cded67af8a

// All that this program may access. If its code needs more, stet check says what to add.
limits src/main.stet
  may listen on ($HOST or 127.0.0.1):($PORT or 8080)
  may read $BACKUP_SENT
  // `including` lets an operator link a subfolder to another disk, which they name in MORE_DATA.
  may edit ($DATA or data) including $MORE_DATA
  // That would let a route go round the proofs in src/state_rules.stet.
  nobody may use saved_state.Tx.skip_proof
  only src/releases may use src/releases.save_edition
  // The chief's role only comes from accounts.appoint_chief, which dismisses the earlier chiefs.
  only src/accounts may use members.add_admin_from_env_with, members.allowed_by_app
  nobody may use members.add_admin_from_env, members.set_role
  // Without signing in, a caller can only sign in or read what's Published.
  only src/accounts, src/readers may use http.Anyone.admit
  nobody may use http.IfSignedIn.admit, http.Visitor.admit
