stet 55 sha384:26ddffcae810c9e652173bd82c143449b901fbec22662ef3d37be99e9c436ea6b13803723d2f2c6d0cbd96cded67af8a

// All that this program may access. If its code needs more, stet check says what to add.
limits src/main.stet
  may listen on ($HOST or 127.0.0.1):($PORT or 8080)
  may read $BACKUP_SENT
  // `including` lets an operator link a subfolder to another disk, which they name in MORE_DATA.
  may edit ($DATA or data) including $MORE_DATA

  // Every route comes from `issue_route`, whose claims tie it to what the walker asked for.
  only src/planner/planner may use src/loops.Loop.checked
  only src/dispatch may use src/planner/planner.plan
  only src/api/walks may use src/dispatch.issue_route
  nobody may use saved_state.Tx.skip_proof

  // Only a start makes an owner or shuts one out, and nothing lets her back in.
  only src/owners may use members.add_admin_from_env_with, members.allowed_by_app
  nobody may use members.add_admin_from_env, members.enable, members.set_role
