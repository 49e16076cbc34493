stet 55 sha384:26ddffcae810c9e652173bd82c143449b901fbec22662ef3d37be99e9c436ea6b13803723d2f2c6d0cbd96cded67af8a

// All that this program may access. If its code needs more, stet check says what to add.
limits src/main.stet
  may listen on $--listen
  may read $BACKUP_SENT
  may edit $--data, data
  nobody may use saved_state.Tx.skip_proof

  // Only a feeder publishes or attaches, and a person's follows and notices are only reached as
  // that person. src/privacy is a proof, and never runs.
  only src/talk may use src/feeder.serve, src/staff.serve
  only src/feeder may use src/state.State.publish, src/state.State.attach
  only src/staff, src/privacy may use src/state.State.follow, src/state.State.unfollow
  only src/staff, src/privacy may use src/feed.start, src/replies.following, src/replies.find
  only src/replies, src/privacy may use src/search.coverage, src/replies.shown_coverages
  only src/feed may use src/notices.Notices.after
  nobody may use src/privacy.stet
