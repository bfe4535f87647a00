stet 55 sha384:26ddffcae810c9e652173bd82c143449b901fbec22662ef3d37be99e9c436ea6b13803723d2f2c6d0cbd96cded67af8a

// All that this program may access. If its code needs more, stet check says what to add.
limits src/main.stet
  may run nothing
  may edit $--season
  only src/season_file, test/lost_folder may use files
  // The opening's screen has to get its results from an Opening, which knows what's uncovered.
  only src/opening, src/loading_screen, src/rivals may use src/firing.outcomes, src/firing.Firing.outcome
  only src/opening may use src/causes.credit
  // A firing is paid for in one place.
  only src/app may use src/season.Season.finish_firing
