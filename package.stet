stet 55 sha384:26ddffcae810c9e652173bd82c143449b901fbec22662ef3d37be99e9c436ea6b13803723d2f2c6d0cbd96cded67af8a

// All that this program may access. If its code needs more, stet check says what to add.
limits src/main.stet
  may run nothing

  // A view mustn't read the seed, deal a round again or open its outcome, and so see the dice.
  only src/main may use src/app.App.new
  only src/main, test/run may use settings
  only src/app may use src/deal.Deal.new
  only src/app may use src/round.stet except src/round.Round.name, src/round.Round.visit
  only src/deal may use random

  // The closing score has this round's figures from the bell on, before any die has turned.
  only src/main may use src/app.App.closing_scores

  // A panel mustn't play a copy of the game. The claims of view.show cover the module that's left.
  only src/view may use src/app.stet except src/app.App.new, src/app.App.closing_scores
