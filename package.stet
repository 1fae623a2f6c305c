stet 56 sha384:658c0ceddce032c2ec93ad0d6c2df790ca35b82e3f3ce2910de0543e517042ed50e513aa28f6096ac7d51be6bb79e9c1

// The sites that the page may load from or send to. It checks each address against this as it runs (stet doc NEEDS, Pages).
limits site
  may connect to self

  // The shuffle's seed is in storage. No view may read it there, or deal a deck of its own.
  only site/src/play/ may use Storage
  only site/src/play/ may use site/src/play/saving.stet, site/src/play/seeds.stet
  only site/src/play/filing may use site/src/play/past_deals.stet
  only site/src/play/playing may use site/src/rules/playthrough.Playthrough.replay
  only site/src/play/playing, site/src/play/filing may use site/src/rules/playthrough.Playthrough.contest
  only site/src/play/links may use site/src/rules/playthrough.Playthrough.answer
  only site/src/rules/playthrough may use site/src/rules/game.stet
  only site/src/rules/game may use site/src/rules/deck.Deck.new

ui site/
