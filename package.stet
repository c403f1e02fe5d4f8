stet 56 sha384:658c0ceddce032c2ec93ad0d6c2df790ca35b82e3f3ce2910de0543e517042ed50e513aa28f6096ac7d51be6bb79e9c1

// The sites that the page may load from or send to. It checks each address against this as it runs (stet doc NEEDS, Pages).
limits site
  may connect to self
  // A heap stays hidden, since it's only added up to mark a guess, and no view can make a guess up.
  only site/src/rules/outcome may use site/src/rules/board.Board.heap
  only site/src/game may use site/src/rules/play.Play.new
  only site/src/memory may use site/src/rules/show.Show.resumed
  only site/src/memory may use site/src/rules/record.Record.from_saved
  // Every sound goes by way of the switch, and through the port where the tests listen.
  only site/src/sound may use site/src/speaker.Speaker.ring
  only site/src/speaker may use Media

ui site/
