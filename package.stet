stet 56 sha384:658c0ceddce032c2ec93ad0d6c2df790ca35b82e3f3ce2910de0543e517042ed50e513aa28f6096ac7d51be6bb79e9c1

// The sites that the page may load from or send to. It checks each address against this as it runs (stet doc NEEDS, Pages).
limits site
  may connect to self

  // Every sound goes through the one speaker, and no code can put a silent one in its place.
  only site/src/sound/web_speaker may use Media
  only site/src/app may use site/src/sound/playback.Speaker.implement

  // Only the file that knows which pointer or key a gesture belongs to may end it.
  only site/src/hands may use site/src/rules/gesture.Gesture.cancel
  only site/src/hands may use site/src/rules/gesture.Gesture.finish

  // The top of bench.stet says when a change is finished, and nothing else may finish one.
  only site/src/bench, site/src/hands, site/src/sharing, site/src/weight_slider may use site/src/bench.finish_change

ui site/
