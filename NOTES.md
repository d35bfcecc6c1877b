# Notes

## Rules that must always hold
1. A catch counts only if the animal is wholly inside when the lid shuts, and then it always does.
2. Each sealed jar holds exactly one animal, and no animal is lost or counted twice.
3. An animal darts only when the change in its cell's water exceeds its species' tolerance.
   Otherwise it drifts with that water.
4. An animal gets in or out of the jar only by its mouth.
5. Slow is safe and fast isn't: creeping up on an animal can catch it, and rushing at it stirs the
   water and frightens it.
6. The dive ends when the battery does, and nothing is caught after that.
7. The specimen list and the map tell what really happened.
8. No part of an animal is ever more than 3 cm past the sea's edge.
9. "Wholly inside. Press Enter!" shows exactly when Enter would catch.
10. "Arm stopped: the jar is squeezing an animal. Back away." shows for two seconds of battery from
    the latest squeeze, and at no other time. It takes the place of the alarm gauge or the line
    about silt. The prompt and the lid's news come first, and the two seconds run on behind them.
11. A map blames a dart on a cell only if that cell's own change exceeded the animal's tolerance in
    the tick when the dart began. The record behind the map always blames the animal's own cell.
12. A catch's listed time, which rounds down, and what the battery showed as its lid shut, add up
    to 4:00.
13. However you reach a frame of a replay, it shows the dive just as it was then.
14. Every dart, miss, lost chance and catch has exactly one moment, and nothing else has any.
15. Watching a replay never catches anything, or changes the list, the score or a map.
16. B either changes nothing, or empties the latest sealed jar and no other. The animal's center
    goes straight out from the middle of the mouth, by the most whole centimeters from 0 to 10 that
    rule 8 allows. If it allows none, B does nothing.
17. The score is always the sum of the points in the sealed jars.
18. However slow the terminal, the pilot loses no more than a second of the dive unseen. A dive, or
    a replay that's playing, has no tick until the terminal has taken the last frame. It then
    carries on by itself, and doesn't hurry to catch up. A frame counts as taken once it's written.
19. Nothing is drawn in its own background's color, on any screen and with any number of colors.

## Other rules

### The water and the animals
- An animal's body is a circle.
- The water's change is how far the flow in a cell is from that cell's average over about the last
  half second. So a strong, steady current frightens nothing.
- A steady tide circles each site. It never frightens anything.
- A dart lasts a second, and heads away from the jar's base.
- The glass is solid. The arm and the hull aren't, so animals pass beside them and each other.
- Water runs through the glass, so the tide can hold an animal against a jar that's still.
- The sea's edges turn animals back, but give when the glass presses one against them. If it would
  press one further than rule 8 allows, that's a squeeze, and the arm lets go of all its levers.

### The controls and the screen
- A joint lets go of its lever at its end stop, or when the jar meets the seabed.
- An end stop, the seabed and Space aren't squeezes. But the arm coasts for a moment after Space,
  and a squeeze that cuts that short is reported like any other.
- If two animals are wholly inside when the lid shuts, the jar keeps the deeper one, and the other
  stays where it is.
- Shutting the lid squirts water out of the mouth. It can't be shut again until it has opened.
- The battery runs down with time alone. It waits during a pause, and while the terminal is too
  small. The fifth catch ends the dive only once its jar has been stowed.
- The alarm gauge is for the animal nearest the jar's mouth. It shows the change in its water as a
  share of its tolerance, rounded up to a twelfth, and calls it uneasy above a half.
- With 16 colors, the scene's background is black, so silt shows by its stipple alone.

### Putting back
- B does nothing during a pause, or outside a dive.
- It stirs no water, takes no time and moves nothing else. It has no message, whether or not it
  works.
- The animal is drifting, even if it was sealed in mid-dart. If it's partly past an edge, the next
  tick moves it back into the sea.
- It keeps its darts and its map, and both carry on. The move out of the jar adds nothing to the map
  or its key.
- Unless it's caught again, the report treats it as not caught. A later catch has its own time, silt
  and points.

### The report
- The list gives each catch's time from the start of the dive.
- A map covers the times when its animal was within 28 cm of the mouth, darting, or in water faster
  than any tide. It has arrows in the animal's own cell and the eight round it. A current helped if
  it ran the way from the animal to the jar's middle at the time, and spoiled the catch if it ran
  the other way or caused a dart. Each cell shows a current that caused a dart, or else its fastest.
- A map's key adds up how far its animal went with the water, toward the jar and away. Water that
  ran on while the glass, an edge or a dart held the animal back doesn't count.
- A specimen's map shows the jar where its lid shut. Any other shows it where it was when the animal
  was in its fastest water. Where marks share a character, `!` hides `@`, which hides `o`, which
  hides an arrow.
- The water's streaks, and their line in the key, are hidden at first. W's choice holds for every
  map until the program quits.
- Q's two seconds on the report begin when the terminal has taken that, and run on behind a replay,
  where Q still goes back. Ctrl-C always quits, and so does Q while the terminal is too small.
- Nothing is saved between dives.

### The replay
- Frame N is the dive after N ticks and any keys pressed before the next. The last frame is the dive
  as it ended, so its glass is never green. Pauses leave no trace.
- It opens stopped, and at frame 0 if the selected animal has no moment. If two moments share the
  frame that it opens at, the line shows the first, and Down goes to the second.
- Playing stops at the last frame, and waits while the terminal is too small. Left, Right, comma,
  period, Up and Down all stop it, even when they have nowhere to go. Tab doesn't.
- The line shows the followed animal's latest moment at or before the frame. One that Up or Down
  chose stays until the frame or the animal changes.
- From a frame that's past the moment on the line, Up goes back to that moment.
- Brackets mark the followed animal while it's free, even in silt. At the screen's edge, a bracket
  moves in to stay in sight.
- A dart's moment is at the tick in which it began. It names each joint that was driven in that tick
  or the 39 before, at its fastest pace in them, and the lid if that shut 1 to 40 frames earlier.
  Otherwise it was "in an eddy". Keys that were pressed in the dart's own frame came after it.
- A joint is driven in a tick if its lever is set as the tick begins, even if an end stop, the
  seabed or a squeeze then holds it. Coasting isn't driving.
- A miss belongs to the free animal that needed the shortest move, ignoring the glass, to be wholly
  inside. A tie goes to the one that's higher in the report's list. The move is rounded up to a
  tenth of a centimeter, and is never 0.0. An Enter while the lid is opening isn't a miss.
- A lost chance is at the first of an unbroken run of frames in which Enter would have caught that
  animal, unless the run ends in its catch. The last frame is in no run. Of two animals that are
  wholly inside, only the deeper has the chance.
- A moment's time rounds down. A catch's moment has the points that it earned then.
