# Notes

## Rules that must always hold
1. A catch counts only if the animal is wholly inside when the lid shuts, and then it always does.
2. Each sealed jar holds exactly one animal, and no animal is lost or counted twice.
3. An animal darts only when the change in its cell's water exceeds its species' tolerance.
   Otherwise it drifts with that water.
4. An animal gets in or out of the jar only by its mouth.
5. Slow is safe and fast isn't: creeping up on an animal can catch it, and rushing at it stirs the
   water and frightens it.
6. The dive ends when the battery does, and nothing is caught after that.
7. The specimen list and the map tell what really happened.
8. No part of an animal is ever more than 3 cm past the sea's edge.
9. "Wholly inside. Press Enter!" shows exactly when Enter would catch.
10. The game says that a squeeze stopped the arm only if one did in the last two seconds, and then
    always does, unless the prompt or the lid's news is showing.
11. A map never blames a dart on water whose change was within that animal's tolerance, and the
    record behind it always blames the animal's own cell.
12. A catch's listed time, and what the battery showed as its lid shut, add up to 4:00.

## Other rules
- An animal's own cell is the 4 cm square that its center is in. Its body is a circle.
- The water's change is how far the flow in a cell is from that cell's average over about the last
  half second. So a strong, steady current frightens nothing.
- If two animals are wholly inside when the lid shuts, the jar keeps the deeper one, and the other
  stays where it is.
- A miss costs no jar.
- The glass is solid. The arm and the hull aren't, so animals pass beside them and each other.
- Water runs through the glass, so the tide can hold an animal against a jar that's still.
- The sea's edges turn animals back, but give 3 cm when the glass presses one against them. If it
  would press one further, that's a squeeze: the whole arm stops and lets go of its levers. The
  dotted guide needn't foresee it.
- After a squeeze, the line under the scene reads "Arm stopped: the jar is squeezing an animal. Back
  away." for two seconds of battery from the latest one, in place of the alarm gauge or the line
  about silt. That time runs on behind the prompt and the lid's news.
- An end stop, the seabed and Space aren't squeezes. But the arm coasts for a moment after Space,
  and a squeeze that cuts that short is reported like any other.
- The alarm gauge is for the animal nearest the jar's mouth. It shows the change in its water as a
  share of its tolerance, rounded up to a twelfth, and calls it uneasy above a half.
- A dart lasts a second, and heads away from the jar's base.
- Shutting the lid squirts water out of the mouth. The lid then takes 1.5 seconds to open, during
  which it can't be shut again, and isn't solid.
- A joint lets go of its lever at its end stop, or when the jar meets the seabed.
- A steady tide circles each site. It never frightens anything.
- The battery runs down with time alone. It waits during a pause, and while the terminal is too
  small. The dive also ends when the fifth jar has been stowed.
- On a slow terminal the whole game slows, battery and all, and skips nothing.
- A map covers the times when its animal was within 28 cm of the mouth, darting, or in water faster
  than any tide. It has arrows in the animal's own cell and the eight round it. A current helped if
  it ran the way from the animal to the jar's middle at the time, and spoiled the catch if it ran the
  other way or caused a dart. A cell is blamed for a dart only if its own change exceeded the
  species' tolerance in the tick when that began. Each cell shows a current that caused a dart, or
  else its fastest.
- A map's key adds up how far its animal went with the water, toward the jar and away. Water that
  ran on while the glass, an edge or a dart held the animal back doesn't count.
- A specimen's map shows the jar where its lid shut. Any other shows it where it was when the animal
  was in its fastest water. Where marks share a character, `!` hides `@`, which hides `o`, which
  hides an arrow.
- The list gives each catch's time from the start of the dive, rounded down to a second.
- Nothing is saved between dives.
