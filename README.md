# Slowly Toward the Jelly

A terminal game. You have four minutes of battery, five jars and a submersible's jointed arm, and
seven delicate animals are drifting by. Every move stirs the water, which carries them away, or
with luck and skill toward you.

    stet build
    tmp/main             # a random site
    tmp/main --site 1    # the same tide and animals each time

It needs a terminal of at least 80 by 24 that can show Braille characters, and grows to fill a
larger one.

## Playing
| Key | What it does |
|-|-|
| A, S | Turn the shoulder anticlockwise or clockwise |
| D, F | The same for the elbow |
| J, K | The same for the wrist |
| Space | Stop the whole arm |
| Enter | Shut the lid |
| P, Q or Esc | Pause, and then E ends the dive early |

Tap a joint's key once to creep, twice to sweep and three times to rush. The joint keeps turning
until you tap its other key. A dotted line shows where the jar's mouth is heading.

- **Creep** the last stretch, mouth first. The glass turns green when an animal is wholly inside.
- **Sweep** behind an animal to waft it toward the jar. Watch its alarm gauge: the more points a
  species is worth, the smaller the change in the water that makes it dart.
- **Rush** and everything bolts. It also raises silt, which hides the animals, and halves the points
  for one that's sealed in with it.

The dive ends with the specimen list. Up and Down show each animal's map, where `→` is a current
that helped, `⇒` is one that spoiled the catch, and `!` is a dart.

## What's proved
- While the dive is on and the lid is open, shutting it catches an animal exactly when one is wholly
  inside. A body that's past the glass or the mouth never counts as inside, and one with room all
  round always does. Giving that check each animal's size and place in the jar is only tested.
- A catch moves exactly one animal, which was wholly inside, from the sea to a jar of its own.
  Neither a miss nor the passing of time adds, loses or swaps a species, or changes a sealed jar.
  There are never more than five specimens.
- A drifting animal darts exactly when the change that it's given exceeds its species' tolerance,
  and otherwise moves with the flow that it's given. Every dart runs down. Giving it its own cell's
  water is only tested, and so is stopping it at the glass and the sea's edges.
- The battery runs down with every tick, and once it's flat nothing more is caught and time stops.

## What's only tested
The water and the silt, the arm's end stops, that the mouth is the only way into the jar, the score,
the list, the maps, the screens and the keys. So is the balance of the game: a creep catches every
species, a rush frightens every one, and a patient autopilot does better than a hasty one.
Indexes and arithmetic that aren't proved safe are checked as the game runs.
