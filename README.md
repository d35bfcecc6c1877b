# Slowly Toward the Jelly

A terminal game. You have four minutes of battery, five jars and a submersible's jointed arm, and
seven delicate animals are drifting by. Every move stirs the water, which carries them away, or
with luck and skill toward you.

    stet build
    tmp/main             # a random site
    tmp/main --site 1    # the same tide and animals each time

It needs a terminal of at least 80 by 24 that can show Braille characters, and grows to fill a
larger one. It sends some hundreds of kilobytes a second at 80 by 24, and a large window needs
megabytes a second. On a slow terminal or link, the whole game slows down, battery and all, and skips
nothing. If the link freezes, the dive waits for it, and your keys still count. The game can't tell
what ssh or tmux has taken and not yet shown, so a link with a large buffer can still lag behind it.

## Playing
| Key | What it does |
|-|-|
| A, S | Turn the shoulder anticlockwise or clockwise |
| D, F | The same for the elbow |
| J, K | The same for the wrist |
| Space | Stop the whole arm |
| Enter | Shut the lid |
| B | Put the latest specimen back |
| P, Q or Esc | Pause, and then E ends the dive early |

Tap a joint's key once to creep, twice to sweep and three times to rush. The joint keeps turning
until you tap its other key, or it reaches its end stop or the seabed. A dotted line shows where the
jar's mouth is heading. If the jar squeezes an animal against an edge of the sea, the whole arm stops,
and the line under the scene tells you to back away.

- **Creep** the last stretch, mouth first. The glass turns green when an animal is wholly inside.
- **Sweep** behind an animal to waft it toward the jar. Watch its alarm gauge: the more points a
  species is worth, the smaller the change in the water that makes it dart.
- **Rush** and everything bolts. It also raises silt, which hides the animals, and halves the points
  for one that's sealed in with it.

A miss costs no jar, but the lid takes 1.5 seconds to open again. It isn't solid while it opens, so
an animal can drift through it.

Once the lid is open, B frees your latest jar for something better, and takes its points off the
score. The animal drifts on from 10 cm in front of the mouth, or nearer if the seabed or the top of
the sea is in the way, and you can catch it again. But its center is never put inside the jar. If
there's no room even at the mouth, B does nothing, so move the jar and try again. The fifth catch
ends the dive, so it's final.

The dive ends with the specimen list. Up and Down show each animal's map, where `→` is a current
that helped, `⇒` is one that spoiled the catch, and `!` is a dart. W shows or hides streaks
of the water at its fastest. Q quits, but not for the first two seconds if the battery or the fifth
jar ended the dive, since you may have meant to pause.

## The replay
On the report, V opens a replay of the dive. It follows the selected animal, in brackets, and starts
at that animal's first moment. A moment is a dart, a miss, a lost chance or a catch, and the line
under the scene tells of the latest:

    0:12 Glass squid was missed by 3.0 cm.
    0:12 Glass squid darted after shoulder creep, elbow creep, lid.
    0:14 Glass squid could have been caught for 1.25 s.
    0:14 Glass squid was sealed: 60 points.

A dart names what you did in the two seconds before it. A catch keeps its moment even if you put it
back.

| Key | What it does |
|-|-|
| Space | Play, or stop |
| Left, Right | Move a second, which is 20 frames |
| Comma, period | Move one frame |
| Up, Down | Go to the animal's previous or next moment |
| Tab | Follow the next animal of the list |
| V, Q or Esc | Go back to the report |

## What's proved
These rules are about what the game decides. They all rest on three things that are only tested:
where the arm holds the jar, how the water flows and changes, and that the keys, the pause and the
screens pass on those decisions truly.

- **The catch.** While the dive is on and the lid is open, shutting it catches an animal exactly when
  one is wholly inside, going by that animal's own size and place. A body that's past the glass or
  the mouth never counts as inside, and one with room all round always does. That the lid opens
  again is only tested.
- **One to a jar.** A catch moves exactly one animal, which was wholly inside, from the sea to a jar
  of its own. A miss, the passing of time and ending the dive early never add, lose or swap a
  species, or change a sealed jar. There are never more than five specimens.
- **Putting back** empties the latest jar and changes no other. That animal is free again, drifting,
  with its darts and its map, and nothing else in the dive changes. Nothing is put back while the
  lid is opening, after the fifth catch or once the dive is over. The animal's center goes straight
  out from the middle of the mouth, by the most whole centimeters from 0 to 10 that leave its body no
  more than 3 cm past an edge. If none do, nothing changes.
- **The score** is the sum of the sealed jars' points, each halved if it's silty, so putting one
  back takes off just what it earned.
- **Drifting and darting.** In every tick, each drifting animal darts exactly when the change in its
  own cell's water exceeds its species' tolerance. Its cell is the 4 cm square that its center is in.
  Away from the jar and the edges, it drifts exactly with that water. Every dart runs down. Deciding
  whether the glass is in the way, and where an animal slides or darts to, are only tested.
- **The sea's edges.** No part of a free animal is ever more than 3 cm past an edge, so its center
  is always in the sea. Where a dive starts an animal, the game checks this as it runs. That there's
  always room for it there, and that the arm stops in time to keep the glass out of an animal and can
  then back off, are only tested.
- **The prompt.** The game chooses "Wholly inside. Press Enter!" exactly when the dive is being
  played and shutting the lid would fill a jar.
- **A squeeze.** If the game finds that the jar's next move would pin an animal, the jar stays put.
  The game chooses "Arm stopped" for the two seconds after that and at no other time, though the
  prompt and the lid's news come first. Finding that an animal is pinned is only tested.
- **The alarm.** An animal's reading is the change in its own cell as a share of its own tolerance,
  to within rounding, for any change up to 10 km a second. Choosing the nearest animal is only
  tested.
- **The list** has an entry for each animal, with the specimens first and in order. The rest are in
  the order that they began in, even if they were put back. A jar records when and where its lid
  shut and whether its animal was in silt, and its line says "silty" or "clear" to match. Finding
  the silt, and the names, times and points that are printed, are only tested.
- **The darts on a map.** Each dart is recorded once, where it began, and counted once. It's always
  blamed on the animal's own cell, and never on a cell whose change was within that animal's
  tolerance. Which other cells share the blame, and the rest of the map and its key, are only tested.
- **The battery** runs down with every tick, and the lid doesn't affect it. Once it's flat, nothing
  more is caught and time stops. That the ticks add up to four minutes is only tested.
- **Watching a replay** never changes the dive that the list, the score and the maps are drawn from.
- **A replay's frames.** A jump to a frame gives the same result whichever frame it starts from. That
  this is the dive as it really was is only tested.
- **The moments.** An animal has exactly one moment for each dart, miss and catch that the recording
  has for it, and for each unbroken run of chances that didn't end in its catch. It has no others.
  They're in order, with a dart first in its frame. That the recording is true to the dive, whose
  miss it was and by how much, that a dart is given its own causes, and which moment is on the line
  are only tested.

## What's only tested
- The replay. Its frames, its moments and its keys are compared with an onlooker who keeps every
  frame of random dives, and its screens with those that the pilot saw.
- The replay's speed and memory, by `slow/whole_dive.py`, which takes five minutes and is run by
  hand. After a whole dive, the slowest jump took 25 to 65 ms, and the game used about 25 MB.
- That a dive and a replay wait for the terminal, on simulated links that slow and freeze at random,
  and for a dive on real terminals too, by `test/slow_link.py`.
- That nothing is drawn in its background's color, which is tried on each screen with 16 colors, 256
  and full color.
- The maps. Each animal's record is compared with an onlooker's log of random dives, and the maps of
  two whole dives are read back a character at a time, at three sizes. The key's distances are
  checked against how far each animal really moved.
- That a catch's listed time and the battery's clock add up to 4:00, which is tried in every tick of
  a dive.
- That the glass never overlaps an animal, and that the mouth is the only way into the jar.
- The water and the silt, the arm's movement and end stops, the screens and the keys.
- The balance of the game: a creep catches every species, a rush frightens every one, and a patient
  autopilot does better than a hasty one.

Indexes and arithmetic that aren't proved safe are checked as the game runs.
