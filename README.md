# Slowly Toward the Jelly

This is a terminal game about catching delicate sea animals with a submersible's jointed arm. You
have four minutes of battery and five jars, and seven animals are drifting by. Every move stirs the
water, which carries them away, or with luck and skill toward you. The aim is to seal the most
valuable ones before the battery runs flat.

## Running it
Build the game with Stet's toolchain, and then start it:

    stet build
    tmp/main

That picks a site at random. To get the same tide and animals each time, add `--site` and a number
from 0 to 4294967295.

The game needs a terminal of at least 80 by 24 that can show Braille characters, and grows to fill a
larger one. It sends some hundreds of kilobytes a second at 80 by 24, and a large window needs
megabytes a second. On a slow terminal or link, the whole game slows down, battery and all, and
skips nothing. If the link freezes, the dive waits for it, and your keys still count. The game can't
tell what ssh or tmux has taken and not yet shown, so a link with a large buffer can still lag
behind it.

## Your first catch
Start the game at site 1, and keep an eye on the battery's clock in the top line.

    tmp/main --site 1

1. Press Enter to dive, and at once press S and then D. The shoulder and the elbow begin to creep.
2. When the battery shows 3:53, press F to stop the elbow.
3. When it shows 3:50, press D to start the elbow again. The jar closes in on a glass squid.
4. By 3:43, the glass turns green, and the line under the scene says "Wholly inside. Press
   Enter!" Press Enter, and the line says "Glass squid sealed."
5. Press P and then E to end the dive. The report says "You surfaced early. Site 1: 1 specimen, 60
   points."

From the report, V replays the dive, R tries the same site again, N goes to the next, and Q quits.

## Playing
| Key | What it does |
|-|-|
| A, S | Turn the shoulder anticlockwise or clockwise |
| D, F | The same for the elbow |
| J, K | The same for the wrist |
| Space | Stop the whole arm |
| Enter | Shut the lid |
| B | Put the latest specimen back |
| P, Q or Esc | Pause, and then E ends the dive early |

Tap a joint's key once to creep, twice to sweep and three times to rush. The joint keeps turning
until you tap its other key, or it reaches its end stop or the seabed. A dotted line shows where the
jar's mouth is heading. If the jar squeezes an animal against an edge of the sea, the whole arm
stops, and the line under the scene tells you to back away.

- **Creep** the last stretch, mouth first. The glass turns green when an animal is wholly inside.
- **Sweep** behind an animal to waft it toward the jar. Watch its alarm gauge: the more points a
  species is worth, the smaller the change in the water that makes it dart.
- **Rush** and everything bolts. It also raises silt, which hides the animals, and halves the points
  for one that's sealed in with it.

A miss costs no jar, but the lid takes 1.5 seconds to open again. It isn't solid while it opens, so
an animal can drift through it.

Once the lid is open, B frees your latest jar for something better, and takes its points off the
score. The animal drifts on from 10 cm in front of the mouth, or nearer if the seabed or the top of
the sea is in the way, and you can catch it again. But its center is never put inside the jar. If
there's no room even at the mouth, B does nothing, so move the jar and try again. The fifth catch
ends the dive, so it's final.

The dive ends with the specimen list. Up and Down show each animal's map, where `→` is a current
that helped, `⇒` is one that spoiled the catch, and `!` is a dart. W shows or hides streaks
of the water at its fastest. Q quits, but not for the first two seconds if the battery or the fifth
jar ended the dive, since you may have meant to pause.

## The replay
On the report, V opens a replay of the dive. It follows the selected animal, in brackets, and starts
at that animal's first moment. A moment is a dart, a miss, a lost chance or a catch, and the line
under the scene tells of the latest:

    0:12 Glass squid was missed by 3.0 cm.
    0:12 Glass squid darted after shoulder creep, elbow creep, lid.
    0:14 Glass squid could have been caught for 1.25 s.
    0:14 Glass squid was sealed: 60 points.

A dart names what you did in the two seconds before it. A catch keeps its moment even if you put it
back.

| Key | What it does |
|-|-|
| Space | Play, or stop |
| Left, Right | Move a second, which is 20 frames |
| Comma, period | Move one frame |
| Up, Down | Go to the animal's previous or next moment |
| Tab | Follow the next animal of the list |
| V, Q or Esc | Go back to the report |

## What's proved
Stet's prover has shown that the rules in this section hold for every input. They're about what the
game decides, and they take the arm's position and the water's flow as given. Those two, the keys,
the pause and the screens are among the things that are [only tested](#whats-only-tested).

**Catching**
- While the dive is on and the lid is open, shutting it catches an animal exactly when one is wholly
  inside, going by that animal's own size and place.
- A body that's past the glass or the mouth never counts as inside, and one with room all round
  always does.
- The game chooses "Wholly inside. Press Enter!" exactly when the dive is being played and shutting
  the lid would fill a jar.
- A catch moves exactly one animal, which was wholly inside, from the sea to a jar of its own. There
  are never more than five specimens.
- A miss, the passing of time and ending the dive early never add, lose or swap an animal, or change
  a sealed jar.
- The score is the sum of the sealed jars' points, each halved if it's silty.
- The battery runs down with every tick, and the lid doesn't affect it. Once it's flat, nothing more
  is caught and time stops.

**Putting back**
- Putting back empties the latest jar, takes off just what that earned, and changes no other jar.
- The animal is free again and drifting, with its darts and its map. Nothing else in the dive
  changes.
- Its center goes straight out from the middle of the mouth, by the most whole centimeters from 0 to
  10 that leave its body no more than 3 cm past an edge. If none do, nothing changes.
- Nothing is put back while the lid is opening, after the fifth catch or once the dive is over.

**The animals**
- In every tick, a drifting animal darts exactly when the change in its own cell's water exceeds its
  species' tolerance. Its cell is the 4 cm square that its center is in.
- Away from the jar and the edges, it drifts exactly with that water. Every dart runs down.
- An animal's alarm reading is the change in its own cell as a share of its own tolerance, to within
  rounding, for any change up to 10 km a second.
- No move takes any part of a free animal more than 3 cm past an edge, so its center stays in the
  sea.
- If the game finds that the jar's next move would pin an animal, the jar stays put. The game
  chooses "Arm stopped" for the two seconds after that and at no other time, though the prompt and
  the lid's news come first.

**The report**
- The list has an entry for each animal, with the specimens first and in order. The rest are in the
  order that they began in, even if they were put back.
- A jar records when and where its lid shut, and whether the game found its animal to be in silt.
  Its line says "silty" or "clear" to match.
- Each dart is recorded once, where it began, and counted once. The record always blames the
  animal's own cell, and never a cell whose change was within that animal's tolerance.

**The replay**
- Watching a replay never changes the dive that the list, the score and the maps are drawn from.
- A jump to a frame gives the same result whichever frame it starts from.
- An animal has exactly one moment for each dart, miss and catch that the recording has for it, and
  for each unbroken run of chances that didn't end in its catch. It has no others. They're in order,
  with a dart first in its frame.

## What's only tested
Nothing in this section is proved. Tests try it on chosen or random dives, so they could miss a case.

**Catching**
- Tests check the arm's movement and end stops, where it holds the jar, and that the lid opens
  again.
- They check that the battery's ticks add up to four minutes.
- They check the game's balance: a creep catches every species, a rush frightens every one, and a
  patient autopilot does better than a hasty one. They also play the first catch above.

**The animals**
- Tests check how the water flows and changes, and how silt rises, settles and is found.
- They check whether the glass is in an animal's way, and where the animal slides or darts to.
- They check that the glass never overlaps an animal, and that the mouth is the only way into the
  jar.
- They check that a pinned animal is found, that the arm stops in time, and that it can then back
  off.
- They check that a site always has room for its animals, and that the alarm gauge is for the
  nearest.

**The report**
- Tests check the names, times and points that the list prints. In every tick of a dive, they check
  that a catch's listed time and the battery's clock add up to 4:00.
- They compare each animal's map record, including which other cells share the blame for a dart,
  with an onlooker's log of random dives.
- They read back the maps of two whole dives a character at a time, at three sizes, and check the
  key's distances against how far each animal really moved.

**The replay**
- Tests check that the recording and its frames are the dive as it really was. They compare them
  with an onlooker who keeps every frame of random dives, and the screens with those that the pilot
  saw.
- The same onlooker checks the replay's keys, whose miss it was and by how much, that a dart is
  given its own causes, and which moment is on the line.
- After a whole dive at 80 by 24, `slow/whole_dive.py` checks that each of some hundreds of jumps
  takes less than 200 ms, and that the game uses less than 100 MB. It takes five minutes, and is run
  by hand.

**The terminal**
- Tests check that the keys, the pause and the screens pass on the game's decisions truly.
- They check that a dive and a replay wait for the terminal, on simulated links that slow and freeze
  at random. `test/slow_link.py` checks a dive on real terminals too.
- They check that nothing is drawn in its background's color, on each screen with 16 colors, 256 and
  full color.

## What's checked as the game runs
The game checks that each animal starts no more than 3 cm past an edge. It also checks every index
and all arithmetic that aren't proved safe.

To repeat the proofs and the tests, run `stet prove` and `stet test --scripts`. AGENTS.md says where
things are in the code, and NOTES.md has the finer rules.
