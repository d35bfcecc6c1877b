# Reviews

## 2027-01-08, after "Put the latest specimen back"
No bug found. Two things are for the owner to decide.

### For the owner
1. **At the top of the sea, B can leave the animal wholly inside the jar.** NOTES.md's open question
   says that it may be left "in the jar's mouth", but the sea's edge then moves it further in.
   - At site 1, make the ticket's catch. Press A, D, D, J, J at 320, K at 334, F at 358 and S at 388,
     so that the arm stands straight up. Press B at 500.
   - The ticket asks for 10 cm outside the mouth. The squid appears 5 cm inside it. In the next tick
     it jumps 2.5 cm deeper, though its water moves 0.03 cm, and the line says "Wholly inside. Press
     Enter!" If the arm stays still, it's wholly inside until the battery is flat.
   - So the pilot isn't rid of it, and the next Enter seals it again. It also undoes the penalty for
     silt with no second chase: with silt placed in the jar by a test, the same keys with B at 900
     and Enter at 901 made the score 30, 0, 60.
   - Of 6,373 evenly spaced poses, 885 put a squid back nearer than 10 cm. In 31, all at the top of
     the sea, the edge then moves it wholly inside. Any animal that's put back partly past an edge
     can jump like this, by up to 3 cm.
   - Should B do nothing in those poses, as NOTES.md offers?
2. **A late Q loses the report.** Q pauses a dive, but quits from the report at once, and nothing is
   saved. So a Q that's typed just after the battery runs flat loses the list, the maps and the
   replay. The arm's keys are guarded against that slip. Should Q be too?

### What was tried
- 200 whole dives at 200 sites, mixing the autopilot with random keys, with 175 specimens put back,
  many beside an edge, and 21 squeezes. No animal was lost, overlapped the glass or crossed a wall.
  Jumps in random order gave the true frame for every B, every Enter and every hundredth tick. Each
  animal had as many dart moments as darts, and every moment's line fitted 80 columns.
- The built program in a terminal: bad, lowest and highest `--site`, N from the highest site, no
  terminal, B held down, and resizing to 40 by 10 and 300 by 90 in mid-dive. The battery kept time,
  and waited while the terminal was too small.
- `slow/whole_dive.py` passed, in 24 MB. Its slowest jump took 61 ms, where README.md says about 25.
- By reading only: B and Enter in one frame, ties between animals at one spot, and a catch or a miss
  in the last frame.

## 2027-01-08, a second look at the same code
Two bugs, both seen in the built program. Neither is in the dive's rules.

### Bugs
1. **On a very slow or stalled terminal, the battery runs on and the dive goes by unseen.**
   - Input: run `tmp/main --site 1` on a pseudo-terminal, with `TERM=xterm-256color` and
     `COLORTERM=truecolor`. Press Enter, read its output at a limited rate for 30 seconds, and press P.
   - Right answer: README.md says that on a slow terminal or link "the whole game slows down, battery
     and all, and skips nothing", and NOTES.md has the same rule. So each second of battery should
     have 20 frames drawn, as it does in the first two rows.
   - What it did, with the frames counted by the `ESC [?2026h` that begins each:

     | Size | Read at | Frames drawn | Battery used |
     |-|-|-|-|
     | 80 by 24 | full speed | 606 | 30 s |
     | 80 by 24 | 50 KB/s | 117 | 5 s |
     | 80 by 24 | 20 KB/s | 21 | 22 s |
     | 80 by 24 | 11 KB/s | 14 | 25 s |
     | 240 by 67 | 125 KB/s (1 Mbit/s) | 27 | 19 s |
     | 80 by 24 | not at all | 6 | 29 s |

   - So a full-screen window over a 1 Mbit/s link shows one tick in 14, and a link that freezes costs
     the pilot that much of the dive. After 245 seconds with nothing read, the screen said "The
     battery is flat. Site 1: 0 specimens, 0 points."
2. **On a 16-color terminal, the dotted guide is mostly invisible.**
   - Input: run `env -u COLORTERM TERM=xterm tmp/main --site 1` at 80 by 24, and press Enter, S and D.
     `TERM=screen` and `TERM=linux` get the same colors.
   - Right answer: README.md asks only for 80 by 24 and Braille, and says "A dotted line shows where
     the jar's mouth is heading."
   - What it did: the water round the arm is solid cyan, and the guide is drawn in that same cyan
     (SGR `36;46`). In the replay of the ticket's approach, all 4 of its characters were invisible at
     frame 0, and all 6 at frame 100. In all, about one in seven of the scene's Braille characters
     had its background's color. With 256 colors none did.

### What was tried, and held
- 370 whole dives: 150 with random keys, 100 that rocked all three joints at a rush in a steady rhythm
  to build up the water, and 120 by the creeping autopilot. No panic, and no animal in the glass.
  After each of 72 squeezes, at least three of the six joint keys could still move the arm.
- Ctrl-Z and `fg` in mid-dive, which cost no battery. Also Ctrl-S, Ctrl-C, a hangup, pasted text,
  non-ASCII and function keys, and an unused key at 200 a second.
- Stray keys in a pause and on the report, the list's keys after a replay and after shrinking the
  terminal, and comma held down in a replay, which left no backlog.
- 240 by 67 and 480 by 135 kept time when read at full speed. They sent 1.6 and 4 MB a second, which
  is more than README.md's "some hundreds of kilobytes".
- The glass still turns green with 16 and 256 colors, and the list's selection shows with `NO_COLOR`.
