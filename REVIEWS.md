# Reviews

## 2027-01-08, after "Put the latest specimen back"
No bug found. Two things are for the owner to decide.

### For the owner
1. **At the top of the sea, B can leave the animal wholly inside the jar.** NOTES.md's open question
   says that it may be left "in the jar's mouth", but the sea's edge then moves it further in.
   - At site 1, make the ticket's catch. Press A, D, D, J, J at 320, K at 334, F at 358 and S at 388,
     so that the arm stands straight up. Press B at 500.
   - The ticket asks for 10 cm outside the mouth. The squid appears 5 cm inside it. In the next tick
     it jumps 2.5 cm deeper, though its water moves 0.03 cm, and the line says "Wholly inside. Press
     Enter!" If the arm stays still, it's wholly inside until the battery is flat.
   - So the pilot isn't rid of it, and the next Enter seals it again. It also undoes the penalty for
     silt with no second chase: with silt placed in the jar by a test, the same keys with B at 900
     and Enter at 901 made the score 30, 0, 60.
   - Of 6,373 evenly spaced poses, 885 put a squid back nearer than 10 cm. In 31, all at the top of
     the sea, the edge then moves it wholly inside. Any animal that's put back partly past an edge
     can jump like this, by up to 3 cm.
   - Should B do nothing in those poses, as NOTES.md offers?
2. **A late Q loses the report.** Q pauses a dive, but quits from the report at once, and nothing is
   saved. So a Q that's typed just after the battery runs flat loses the list, the maps and the
   replay. The arm's keys are guarded against that slip. Should Q be too?

### What was tried
- 200 whole dives at 200 sites, mixing the autopilot with random keys, with 175 specimens put back,
  many beside an edge, and 21 squeezes. No animal was lost, overlapped the glass or crossed a wall.
  Jumps in random order gave the true frame for every B, every Enter and every hundredth tick. Each
  animal had as many dart moments as darts, and every moment's line fitted 80 columns.
- The built program in a terminal: bad, lowest and highest `--site`, N from the highest site, no
  terminal, B held down, and resizing to 40 by 10 and 300 by 90 in mid-dive. The battery kept time,
  and waited while the terminal was too small.
- `slow/whole_dive.py` passed, in 24 MB. Its slowest jump took 61 ms, where README.md says about 25.
- By reading only: B and Enter in one frame, ties between animals at one spot, and a catch or a miss
  in the last frame.
