# Notes

## Open questions about the spec
- **What is the water's "change"?** We compare the flow in an animal's cell with that cell's
  average over about the last half second. So a strong, steady current frightens nothing.
- **What if two animals are wholly inside when the lid shuts?** The jar keeps the deeper one, and
  the other stays free.
- **Does a miss use up a jar?** No, since that jar would hold none. The lid opens again.

## Rules that must always hold
1. A catch counts only if the animal is wholly inside when the lid shuts, and then it always does.
2. Each sealed jar holds exactly one animal, and no animal is lost or counted twice.
3. An animal darts only when the change in its cell's water exceeds its species' tolerance.
   Otherwise it drifts with that water.
4. An animal gets in or out of the jar only by its mouth.
5. Slow is safe and fast isn't: creeping up on an animal can catch it, and rushing at it stirs the
   water and frightens it.
6. The dive ends when the battery does, and nothing is caught after that.
7. The specimen list and the map tell what really happened.
