# Notes

## Open questions
SPEC.md is a short brief. These are the choices that its owner is most likely to want changed.
- **Is a set with too many parts satisfied?** No. Two headers, or three lines where two were announced, suggest a wrong identifier, so the set waits for its deadline and expires with the surplus listed. A need can allow extra parts with `or_more`.
- **Is a latecomer an accepted part?** No, since it can be in neither a bundle nor an expired set. Its producer is told `late`, and it's kept for a third queue.
- **For how long is a part recognized as late, or as a retry?** Until its set has been acknowledged, and then for the recipe's `remember_ms`. After that its identifiers are free again, and the same part would start a new set.

## Rules that must always hold
1. **No part is lost or doubled.** Each accepted part ends up in exactly one bundle or one expired set, even if its producer sends it again or the server crashes.
2. **I never get an incomplete bundle.** A bundle is released only when its recipe is satisfied, with every count that its parts announced.
3. **Related parts stay together.** Parts that share an identifier, directly or through other parts, are in the same set, in whatever order they came.
4. **Redelivery carries the same parts.** Once a set is released or has expired, nothing joins it, leaves it or changes in it.
5. **Latecomers are reported separately.** A part that comes after its set has closed goes to the late queue, and starts no new set.
6. **A bundle is mine while I hold it, and stays until I acknowledge it.** Nobody else gets it during my lease, and nobody gets it after my acknowledgment.
7. **An expired set says exactly what it lacked,** and no set expires before its deadline.
