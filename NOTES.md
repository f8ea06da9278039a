# Notes

## Open questions
- Does typing a real name break the fiction? The spec has the player act on real objects, so
  `squeeze the sponge` is fine: it's done, not said. Only saying "sponge" aloud upsets the child.
- May the player change a role that's already given? Here they may, if they ask (`pretend the duck
  is a shark`). Flatly stating another role counts as forgetting who is who.

## Rules that must always hold
1. Pretending never changes what a real thing can do. Words move nothing, and soap sinks even when
   it's a ship.
2. Each thing plays one role at a time, and no two things play the same one.
3. Whatever really happens to a thing that has a role, Nell (the child) gives it a meaning in the
   story or announces a new role for it.
4. Nobody's role changes behind my back: a thing is whatever Nell last said it was.
5. Nell objects when I break the fiction or forget who is who, and never when I get it right.
6. The story never gets stuck: whatever Nell asks for, I can really do.
