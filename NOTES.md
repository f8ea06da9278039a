# Notes

## Rules that must always hold
Rules 5 and 7 to 12 hold as far as Nell's simple rules of hearing go. README.md gives their limits, and
rule 6's, under "Where it stops".

1. Pretending never changes what a real thing can do. Soap sinks even when it's a ship, and no talk,
   reason or skip moves or changes anything in the tub.
2. Each thing plays one role at a time, and no two things play the same one.
3. Whatever really happens to a thing that has a role, Nell (the child) gives it a meaning in the
   story or announces a new role for it.
4. Nobody's role changes behind my back: a thing is whatever Nell last said it was.
5. Nell objects when I break the fiction, deny her story or forget who is who, even beside a right
   statement. She never objects when I get it right, even if harmless words follow, nor just because I
   call myself a hero or say what one character is to another.
6. The story never gets stuck: whatever Nell asks for, I can really do.
7. Talking inside the story never takes a thing's role away, and a reason never changes a role.
8. My hands never do something that I didn't ask for. They don't do what I only warned of, move a thing
   that I didn't name, or move anything because I named something, as in `a storm` or `a dive boat`.
9. Small talk or a whole sentence never becomes the friend's name.
10. When Nell asks for the friend or a new password, a hedged answer gets just the reply that the
    plain answer would.
11. "It" never comes to mean a thing that neither of us named.
12. An apology that she's owed is heard, whatever command follows it.
13. Nell gives my reason only for the thing and kind of mishap that I gave it for, and only if that
    really happened.
14. Nell never retells a bit that I skipped.

## Other rules

**The bath**
- Doing something takes a turn even if the tub refuses it.
- Only the sponge and the cup carry things. Nell skips a request to board that can't be done.
- The tub drains in three turns, unless the plug goes back. That, `quit` or the end of input ends
  the bath. Nothing is saved.
- An empty line gives a hint. Lines that don't come from a terminal are echoed.

**Roles**
- The foam is always the royal beard. You're the Sea King while it's on your chin, and otherwise a
  shrimp. Nell is always the Admiral.
- A role that you pass to another thing leaves its old player with none.
- Answering her question, saying sorry or skipping may begin a scene for which she recasts something.

**Commands**
- A command that uses a role's old name is objected to, and isn't carried out. Nell remembers the
  latest old name for each noun.
- `look`, `story`, `hint`, `skip`, `help` and `quit` count among joined commands, hedged or not, and so
  does a later `say`. If the first command can't be understood, none is done, and the aside still follows.
- `set sail`, `sail home` and `aboard` mean the only vessel, and ask which if there are two.

**Talk**
- Stating another role for a thing without asking counts as forgetting who is who.
- The parts of a line are judged by the roles as they were before it, and "it" means what the part
  before was about. A part that clashes with a role from the same line is turned down, unscolded.
- Small talk loses its hedges too, so `okay, hello` gets the reply to `hello` while she's asking what
  the friend is.
- While she's asking who a thing is, or for the password, small talk counts as a wrong answer, and so
  may any other talk. After a statement of who is who it passes, unless it is the very name or has the
  password in it.

**Objections and apologies**
- After an objection, "it" is the thing that she named, unless she went on to a request that names
  a thing or the plug, or is still waiting to hear who another thing is.
- While she sulks, your castings stop as well as the plot. She still gives a meaning to what happens.
- An apology that she's owed wipes out the old objections. She then objects to a wrong statement beside
  it, as in `sorry, but it's just a sponge` or `sorry, but there is no ship`, and ignores the rest of
  the line.

**Rescues and culprits**
- A wreck, a person in the sea, a role that's upside down or on the floor, a lost beard or a culprit holds
  up the tale. After four moves with no rescue she recasts the thing, puts up with a shrimp or lets the
  culprit off. Talk counts toward the four, but she gives up only after you next do something.
- Any word for tickling a culprit will do, such as `pat` or `poke`. If she's sulking, her thanks wait for
  your apology.
- If she has just cast a thing that needs a rescue, such as a sunk comb as the princess, `skip` still
  drops her request. She then calls for the rescue, as after any move, and her next request waits for it.

**Reasons**
- You're told that you can say why at the end of the first reply that leaves a mishap counting.
- A reason that replaces another is the newest in `story`. The same one given twice is retold once.
- A reason that ends a culprit's errand lets the tale go on, and she may give a spare thing its first role
  for the next scene. If going on would take a role away, all of it waits until you do something (rule 7).
  Until then she's asking for nothing, so there's nothing to skip.
