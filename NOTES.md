# Notes

## Open questions
- When she asks for a new password, should `it's pizza` always be one? A line that says who is who isn't a
  password, so she scolds that one, as she did before. And after a skipped friend "it" is still the spare
  bottle, so `it's a banana` casts it.
- Should `not bananas` be wrong at the door, as `not the whale` is at the roll call? It still lets you in.

## Rules that must always hold
Rules 5, 7 to 14, 19 and 21 hold as far as Nell's simple rules of hearing go. The owner has accepted the limits
that are named here, and README.md's others, under "Where it stops".

1. Pretending never changes what a real thing can do. Words move nothing, and soap sinks even when
   it's a ship.
2. Each thing plays one role at a time, and no two things play the same one.
3. Whatever really happens to a thing that has a role, Nell (the child) gives it a meaning in the
   story or announces a new role for it.
4. Nobody's role changes behind my back: a thing is whatever Nell last said it was.
5. Nell objects when I break the fiction or forget who is who, and never when I get it right.
   Limits: `the ship is a treasure` counts as forgetting, and `the sponge is a rocket ship` passes when
   it's a pirate ship.
6. The story never gets stuck: whatever Nell asks for, I can really do.
   Limit: talk never ends a rescue, so a player who only talks holds up the tale.
7. Talking inside the story never takes a thing's role away.
   Limits: `make the captain a sandwich` and `the captain is a hero instead of a coward` recast him.
8. Nell never objects to a right statement because harmless words follow it, and a right statement
   never hides a wrong one.
   Limit: a comma after a noun that she knows ends a new role, so `a gold, shiny crown` is the gold.
9. My hands never do something that I didn't ask for.
   Limit: talk that's worded as a command is one, apart from the figures of speech in README.md.
10. Small talk or a whole sentence never becomes the friend's name.
    Limits: `thanks`, `let me think`, `that's a good question` and `the bottle is fine` all name it.
11. When Nell asks for the friend or a new password, a hedged answer gets just the reply that the
    plain answer would.
    Limits: only README.md's hedges count, so `well, Bob` is all one name, and `a whale, thank you`
    leaves the choice to her.
12. Naming something, as in `a storm` or `a dive boat`, never moves anything in the tub.
    Limit: `make it a storm cloud` makes a wave, if "it" has a role already.
13. My hands never do what I only warned of, or move a thing that I didn't name.
    Limit: a warning has to begin a part of the line, so `pull the plug if he shouts` pulls it.
14. Nell objects when I deny her story, and not when I call myself a hero.
    Limits: she knows only README.md's ways to deny it, and judges any noun that she knows.
15. Nell gives my reason only for the thing and kind of mishap that I gave it for, and only if that
    really happened.
16. A reason never moves a thing or changes a role.
    Limits: only README.md's two forms of line are reasons. When one ends a culprit's errand, the next
    scene may give a spare thing its first role.
17. Skipping never moves or changes anything in the tub.
18. Nell never retells a bit that I skipped.
19. Nell never scolds me just for saying what a character is to another.
    Limits: only `of`, `to`, `for`, `with`, `in` and `on` link the two, and she judges a noun that she
    knows before the link, so `the whale is a teacher to the captain` is scolded. Like any talk, it may
    be a wrong answer at the roll call or the door.
20. "It" never comes to mean a thing that neither of us named.
21. An apology that she's owed is heard, whatever command follows it.

## Other rules
- Real names are fine in commands. Only saying "sponge" aloud breaks the fiction.
- Stating another role for a thing without asking counts as forgetting who is who.
- Small talk loses its hedges too, so `okay, hello` gets the reply to `hello` while she's asking what
  the friend is.
- Only doing something takes a turn, even if the tub refuses it. Nothing soaks or slides while you talk.
- Only the sponge and the cup carry things. Nell skips a request to board that can't be done.
- The foam is always the royal beard. You're the Sea King while it's on your chin, and otherwise a
  shrimp. Nell is always the Admiral.
- Answering her question, saying sorry or skipping may begin a scene for which she recasts something.
- A role that you pass to another thing leaves its old player with none.
- `look`, `story`, `hint`, `skip`, `help` and `quit` count among joined commands, hedged or not, and so
  does a later `say`. If the first command can't be understood, none is done, and the aside still follows.
- A command that uses a role's old name is objected to, and isn't carried out. Nell remembers the
  latest old name for each noun.
- `set sail`, `sail home` and `aboard` mean the only vessel, and ask which if there are two.
- While she's asking who a thing is, or for the password, small talk counts as a wrong answer,
  unless it follows a statement of who is who. There it passes, unless it is the very name or has
  the password in it.
- The parts of a line are judged by the roles as they were before it, and "it" means what the part
  before was about. A part that clashes with a role from the same line is turned down, unscolded.
- After an objection, "it" is the thing that she named, unless she went on to a request that names
  a thing or the plug, or is still waiting to hear who another thing is.
- After three objections with no apology, the plot and your castings stop until you say sorry. She
  still explains what happens meanwhile.
- An apology that she's owed wipes out the old objections. She then objects to a wrong statement beside
  it, as in `sorry, but it's just a sponge` or `sorry, but there is no ship`, and ignores the rest of
  the line. `I'm not sorry` is no apology.
- A wreck, a person in the sea, a role that's upside down or on the floor, or a lost beard holds up
  the tale. After four moves with no rescue she recasts the thing, or puts up with a shrimp. Talk
  counts toward the four, but she gives up only after you next do something.
- A culprit holds up the tale in the same way, after every other rescue, and is then let off. Any word
  for tickling will do, such as `pat` or `poke`. If she's sulking, her thanks wait for your apology.
- A reason that ends a culprit's errand lets the tale go on, and she may cast a spare thing for the next
  scene. If going on would take a role away, all of it waits until you do something (rules 7 and 16).
- While a scene waits like that, she's asking for nothing, so there's nothing to skip.
- If she has just cast a thing that needs a rescue, such as a sunk comb as the princess, `skip` still
  drops her request. She then calls for the rescue, as after any move, and her next request waits for it.
- A reason is never an apology, so `sorry` in one neither ends a sulk nor excuses a slip.
- A reason that replaces another is the newest in `story`. The same one given twice is retold once.
- You're told that you can say why at the end of the first reply that leaves a mishap counting.
- The tub drains in three turns, unless the plug goes back. That, `quit` or the end of input ends
  the bath. Nothing is saved.
- An empty line gives a hint. Lines that don't come from a terminal are echoed.
