# Notes

## Open questions
- Should `make it a storm cloud` recast a thing that has a role? It makes a wave, which falls short of
  rule 12. But it has the shape of `make it a big storm`, which has to splash, and mustn't break rule 7.
- Should `that's a good question` and `the bottle is fine` name the friend? They do, which falls short
  of rule 10. But they have the shapes of `it's a whale` and `the soap is cheese`, which have to cast.
- Should talk alone make Nell give up on a rescue? It used to, and she recast the thing, which broke
  rule 7. Now she waits for a deed, so a player who only talks holds up the tale.
- Should `thanks`, `let me think` and `well, Bob` become the friend's name? They do, since the small talk
  and the hedges are just those that you listed. The lists could grow. And `a whale, thank you` leaves
  the choice to her, because it has `you` in it.
- Should `make the captain a sandwich` and `the captain is a hero instead of a coward` recast him? They
  do, which falls short of rule 7. The alternative is that only `pretend` asks, for a thing called by
  its role.
- Should `I am a hero`, `you are a genius` and `the ship is a treasure` count as forgetting who is who?
  They do. If they passed, so would `I am your father` and `the ship is a whale`.
- Should `the sponge is a rocket ship` be a slip when it's a pirate ship? It passes, as `a fine ship`
  has to. Should `the sponge is not wet` break the fiction? It passes, as `the sponge is not the captain`
  has to.
- Should `I get it`, and `sink the big piano` when there's a big bad wolf, move anything? They do, as does
  the `pull the plug` in `don't sink the ship, pull the plug, or splash`. That falls short of rule 9. A
  stricter reading would refuse `I push it`, `push the big one` and `don't worry, push the ship`.

## Rules that must always hold
1. Pretending never changes what a real thing can do. Words move nothing, and soap sinks even when
   it's a ship.
2. Each thing plays one role at a time, and no two things play the same one.
3. Whatever really happens to a thing that has a role, Nell (the child) gives it a meaning in the
   story or announces a new role for it.
4. Nobody's role changes behind my back: a thing is whatever Nell last said it was.
5. Nell objects when I break the fiction or forget who is who, and never when I get it right.
6. The story never gets stuck: whatever Nell asks for, I can really do.
7. Talking inside the story never takes a thing's role away.
8. Nell never objects to a right statement because harmless words follow it, and a right statement
   never hides a wrong one.
9. My hands never do something that I didn't ask for.
10. Small talk or a whole sentence never becomes the friend's name.
11. When Nell asks for the friend or a new password, a hedged answer gets just the reply that the
    plain answer would.
12. Naming something, as in `a storm` or `a dive boat`, never moves anything in the tub.

## Other rules
- Real names are fine in commands. Only saying "sponge" aloud breaks the fiction.
- Stating another role for a thing without asking counts as forgetting who is who.
- Small talk loses its hedges too, so `okay, hello` gets the reply to `hello` while she's asking what
  the friend is.
- Only doing something takes a turn, even if the tub refuses it. Nothing soaks or slides while you talk.
- Only the sponge and the cup carry things. Nell skips a request to board that can't be done.
- The foam is always the royal beard. You're the Sea King while it's on your chin, and otherwise a
  shrimp. Nell is always the Admiral.
- Answering her question, or saying sorry, may begin a scene for which she recasts something.
- A role that you pass to another thing leaves its old player with none.
- `look`, `story`, `hint`, `help` and `quit` count among joined commands, and so does a later `say`.
  If the first command can't be understood, none is done, and the aside still follows.
- A command that uses a role's old name is objected to, and isn't carried out. Nell remembers the
  latest old name for each noun.
- `set sail`, `sail home` and `aboard` mean the only vessel, and ask which if there are two.
- While she's asking who a thing is, or for the password, small talk counts as a wrong answer,
  unless it follows a statement of who is who. There it passes, unless it is the very name or has
  the password in it.
- The parts of a line are judged by the roles as they were before it, and "it" means what the part
  before was about. A part that clashes with a role from the same line is turned down, unscolded.
- After an objection, "it" is the thing that she named, unless she went on to ask for something, or
  is still waiting to hear who another thing is.
- After three objections with no apology, the plot and your castings stop until you say sorry. She
  still explains what happens meanwhile.
- An apology that she's owed wipes out the old objections. She then objects to a wrong statement beside
  it, as in `sorry, but it's just a sponge`, and ignores the rest of the line. `I'm not sorry` is no
  apology.
- A wreck, a person in the sea, a role that's upside down or on the floor, or a lost beard holds up
  the tale. After four moves with no rescue she recasts the thing, or puts up with a shrimp. Talk
  counts toward the four, but she gives up only after you next do something.
- The tub drains in three turns, unless the plug goes back. That, `quit` or the end of input ends
  the bath. Nothing is saved.
- An empty line gives a hint. Lines that don't come from a terminal are echoed.
