# Reviews

## 2027-01-08, of 13e98fd

Tried on the built program: some 200 ordinary lines by hand, at Nell's questions and in rescues; a skip at
every request; and 6,000 random baths of moves, castings, reasons, skips and nonsense, each then finished
by the hints. None of those panicked or got stuck, no skip moved anything, and no hint was refused. Lines of
20,000 parts, an 80,000-line bath, CRLF, a last line with no newline, and the program piped into itself
were all fine, and took about a second at most. I found no fault in `skip` itself.

### Bugs, worst first
Each is from a new bath, with `--seed 3` unless it says otherwise. OPENING is `put the ship in the sea`,
`put the captain on the ship`, `a whale`. Rules are numbered as in NOTES.md.

1. **Bailing out the boat pulls the plug.**
   - Input: `sink the ship`, `drain the boat of water`.
   - Right: the ship is bailed out, as by `drain the boat` or `drain the ship of water` (rules 9 and 13).
   - Got: "You pull the plug." Two moves later the bath is over, unless the plug goes back.
2. **Nell scolds talk inside the story that forgets nothing.**
   - Input: OPENING, `bananas`, then `the whale is a friend of the captain`. Or `the captain is the boss of
     the ship`, `the captain is the hero of the ship` or `the whale is the size of a house`.
   - Right: talk, as `the whale is a friend` and `I am the hero of the ship` are (rule 5). She has just said
     herself that the whale and the captain are best friends.
   - Got: "NO. The bottle is the whale. If you want to change it, you have to say PRETEND first." Each
     counts toward a sulk.
3. **A thing that's put in the sea lands on the ship.**
   - Input: `put the ship in the sea`, `put the captain in the sea in front of the ship`. Or OPENING,
     `bananas`, `drop the treasure in the sea away from the ship`, or `far from` or `under` the ship.
   - Right: it goes in the sea, as with `in the sea next to the ship`, or I'm asked where (rule 9).
   - Got: "The duck now sits on the sponge", and "The soap now sits on the sponge".
4. **Nell calls me a spy for giving my own password.**
   - Input: OPENING, `the secret password is bananas`, 12 of `skip` to reach the door, then `bananas`. The
     same goes for making it up with `my password is bananas` or `it's bananas`.
   - Right: I'm let in, as I am after `the password is bananas` (rule 5). "Secret password" is her own phrase.
   - Got: "NO. It's THE SECRET PASSWORD IS BANANAS. Are you a SPY?"
5. **Doing just what Nell says pats the wrong thing.**
   - Input, with `--seed 0`: `put the ship in the sea`, `take the ship`, 10 of `wait`, `scoop a beard`, 11 of
     `wait`. Her whole reply is "The royal beard is trying to escape! Pat it, quick!" Type `pat it`.
   - Right: the beard is patted back into shape (rules 6 and 9).
   - Got: "The duck jiggles under your finger." The beard slides off at the next `wait`.
6. **Asking to look moves the ship.**
   - Input: `put the ship in the sea`, `take a look at the ship`.
   - Right: nothing moves, as with `look at the ship` (rule 9). Rule 9's limit is for talk that's worded as
     a command, and this is a request to look.
   - Got: "The sponge sits dripping on the edge of the tub."
7. **A right statement of who is who is scolded.**
   - Input: `put the ship in the sea`, `the sponge is a ship and the duck is its captain`. Or `the duck is
     their captain` or `the sponge is his ship`.
   - Right: she agrees, as she does to `the duck is our captain` (rule 5).
   - Got: "NO. We don't say duck. That's the captain."

### Known gaps that could hurt, for the owner to decide
README.md or NOTES.md names each of these, and I saw each happen.
- **A near miss for `skip` is taken as an answer, for the rest of the bath.** `skip please` names the friend
  "the skip", and `skip this bit` becomes the password. At the roll call, both get "You FORGOT?"
- **Some warnings pull the plug:** `pull the plug if he shouts`, `oh don't splash, pull the plug` and
  `never, ever, pull the plug`.
- **Talk can give or take a role.** `thanks` names the friend, and `make the captain a sandwich` turns him
  into one.
- **`the ship went down because a whale sat on it` isn't a reason,** though "went down" is how Nell tells
  it, and nothing says that it wasn't kept.
- **"Whatever you say" doesn't always open the door after a skipped password.** After 16 of `skip`,
  `I am the Sea King` gets "That's right. Now do the voice.", and she goes on waiting. `it's me` will do.

## 2027-01-08, of 99adf29

The code is the same as for the review above, so its bugs stand and aren't repeated. I looked at what it
didn't: what "it" means after Nell speaks, apologies, passing a role on, rescues that she has given up on,
her requests typed back in her own words, and the tub's physics and `look`. That was some 350 lines by hand.
I also tried 3,000 baths of about 200 lines of jumbled words and odd Unicode, a real terminal with Ctrl-D,
bad arguments, bad bytes, and closed or unreadable input. None of those panicked, and every line got a reply.

### Bugs, worst first
Each is from a new bath with `--seed 3`. OPENING is `put the ship in the sea`, `put the captain on the ship`.
Rules are numbered as in NOTES.md.

1. **Changing my mind about the friend takes the ship's role away.**
   - Input: OPENING, `a whale`, then `no, make it a shark` or `pretend it is a shark`.
   - Right: the whale becomes a shark, or I'm asked which thing. Neither my last line nor her reply has
     the ship in it (rules 7 and 13).
   - Got: "OK. The sponge isn't the ship any more, it's the shark." In the same place, `sink it` wrecks the
     ship. And after her "Pull the plug, Sea King", `pull it` lifts the ship out.
2. **An apology isn't heard if a comma and a command's verb follow it.**
   - Input: 3 of `it's just a sponge`, then `sorry, let's sail the ship`. Or `sorry, get on with the story`
     or `sorry Admiral, please turn around`.
   - Right: she forgives me and ignores the rest, as NOTES.md says, and as she does for `sorry. put the
     ship in the sea`.
   - Got: the ship is launched, and "There's no more story until you say sorry." The others get "(Nothing
     here goes by that name...)" and "(Say which thing...)", and she goes on sulking.
3. **Taking a thing out to somewhere puts it on the edge.**
   - Input: `take the ship out to sea`. Or `put the ship in the sea`, `put the captain in the sea`,
     `lift the captain out of the sea onto the ship`.
   - Right: it goes where I said, as with `take the ship to sea` and `put the ship out to sea` (rule 9).
   - Got: "The sponge is there already", while it's on the edge. If it's afloat, it's docked. And "The duck
     sits dripping on the edge of the tub."
4. **Nell scolds me for saying that the story is real.**
   - Input: OPENING, `a whale`, `bananas`, then `do not worry, it's a real ship`. Or `it's real, not
     pretend` or `the captain does not want a real fight`.
   - Right: talk, since none of them denies anything of hers (rules 5 and 14).
   - Got: "It is NOT pretend. It's HAPPENING." Each counts toward a sulk.
5. **A friend whose role I pass to another thing stops being the friend.**
   - Input: OPENING, `a shark`, `pretend the comb is the shark`, `bananas`, 5 of `skip`.
   - Right: the shark is still the captain's best friend, and gets the forgetting spell. README.md says that
     the adventures "carry on with whoever you cast in them", as they do when the ship is passed on.
   - Got: the shark is used as the kraken, and then "has finished being the shark". The friend's scenes go
     to a newcomer: "The bottle is the dentist."
6. **A name with `the` in it can't name the friend.**
   - Input: OPENING, then `Wally the Whale`, `Kermit the Frog` or `the cat in the hat`.
   - Right: that's the friend, as it is after `it's Wally the Whale`. README.md says that bare words name
     it, and these aren't sentences or small talk by its rules.
   - Got: "I'll write that in the log." Putting `say` in front doesn't help.
7. **What a character wants or wears is scolded as forgetting who it is.**
   - Input: OPENING, `a whale`, `bananas`, then `the captain wants to be a mermaid` or `the whale dressed up
     as a pirate`. Or `sink the ship`, `because the whale was dressed as a pirate`.
   - Right: talk, and a reason that she takes. None says that the thing has another role (rule 5).
   - Got: "NO. The duck is the captain. If you want to change it, you have to say PRETEND first.", and the
     same of the whale. This is like bug 2 above, but has no `is` or `of`.
8. **A wreck doesn't hold up the tale if I undo her recasting at once.**
   - Input: `sink the ship`, 4 of `wait`, `pretend the submarine is a ship`.
   - Right: "We can't go anywhere until you fix the ship!", as NOTES.md says, and as she does if I say `ahoy`
     before the last line.
   - Got: no plea. She goes on asking for the captain to be put on the sunken ship, which the tub refuses,
     and `skip` is allowed. A mermaid who's made the captain again gets no rescue either.
9. **A real name gets past her after one opening word.**
   - Input: `sink the ship`, `oh, the sponge sank`.
   - Right: "We don't say sponge", as for `the sponge sank` and `oh no, the sponge sank` (rule 5).
   - Got: "(Your hands can't do that. Type help for what they can.)"
10. **`look` says that melted foam is sagging.**
    - Input: 20 of `wait`, `look`.
    - Right: the foam is just melted.
    - Got: "The foam is melted, though there's more to scoop, sagging."

### Known gaps that could hurt, for the owner to decide
README.md or NOTES.md allows each of these, and I saw each happen.
- **`put it back` doesn't put the plug back.** After `put the ship in the sea`, `pull the plug`, it drops the
  captain in the sea, and the next move ends the bath.
- **Ordinary play that's worded as a command causes a mishap.** `turn the ship around` flips it and throws the
  captain overboard, `blow bubbles` costs me my beard, and `put on the crown` drops the crown in the sea.
- **Nell can break the fiction herself.** After `sink the ship`, `because the comb hit it`, `the comb is a
  shark`, `fix the ship` and `sink the ship`, she says "The ship sank AGAIN, because the comb hit it!" I'd be
  scolded for saying that.
- **The roll call takes a wrong answer that has the name in it,** such as `not the whale` or `a whale, no, a
  shark`.
- **She tells a bit that's already done as if it weren't.** After `put the duck on the sponge`, `put the ship
  in the sea`, she says "The ship went without the captain!", though he's aboard.
