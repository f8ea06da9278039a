# Reviews

## 2027-01-08, of 13e98fd

Tried on the built program: some 200 ordinary lines by hand, at Nell's questions and in rescues; a skip at
every request; and 6,000 random baths of moves, castings, reasons, skips and nonsense, each then finished
by the hints. None of those panicked or got stuck, no skip moved anything, and no hint was refused. Lines of
20,000 parts, an 80,000-line bath, CRLF, a last line with no newline, and the program piped into itself
were all fine, and took about a second at most. I found no fault in `skip` itself.

### Bugs, worst first
Each is from a new bath, with `--seed 3` unless it says otherwise. OPENING is `put the ship in the sea`,
`put the captain on the ship`, `a whale`. Rules are numbered as in NOTES.md.

1. **Bailing out the boat pulls the plug.**
   - Input: `sink the ship`, `drain the boat of water`.
   - Right: the ship is bailed out, as by `drain the boat` or `drain the ship of water` (rules 9 and 13).
   - Got: "You pull the plug." Two moves later the bath is over, unless the plug goes back.
2. **Nell scolds talk inside the story that forgets nothing.**
   - Input: OPENING, `bananas`, then `the whale is a friend of the captain`. Or `the captain is the boss of
     the ship`, `the captain is the hero of the ship` or `the whale is the size of a house`.
   - Right: talk, as `the whale is a friend` and `I am the hero of the ship` are (rule 5). She has just said
     herself that the whale and the captain are best friends.
   - Got: "NO. The bottle is the whale. If you want to change it, you have to say PRETEND first." Each
     counts toward a sulk.
3. **A thing that's put in the sea lands on the ship.**
   - Input: `put the ship in the sea`, `put the captain in the sea in front of the ship`. Or OPENING,
     `bananas`, `drop the treasure in the sea away from the ship`, or `far from` or `under` the ship.
   - Right: it goes in the sea, as with `in the sea next to the ship`, or I'm asked where (rule 9).
   - Got: "The duck now sits on the sponge", and "The soap now sits on the sponge".
4. **Nell calls me a spy for giving my own password.**
   - Input: OPENING, `the secret password is bananas`, 12 of `skip` to reach the door, then `bananas`. The
     same goes for making it up with `my password is bananas` or `it's bananas`.
   - Right: I'm let in, as I am after `the password is bananas` (rule 5). "Secret password" is her own phrase.
   - Got: "NO. It's THE SECRET PASSWORD IS BANANAS. Are you a SPY?"
5. **Doing just what Nell says pats the wrong thing.**
   - Input, with `--seed 0`: `put the ship in the sea`, `take the ship`, 10 of `wait`, `scoop a beard`, 11 of
     `wait`. Her whole reply is "The royal beard is trying to escape! Pat it, quick!" Type `pat it`.
   - Right: the beard is patted back into shape (rules 6 and 9).
   - Got: "The duck jiggles under your finger." The beard slides off at the next `wait`.
6. **Asking to look moves the ship.**
   - Input: `put the ship in the sea`, `take a look at the ship`.
   - Right: nothing moves, as with `look at the ship` (rule 9). Rule 9's limit is for talk that's worded as
     a command, and this is a request to look.
   - Got: "The sponge sits dripping on the edge of the tub."
7. **A right statement of who is who is scolded.**
   - Input: `put the ship in the sea`, `the sponge is a ship and the duck is its captain`. Or `the duck is
     their captain` or `the sponge is his ship`.
   - Right: she agrees, as she does to `the duck is our captain` (rule 5).
   - Got: "NO. We don't say duck. That's the captain."

### Known gaps that could hurt, for the owner to decide
README.md or NOTES.md names each of these, and I saw each happen.
- **A near miss for `skip` is taken as an answer, for the rest of the bath.** `skip please` names the friend
  "the skip", and `skip this bit` becomes the password. At the roll call, both get "You FORGOT?"
- **Some warnings pull the plug:** `pull the plug if he shouts`, `oh don't splash, pull the plug` and
  `never, ever, pull the plug`.
- **Talk can give or take a role.** `thanks` names the friend, and `make the captain a sandwich` turns him
  into one.
- **`the ship went down because a whale sat on it` isn't a reason,** though "went down" is how Nell tells
  it, and nothing says that it wasn't kept.
- **"Whatever you say" doesn't always open the door after a skipped password.** After 16 of `skip`,
  `I am the Sea King` gets "That's right. Now do the voice.", and she goes on waiting. `it's me` will do.
