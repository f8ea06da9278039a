// How Nell answers what the player says, and how cross she is.
import ./names { key_words, real_thing }
import ./objections { Objection, is_itself }
import ./roles { Role }
import ./speech { Speech }
import ./stage { Stage }
import ./things { Thing }
import ./words { has_any }

const strikes_to_sulk = 3

pub type Temper { strikes: Int = 0 }

pub fn Temper.new() -> Temper { Temper {} }
pub fn Temper.is_owed_an_apology(self) -> Bool { @strikes > 0 }
pub fn Temper.is_sulking(self) -> Bool { @strikes >= strikes_to_sulk }

pub fn Temper.object(edit self, edit stage: Stage, objection: Objection) {
  @strikes += 1
  if @strikes == strikes_to_sulk - 1 { stage.add(:narration("Nell folds her arms.")) }
  if @strikes == strikes_to_sulk { stage.add(:narration("Nell turns around to face the taps.")) }
  stage.add(:objection(objection))
}

pub const sulk = "There's no more story until you say sorry."

const apologies: [Str] = ["sorry", "apologize", "apologise"]

// If the line is an apology, returns it as far as its first "sorry".
pub fn apology_in(line: Str) -> Str? {
  first = try words.spans(line).first_where(span => apologies.has(span.word))
  if words.pieces(line).any(piece => refuses_to_apologize(piece.words)) { return none }
  line[..first.end]
}

// Returns true if the words were an apology that she was owed.
pub fn Temper.accept_apology(edit self, edit stage: Stage, said: Speech) -> Bool {
  if not @is_owed_an_apology() or apology_in(said.line) is none { return false }
  @strikes = 0
  stage.add(:nell("That's all right. You're only learning. / I forgive you. But CONCENTRATE."))
  true
}

fn refuses_to_apologize(phrase: [Text]) -> Bool {
  at = phrase.find_last_where(word => apologies.has(word)) else return false
  has_any(phrase[..at], ["not", "never", "won't", "wont"])
}

// What's left of "sorry I said sponge, but it is one", once the apology has been cut out.
pub fn without_apologies(line: Str) -> Text {
  var rest = "", start = 0
  for piece in words.pieces(line) {
    if not has_any(piece.words, apologies) { continue }
    rest += line[start..piece.start]
    start = piece.end
  }

  rest += line[start..]
  left = words.pieces(rest)
  if left.is_empty() { "" } else { words.text_of(left, rest) }
}

// Beside an apology, only a statement can be a slip. "I said it's a sponge" is just owning up.
pub fn is_asserted(stage: Stage, said: Speech) -> Bool {
  said.form.says_who_is_who()
    or (objections.first_disbelief(stage, said) is some(part)
      and part.words[0].starts_with("there"))
    or (said.words is ["it" | "this" | "that", "is", ..] and not said.words.has("not"))
}

pub table rebuke(objection: Objection) -> Text {
  :real_name(thing, role)      => "NO. We don't say {thing}. That's {role.title}. / There isn't any {thing}. There's only {role.title}!"
  :denied(_, role)             => "It IS. It's {role.title}, and it can HEAR you."
  :only_pretend                => "It is NOT pretend. It's HAPPENING. / Don't SAY that. You'll spoil it."
  :grown_up_talk               => "NO. We don't have that here. This is the SEA. / That's LAND talk. Stop it."
  :wrong_role(thing, role)     => "NO. The {thing} is {role.title}. If you want to change it, you have to say PRETEND first."
  :taken(thing, role)          => "NO. The {thing.name.upper_ascii()} is {role.title}. You KNOW that."
  :outdated(thing, some(role)) => "That was BEFORE. The {thing} is {role.title} now. Keep UP."
  :outdated(thing, none)       => "That was BEFORE. The {thing} is having a rest. Keep UP."
  :forgotten(thing, role)      => "You FORGOT? The {thing} is {role.title}!"
  :wrong_player(true)          => "NO. You're the SEA KING. Feel your chin."
  :wrong_player(false)         => "NO. You're a SHRIMP. Kings have beards."
  :wrong_password(password)    => "NO. It's {password.upper_ascii()}. Are you a SPY?"
  :wrong_nell                  => "NO. I am the ADMIRAL. / That's ADMIRAL to you."
}

// Answers words that she doesn't object to.
pub fn reply(edit stage: Stage, said: Speech) {
  claim stage.only_talked_since(old stage)

  // No words cost a thing its role but a request, or a slip that she'd have objected to instead.
  claim said.form is :proposal(_, _)
    or (said.form is :statement(named, stated)
      and any holder, role in old stage.roles { holder != named and role.name == stated.name })
    or every thing, role in old stage.roles { stage.roles.get(thing) == role }

  match said.form {
    :statement(thing, _) if stage.roles.get(thing) is some(role) => agree(edit stage, role)
    :proposal(thing, role) if stage.player_of(role.name) == thing => agree(edit stage, role)
    :statement(thing, role) | :proposal(thing, role) => {
      if demur(thing, role) is some(reason) {
        stage.add(:nell(reason))
      } else {
        stage.cast(thing, role, :players_idea)
      }
    }
    :denial(_, _) => stage.add(:nell("Of course it isn't. That would be silly."))
    :identity(:player, _, _) =>
      stage.add(:nell("That's right. Now do the voice. / I know. I'm the one who made you it."))
    :identity(:nell, _, _) => stage.add(:nell("Correct. You may salute."))
    :decree(some(thing)) if copy stage.roles.get(thing) is some(role) => {
      stage.add(:narration("The {thing} does nothing at all."))
      stage.add(
        :nell(
          "{role.title} has got water in its ears, Your Majesty. Use your hands. / {role.title} says it will, in a minute."
        )
      )
    }
    :decree(_) => stage.add(:nell("Everybody heard, Your Majesty. They're thinking about it."))
    :supposition => stage.add(
      :nell("All right. But only when nobody's looking. / Yes, but that happens tomorrow.")
    )
    :remark(some(thing)) if stage.roles.get(thing) is some(role) => stage.add(
      :nell(
        "{role.title} says {catchphrase(role)} / Shh, {role.title} is whispering. It says you smell of fish. / {role.title} thinks so too."
      )
    )
    :question(thing) | :remark(some(thing)) => stage.add(:nell(not_cast_yet(thing)))
    :remark(none) => stage.add(:nell(small_talk(said.words.first() else "")))
  }
}

// Whether `reply` would give or change a role.
pub fn would_cast(stage: Stage, said: Speech) -> Bool {
  match said.form {
    :statement(thing, role) => not stage.roles.has(thing) and demur(thing, role) is none
    :proposal(thing, role) => stage.player_of(role.name) != thing and demur(thing, role) is none
    else => false
  }
}

table small_talk(first_word: Str) -> Str {
  "hello" or "hi"                  => "You have to say AHOY."
  "ahoy" or "arr"                  => "Ahoy yourself!"
  "yes" or "ok" or "okay" or "aye" => "Good. Carry on. / Go on, then."
  "no" or "never"                  => "That's MUTINY. / I'm going to count to eleven."
  "why" or "how"                   => "Because of the sea. / It's an Admiral secret."
  else                             => "I'll write that in the log. / Hmm. That's what a crab would say. / I'll ask the fish. / Admirals are too busy for that."
}

fn agree(edit stage: Stage, role: Role) {
  stage.add(
    :nell(
      "Yes, {role.title}. Good remembering. / That's right, {role.title}. You can have a sticker."
    )
  )
}

fn not_cast_yet(thing: Thing) -> Text { "The {thing} isn't anybody yet. You can say what it is." }

pub const too_muddling = "We've already got one of those. It would be too muddling."

// Why she turns down a role, though she doesn't hold the idea against the player.
fn demur(thing: Thing, role: Role) -> Text? {
  if thing is :foam or role.noun() == "beard" {
    return "The foam is the royal beard, and nothing else is. That's the law."
  }

  if role.name is "sea king" | "shrimp" | "admiral" {
    return "That one's for a PERSON. Think of another."
  }

  if is_itself(thing, role) { return not_cast_yet(thing) }
  if key_words(role.name).all(word => real_thing(word) is not none) { return too_muddling }

  none
}

fn catchphrase(role: Role) -> Str {
  match role.kind {
    :vessel => "toot."
    :submarine => "ping."
    :person => "how do you do."
    :swimmer => "blub blub."
    :monster => "RAAAR. That means yes."
    :flier => "it can see our house from up there."
    :treasure | :land | :beard => "nothing. It's shy."
    :mystery => "boing."
  }
}
