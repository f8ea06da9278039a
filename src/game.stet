// One bath: the real tub and the pretend world, and how a move passes from one to the other.
import ./audience { announced, names_roles_rightly, narrated, uninterpreted }
import ./beats { Beat, is_interpreted }
import ./context { Context }
import ./conversation { Temper }
import ./counterparts
import ./explaining { Offer }
import ./hearing { Hearing }
import ./imagination
import ./moves { Reading }
import ./names { Muddle }
import ./narrator
import ./objections { Objection, objection_to }
import ./plot { Answer, Plot }
import ./reports { Act }
import ./roles
import ./speech { Speech }
import ./stage { Stage }
import ./things { Thing }
import ./troubles { Troubles }
import ./tub { Outcome, Tub, reports_every_change }
import ./verdicts
import ./reasons { Explanation }

const moves_between_reminders = 3

pub type Game {
  pub readonly bath: Tub,
  pub readonly stage: Stage = Stage(),
  plot: Plot,
  troubles: Troubles = Troubles(),
  temper: Temper = Temper(),
  last_named: Thing? = none,  // What "it" means.
  knows_about_speech: Bool = false,
  knows_about_reasons: Bool = false,
  moves_since_asking: Int = 0,
  pub readonly is_over: Bool = false,
}
  // Everything that has happened to a cast thing has had its own event or recasting.
  claim uninterpreted(@stage.history).is_empty()

pub fn Game.new(seed: Int?) -> Game { Game { bath: Tub(seed), plot: Plot(seed) } }

pub fn Game.begin(edit self) -> List<Beat> {
  claim tells_all(old @stage, @stage, result)

  @stage.add(:narration(narrator.opening))
  @stage.cast(:foam, roles.beard, :nells_idea)
  @stage.add(:nell("So you're the Sea King. I'm the Admiral, which is higher."))
  @carry_on()
  @stage.add(:aside("(Type what you do or say. There's help, and there's always a hint.)"))
  @stage.take_beats()
}

fn Game.context(self) -> Context {
  Context { stage: @stage, last_named: @last_named, has_beard: @bath.has_beard() }
}

pub fn Game.understand(self, line: Str) -> Reading {
  moves.read(@context(), @plot.awaited(@stage), @temper.is_owed_an_apology(), line)
}

pub fn Game.play(edit self, reading: Reading) -> List<Beat> {
  // The tub goes as it would with no story at all, and words move nothing.
  claim @bath == if reading.move is :act(act) { (old @bath).after(act).tub } else { old @bath }

  // The player is told all that the tub reports, and nothing else is passed off as real.
  claim narrated(@stage.history)
    == narrated(old @stage.history)
      + if reading.move is :act(act) { (old @bath).after(act).reports } else { [] }

  // No change to a cast thing goes uninterpreted.
  claim interprets_every_change(old self, @bath, result)

  claim tells_all(old @stage, @stage, result)

  // A reason takes no role away, and nor does any scene that it lets begin.
  claim if reading.move is :explain(_) { @stage.keeps_the_roles_of(old @stage) }

  var deeds = List<Beat>()
  match reading.move {
    :act(act) => deeds = @act(act)
    :speak(said, is_marked) => {
      @hear(said, is_marked)
      @carry_on()
    }
    :explain(offer) => {
      @hear_reason(offer)
      @carry_on(after: :reason)
    }
    :muddled(muddle) => @query(muddle)
    :look => @show(narrator.survey(@bath))
    :story => @show_story()
    :hint => @stage.add(:aside("(Try: {@hint()})"))
    :skip => @skip()
    :help => @show(moves.help)
    :quit => @end()
  }

  @invite_a_reason()
  if reading.has_more_commands { @stage.add(:aside("(One thing at a time.)")) }
  deeds + @stage.take_beats()
}

// The reply is just the beats that hadn't been told, so the player knows who is who.
spec fn tells_all(earlier: Stage, later: Stage, reply: [Beat]) -> Bool {
  heard = earlier.taken + reply
  later.taken == heard
    and later.history == heard
    and names_roles_rightly(heard)
    and every thing: Thing { later.roles.get(thing) == announced(heard, thing) }
}

spec fn interprets_every_change(earlier: Game, later: Tub, told: [Beat]) -> Bool {
  every thing: Thing {
    if earlier.stage.roles.has(thing) and earlier.bath.state(thing) != later.state(thing) {
      is_interpreted(told, thing, later.state(thing))
    }
  }
}

// The scene pays off before any accident, so that it interrupts the story and not a sentence.
fn Game.act(edit self, act: Act) -> List<Beat> {
  claim @bath == (old @bath).after(act).tub
  claim narrated(@stage.history) == narrated(old @stage.history) + (old @bath).after(act).reports
  claim interprets_every_change(old self, @bath, result)
  claim @stage.taken == old @stage.taken + result

  if act is :put(thing, _) | :handle(thing, _) { @last_named = thing }
  deeds = @undergo(@bath.after_act(act))
  if not @temper.is_sulking() { @plot.see(edit @stage, @bath, act) }
  @troubles.see(act)
  aftermath = @undergo(@bath.after_chance_and_time())
  if @bath.is_empty() { @end() } else { @carry_on(after: :deed) }
  deeds + aftermath + @stage.take_beats()
}

fn Game.undergo(edit self, outcome: Outcome) -> List<Beat> {
  proved require reports_every_change(@bath, outcome)
  claim @bath == outcome.tub and interprets_every_change(old self, @bath, result)
  claim every thing: Thing { @stage.roles.has(thing) == (old @stage.roles).has(thing) }
  claim narrated(@stage.history) == narrated(old @stage.history) + outcome.reports
  claim @stage.taken == old @stage.taken + result

  @bath = outcome.tub
  imagination.witness(edit @stage, @bath, outcome.reports)
  @stage.take_beats()
}

// What the player has just done. It decides which roles Nell may take away.
type Cue = deed | talk | reason

fn Game.carry_on(edit self, after: Cue = :talk) {
  claim @stage.only_talked_since(old @stage)
  claim if after is :reason { @stage.keeps_the_roles_of(old @stage) }

  if @temper.is_sulking() { return @stage.add(:nell(conversation.sulk)) }
  @plot.remember(@troubles.review(edit @stage, @bath))

  // Giving up on a rescue takes a role away, which talk must never do.
  @last_named = @troubles.press(edit @stage, may_give_up: after is :deed) else @last_named
  if @troubles.hold_up_the_tale() or @plot.is_paused {
    // The player will need reminding as soon as the trouble is over.
    @moves_since_asking = moves_between_reminders
    return
  }

  @moves_since_asking += 1
  is_new = if after is :reason {
    @plot.carry_on_or_pause(edit @stage, @bath)
  } else {
    @plot.carry_on(edit @stage, @bath)
  }

  if not is_new {
    if @plot.is_paused or @moves_since_asking < moves_between_reminders { return }
    @plot.remind(edit @stage, @bath)
  }

  @moves_since_asking = 0
  @last_named = @plot.topic(@stage, is_new, earlier: @last_named)
}

fn Game.hear(edit self, said: Speech, is_marked: Bool) {
  claim @stage.only_talked_since(old @stage)

  if @temper.accept_apology(edit @stage, said) {
    if @slip_beside_an_apology(said.line) is some(objection) { @object(objection) }
    return
  }

  heard: Hearing = if @plot.awaited(@stage).is_exactly(said) {
    :whole(said)
  } else {
    hearing.hear(@context(), said, (part, slip) => @holds_against(part, slip))
  }

  match take heard {
    :slip(objection) => @object(objection)
    :whole(only) => @answer_whole(only, is_marked)
    :in_parts(all) => @answer_parts(all)
  }
}

// What would be a slip at another time may be the right answer to a question of hers.
fn Game.holds_against(self, said: Speech, slip: Objection) -> Bool {
  @plot.judge(@stage, said, slip) is :wrong(_)
}

// She has forgiven the old slips, but not a new one. "It" may be anything that she objected to.
fn Game.slip_beside_an_apology(self, line: Str) -> Objection? {
  context = @context().about(none)
  rest = speech.read(context, conversation.without_apologies(line))
  heard = hearing.hear(
    context,
    rest,
    (part, slip) => conversation.is_asserted(@stage, part) and @holds_against(part, slip),
  )
  if heard is :slip(objection) { objection } else { none }
}

// The words have no slip in them, but may yet be a wrong answer to her question.
fn Game.answer_whole(edit self, take said: Speech, is_marked: Bool) {
  claim @stage.only_talked_since(old @stage)

  if @plot.implied_casting(@stage, said) is some(form) { said.form = form }
  match @judge(said) {
    :wrong(objection) => @object(objection)
    _ if @temper.is_sulking() => {}
    :right => @plot.accept(edit @stage, @bath, said)
    :unrelated => {
      @reply(said)
      if said.form is :remark(_) and not is_marked and not replace(edit @knows_about_speech, true) {
        @stage.add(:aside("(Whatever isn't a command, you say aloud. Type help for the commands.)"))
      }
    }
  }
}

// She answers each statement and lets the rest pass, even if it would be a wrong answer by itself.
fn Game.answer_parts(edit self, heard: [Speech]) {
  claim @stage.only_talked_since(old @stage)

  if @temper.is_sulking() { return }
  for part in heard {
    said = hearing.read_again(@context(), part)
    is_statement = part.form.says_who_is_who() and said.form.says_who_is_who()
    may_answer =
      is_statement or @plot.awaited(@stage).is_exactly(said) or @plot.wants_the_password()
    match @judge(said) {
      :right => if may_answer { @plot.accept(edit @stage, @bath, said) }
      :unrelated => if is_statement { @reply(said) }
      // It clashes with a role that an earlier part has just given.
      :wrong(_) => if is_statement { @stage.add(:nell(conversation.too_muddling)) }
    }
  }
}

fn Game.invite_a_reason(edit self) {
  if @knows_about_reasons or @is_over or @stage.reasons.mishaps.is_empty() { return }
  @knows_about_reasons = true
  @stage.add(:aside("(You can tell Nell why. Begin with: because)"))
}

fn Game.hear_reason(edit self, offer: Offer) {
  claim @stage.only_talked_since(old @stage)

  // No reason changes a role, whatever it says.
  claim @stage.roles == old @stage.roles

  match verdicts.judge(@context(), offer) {
    :wrong(objection) => @object(objection)
    _ if @temper.is_sulking() => {}
    :never_happened => @stage.add(:nell("But that hasn't HAPPENED."))
    :improper => @stage.add(:nell("That's not a proper reason."))
    :taken(explanation) => @adopt(explanation)
  }
}

fn Game.adopt(edit self, explanation: Explanation) {
  proved require @stage.reasons.mishaps.has(explanation.mishap)

  @stage.add(:adopted(explanation))
  @plot.remember([explanation.memory()])
  @troubles.blame(@stage, explanation)
}

fn Game.object(edit self, objection: Objection) {
  claim @stage.only_talked_since(old @stage)

  // An objection costs nobody a role.
  claim @stage.roles == old @stage.roles

  if not @plot.is_asking_about_a_thing() { @last_named = objection.topic() else @last_named }
  @temper.object(edit @stage, objection)
}

fn Game.judge(self, said: Speech) -> Answer {
  @plot.judge(@stage, said, objection_to(@context(), said))
}

fn Game.reply(edit self, said: Speech) {
  if said.form is :statement(thing, _) | :proposal(thing, _) { @last_named = thing }
  conversation.reply(edit @stage, said)
  @plot.keep_scene_cast(edit @stage)
}

fn Game.hint(self) -> Text {
  if @temper.is_sulking() { return "say sorry" }
  @troubles.hint(@stage) else @plot.hint(@stage, @bath)
}

// A refusal doesn't carry on, since that would use up Nell's patience or repeat her request.
fn Game.skip(edit self) {
  claim @stage.only_talked_since(old @stage)

  // In a sulk or an emergency, she says one thing, and nothing changes.
  claim if (old @temper).is_sulking() or (old @troubles).hold_up_the_tale() {
    identical(self, Game { ..old self, stage: @stage })
      and @stage.roles == old @stage.roles
      and @stage.pending.size == (old @stage.pending).size + 1
  }

  if @temper.is_sulking() { return @stage.add(:nell(conversation.sulk)) }
  if @troubles.hold_up_the_tale() { return @stage.add(:nell("Not NOW. This is an EMERGENCY.")) }
  if not @plot.skip() { return @stage.add(:nell("We can't skip THAT.")) }
  @stage.add(:nell("All right. That bit was boring anyway."))
  @carry_on()
}

fn Game.end(edit self) {
  claim @stage.only_talked_since(old @stage)

  @is_over = true
  @stage.add(:narration("You lift Nell out and wrap her in a towel. She is still talking."))
  @stage.add(:retelling(@plot.memories.keys()))
  @stage.add(:nell("The end. Tomorrow I'M having the beard."))
}

fn Game.query(edit self, muddle: Muddle) {
  claim @stage.only_talked_since(old @stage)

  question: Text = match muddle {
    :outdated(thing) => {
      @object(:outdated(thing, @stage.roles.get(thing)))
      return @carry_on()
    }
    :no_name => "(Say which thing, as in: squeeze the duck.)"
    :unknown_verb => "(Your hands can't do that. Type help for what they can.)"
    :unknown_place => "(Say where, as in: in the sea, on the edge, or on the sponge.)"
    :unknown_name => "(Nothing here goes by that name. Try look, or story.)"
    :ambiguous(first, second) => "(Do you mean the {first} or the {second}? One at a time.)"
  }

  @stage.add(:aside(question))
}

fn Game.show_story(edit self) {
  player = if @bath.has_beard() { "the Sea King" } else { "a shrimp, until you scoop a beard" }
  @stage.add(:aside("You are {player}. Nell is the Admiral."))
  @show(counterparts.survey(@stage, @bath))
  @show(@stage.reasons.kept.map(each => each.sentence()))
}

fn Game.show(edit self, lines: [Text]) {
  claim @stage.only_talked_since(old @stage)

  for line in lines { @stage.add(:aside(line)) }
}
