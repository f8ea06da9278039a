// One bath: the real tub and the pretend world, and how a move passes from one to the other.
import ./beats { Beat }
import ./conversation { Temper }
import ./counterparts
import ./imagination
import ./moves { Move }
import ./names { Muddle }
import ./narrator
import ./objections { objection_to }
import ./reports { Act }
import ./roles { Role }
import ./speech { Speech }
import ./stage { Stage }
import ./things { Thing }
import ./tub { Tub }

pub type Game {
  pub readonly bath: Tub,
  pub readonly stage: Stage = Stage(),
  temper: Temper = Temper(),
  last_named: Thing? = none,  // What "it" means.
  pub readonly is_over: Bool = false,
}

pub fn Game.new(seed: Int?) -> Game { Game { bath: Tub(seed) } }

pub fn Game.begin(edit self) -> List<Beat> {
  @stage.add(:narration(narrator.opening))
  @stage.cast(:foam, roles.beard, :nells_idea)
  @stage.add(:nell("So you're the Sea King. I'm the Admiral, which is higher."))
  @stage.cast(:sponge, Role("ship"), :nells_idea)
  @stage.add(:aside("(Type help for what you can do.)"))
  @stage.take_beats()
}

pub fn Game.understand(self, line: Str) -> Move { moves.read(@stage, @last_named, line) }

pub fn Game.play(edit self, move: Move) -> List<Beat> {
  match move {
    :act(act) => return @act(act)
    :speak(said, is_marked) => @hear(said, is_marked)
    :muddled(muddle) => @query(muddle)
    :look => for line in narrator.survey(@bath) { @stage.add(:aside(line)) }
    :story => @show_story()
    :help => for line in moves.help { @stage.add(:aside(line)) }
    :quit => @is_over = true
  }

  @stage.take_beats()
}

fn Game.act(edit self, act: Act) -> List<Beat> {
  if act is :put(thing, _) | :handle(thing, _) { @last_named = thing }
  outcome = @bath.after(act)
  @bath = outcome.tub
  imagination.witness(edit @stage, @bath, outcome.reports)
  @is_over = @bath.is_empty()
  @stage.take_beats()
}

fn Game.hear(edit self, said: Speech, is_marked: Bool) {
  if @temper.accept_apology(edit @stage, said) { return }
  if objection_to(said, @stage, @bath.has_beard()) is some(objection) {
    return @temper.object(edit @stage, objection)
  }

  if said.form is :statement(thing, _) | :proposal(thing, _) { @last_named = thing }
  conversation.reply(edit @stage, said)
  if said.form is :remark(_) and not is_marked {
    @stage.add(:aside("(You said that aloud. For what your hands can do, type help.)"))
  }
}

fn Game.query(edit self, muddle: Muddle) {
  question: Text = match muddle {
    :outdated(thing) =>
      return @temper.object(edit @stage, :outdated(thing, @stage.roles.get(thing)))
    :no_name => "(Say which thing, as in: squeeze the duck.)"
    :unknown_name => "(Nothing here goes by that name. Try look, or story.)"
    :ambiguous(first, second) => "(Do you mean the {first} or the {second}? One at a time.)"
  }

  @stage.add(:aside(question))
}

fn Game.show_story(edit self) {
  player = if @bath.has_beard() { "the Sea King" } else { "a shrimp, until you scoop a beard" }
  @stage.add(:aside("You are {player}. Nell is the Admiral."))
  for line in counterparts.survey(@stage, @bath) { @stage.add(:aside(line)) }
}
