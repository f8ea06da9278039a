// How far the story has got, and what Nell wants next.
import random
import ./answers { Awaited }
import ./company { Company }
import ./objections { Objection }
import ./reports { Act }
import ./speech { Form, Speech }
import ./stage { Stage }
import ./tales { Character, Scene }
import ./things { Thing }
import ./tub { Tub }
import ./wording
import ./words

pub type Plot {
  tales_left: List<List<Scene>>,
  scene_index: Int = 0,
  has_asked: Bool = false,               // Whether Nell has set up the current scene.
  pub readonly is_paused: Bool = false,  // The next scene waits for the player to do something.
  company: Company = Company(),
  password: Text = "",  // Empty until the player has made one up.
  pub readonly memories: Set<Text> = Set(),
}

pub fn Plot.new(seed: Int?) -> Plot {
  var adventures = copy tales.adventures
  if seed is some(number) {
    var luck = random.new(number)
    luck.shuffle(edit adventures)
  }

  Plot { tales_left: [tales.opening] + adventures + [tales.homecoming] }
}

fn Plot.scene(self) -> Scene? {
  scene = (try @tales_left.first())[@scene_index]

  // If the player skipped making up the password, there's none to give, so any will do.
  if scene.goal is :give_password and @password.is_empty() {
    return Scene { ..scene, goal: :coin_password }
  }

  scene
}

fn Plot.open_scene(self) -> Scene? {
  if @has_asked { @scene() } else { none }
}

// Sets up scenes until one needs the player. Returns whether Nell asked for something new.
pub fn Plot.carry_on(edit self, edit stage: Stage, bath: Tub) -> Bool {
  claim stage.only_talked_since(old stage)

  while @scene() is some(scene) {
    is_new = not replace(edit @has_asked, true)
    if is_new { stage.add(:breath) }
    @keep_scene_cast(edit stage)
    if is_new { stage.add(:nell(@words(scene.setup, scene, stage, bath))) }

    if @cannot_be_done(scene, stage) {
      stage.add(
        :nell(
          @words(
            "$lead won't fit on $other, so they're tied together with invisible rope.",
            scene,
            stage,
            bath,
          )
        )
      )
    } else if not @is_already_so(scene, stage, bath) {
      if is_new { @remind(edit stage, bath) }
      return is_new
    }

    @finish(edit stage, scene, bath)
  }

  false
}

// Rehearses `carry_on`. If that would take a role away, none of it happens yet.
pub fn Plot.carry_on_or_pause(edit self, edit stage: Stage, bath: Tub) -> Bool {
  claim stage.only_talked_since(old stage)
  claim stage.keeps_the_roles_of(old stage)

  // There's usually nothing to rehearse, and a long bath is costly to copy.
  scene = @scene() else return false
  if @has_asked and not @cannot_be_done(scene, stage) and not @is_already_so(scene, stage, bath) {
    return false
  }

  var rehearsal = copy self, later = copy stage
  is_new = rehearsal.carry_on(edit later, bath)
  if stage.roles.any((thing, role) => later.roles.get(thing) != role) {
    @is_paused = true
    return false
  }

  self = rehearsal
  stage = later
  is_new
}

// Call this after the player has recast something, which may have left a character uncast.
pub fn Plot.keep_scene_cast(edit self, edit stage: Stage) {
  claim stage.only_talked_since(old stage)

  @company.follow_roles(stage)
  scene = @open_scene() else return
  @company.fill(edit stage, scene.other, @tales_left[0])
  if scene.goal is not :invent or @has_friend(stage) {
    @company.fill(edit stage, scene.lead, @tales_left[0])
  }
}

fn Plot.has_friend(self, stage: Stage) -> Bool {
  @company.actor(:friend) is not none
    or @company.already_suits(stage, @actor(:friend, stage), :friend)
}

// Until the player has invented the friend, its actor is the thing that Nell is holding up.
fn Plot.actor(self, character: Character, stage: Stage) -> Thing {
  @company.actor(character) else @company.audition(stage, character, @tales_left[0])
}

// What "it" means once Nell has made her request, which follows the setup if the scene is new.
pub fn Plot.topic(self, stage: Stage, is_new: Bool, earlier: Thing?) -> Thing? {
  scene = @open_scene() else return earlier
  if scene.goal is :whirlpool { return none }  // "It" is the plug, which is no Thing.
  said: Text = if is_new { scene.setup + scene.request } else { scene.request }
  if said.contains("$lead") or said.contains("$thing") {
    @actor(scene.lead, stage)
  } else {
    earlier
  }
}

fn Plot.cannot_be_done(self, scene: Scene, stage: Stage) -> Bool {
  scene.goal is :board and not @actor(scene.other, stage).can_carry(@actor(scene.lead, stage))
}

fn Plot.is_already_so(self, scene: Scene, stage: Stage, bath: Tub) -> Bool {
  place = bath.place(@actor(scene.lead, stage))
  match scene.goal {
    :launch => place.is_in_water()
    :board => place == :aboard(@actor(scene.other, stage))
    :dock => place is :edge
    :whirlpool => bath.is_unplugged()
    :invent => @has_friend(stage)
    :handle(_) | :storm | :roll_call | :coin_password | :give_password => false
  }
}

pub fn Plot.remind(self, edit stage: Stage, bath: Tub) {
  scene = @open_scene() else return
  stage.add(:nell(@words(scene.request, scene, stage, bath)))
}

// Finishes the scene if the act is what it called for.
pub fn Plot.see(edit self, edit stage: Stage, bath: Tub, act: Act) {
  claim stage.only_talked_since(old stage)

  @is_paused = false
  scene = @open_scene() else return
  is_done = match scene.goal {
    :handle(handling) => act == :handle(@actor(scene.lead, stage), handling)
    :storm => act is :splash
    else => @is_already_so(scene, stage, bath)
  }

  if is_done { @finish(edit stage, scene, bath) }
}

// When Nell has asked what a thing is, a mere remark may cast it.
pub fn Plot.implied_casting(self, stage: Stage, said: Speech) -> Form? {
  scene = try @open_scene()
  if scene.goal is not :invent or said.form is not :remark(_) { return none }
  :statement(@actor(scene.lead, stage), try answers.friend_in(stage, said, scene.lead.role))
}

// What some words amount to, given the question that Nell has asked.
pub type Answer = right | wrong(Objection) | unrelated

pub fn Plot.awaited(self, stage: Stage) -> Awaited {
  scene = @open_scene() else return :nothing
  match scene.goal {
    :invent | :coin_password => :idea
    :give_password => :very_words(@password)
    :roll_call if stage.roles.get(@actor(scene.lead, stage)) is some(role) => :very_words(role.name)
    else => :nothing
  }
}

// `objection` is what she'd have against the words if she hadn't asked.
pub fn Plot.judge(self, stage: Stage, said: Speech, objection: Objection?) -> Answer {
  if @awaited(stage).is_exactly(said) { return :right }
  otherwise: Answer = if objection is some(found) { :wrong(found) } else { :unrelated }
  scene = @open_scene() else return otherwise
  lead = @actor(scene.lead, stage)
  is_remark = objection is none and said.form is :remark(_) and not said.words.is_empty()
  match scene.goal {
    :coin_password if is_remark => :right
    :give_password if objection is none and words.has_phrase(said.words, @password) => :right
    :give_password if is_remark => :wrong(:wrong_password(@password))
    :roll_call if stage.roles.get(lead) is some(role) => {
      names_it = answers.gives_the_name(said.words, role)
        and said.form is :remark(_) | :statement(_, _) | :identity(_, _, true)

      // The player may be telling the thing itself: "You are the captain!"
      is_addressed = said.form is :identity(:nell, _, true)
      if names_it and (objection is none or is_addressed) { return :right }
      if is_remark { :wrong(:forgotten(lead, role)) } else { otherwise }
    }
    else => otherwise
  }
}

pub fn Plot.is_asking_about_a_thing(self) -> Bool {
  @open_scene()?.goal is some(:invent | :roll_call)
}

pub fn Plot.wants_the_password(self) -> Bool { @open_scene()?.goal == :give_password }

// Finishes the scene, given an answer that was judged right.
pub fn Plot.accept(edit self, edit stage: Stage, bath: Tub, said: Speech) {
  scene = @open_scene() else panic("only an open scene has a right answer")
  if scene.goal is :coin_password { @password = answers.password_in(said.words) }
  @finish(edit stage, scene, bath)
}

fn Plot.finish(edit self, edit stage: Stage, scene: Scene, bath: Tub) {
  stage.add(:nell(@words(scene.payoff, scene, stage, bath)))
  if scene.memory is some(memory) { _ = @memories.add(@words(memory, scene, stage, bath)) }
  @leave_scene()
}

// Drops the scene with no payoff and no memory. Returns false if there's no request to drop, or if
// it's the one that ends the bath.
pub fn Plot.skip(edit self) -> Bool {
  // Just the one scene goes. It leaves nothing to retell, and no password is picked for the player.
  claim if result { @scenes_left() == (old self).scenes_left()[1..] }
  claim @memories == old @memories and @password == old @password
  claim result or identical(self, old self)

  scene = @open_scene() else return false
  if @is_paused or scene.goal is :whirlpool { return false }
  @leave_scene()
  true
}

spec fn Plot.scenes_left(self) -> [Scene] { @tales_left.flat_map(tale => tale)[@scene_index..] }

fn Plot.leave_scene(edit self) {
  @has_asked = false
  @scene_index += 1
  if @scene_index == @tales_left[0].size {
    _ = @tales_left.remove(0)
    @scene_index = 0
  }
}

fn Plot.words(self, template: Str, scene: Scene, stage: Stage, bath: Tub) -> Text {
  lead = @actor(scene.lead, stage)
  wording.fill(template, [
    ("$lead", stage.title(lead)),
    ("$other", stage.title(@actor(scene.other, stage))),
    ("$thing", lead.name),
    ("$you", if bath.has_beard() { "Sea King" } else { "Shrimp" }),
    ("$password", @password.upper_ascii()),
  ])
}

pub fn Plot.remember(edit self, memories: [Text]) { @memories.extend(memories) }

// A line that the player could type to move the story on.
pub fn Plot.hint(self, stage: Stage, bath: Tub) -> Text {
  if @is_paused { return "wait" }
  scene = @open_scene() else return if bath.is_unplugged() { "wait" } else { "pull the plug" }
  lead = @actor(scene.lead, stage)
  other = @actor(scene.other, stage)
  match scene.goal {
    :launch => "put the {lead} in the water"
    :board if bath.place(other).is_steady() => "put the {lead} on the {other}"
    :board => "put the {other} in the water"
    :dock => "put the {lead} on the edge"
    :handle(:shower) => "pour water on the {lead}"
    :handle(handling) => "{handling} the {lead}"
    :storm => "splash"
    :whirlpool => "pull the plug"
    :invent => "the {lead} is {stage.unused_role("penguin").title}"
    :roll_call => "say {stage.title(lead).trim_prefix("the ")}"
    :coin_password => "say king shrimp"  // No casting can make Nell object to these words.
    :give_password => "say {@password}"
  }
}
