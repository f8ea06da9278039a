// Puts beats into words, and gathers them into paragraphs.
import ./beats { Beat }
import ./conversation
import ./counterparts
import ./narrator
import ./wording { Variety, capitalize_sentences, fill }

pub type Speaker = narrator | nell | aside
pub data Paragraph { speaker: Speaker, text: Text }

pub type Voice { variety: Variety = Variety() }

pub fn Voice.new() -> Voice { Voice {} }

pub fn Voice.tell(edit self, told: [Beat]) -> List<Paragraph> {
  var paragraphs = List<Paragraph>()
  for passage in told.split_where(beat => beat is :breath) {
    paragraphs.append(@tell_passage(passage))
  }

  paragraphs
}

fn Voice.tell_passage(edit self, told: [Beat]) -> List<Paragraph> {
  var paragraphs = List<Paragraph>()
  for run in told.chunks_by(beat => beat is :real(_)) {
    for beat in run {
      if @word(beat) is some(paragraph) { append(edit paragraphs, paragraph) }
    }

    // Nell lets the narrator finish before she remarks on the water.
    for beat in run {
      if beat is :real(report) and counterparts.for_weather(report) is some(template) {
        append(edit paragraphs, @nell(template, []))
      }
    }
  }

  paragraphs
}

// Asides are lists, so each keeps a line of its own.
fn append(edit paragraphs: List<Paragraph>, next: Paragraph) {
  if edit paragraphs.last() is some(last)
      and last.speaker == next.speaker
      and next.speaker is not :aside {
    last.text += " {next.text}"
  } else {
    paragraphs.push(next)
  }
}

fn Voice.word(edit self, beat: Beat) -> Paragraph? {
  match beat {
    :real(report) => Paragraph { speaker: :narrator, text: try narrator.tell(report) }
    :event(event) if event.recalled is some(given) =>
      verbatim("{given.headline()} AGAIN, because {given.reason}!")
    :event(event) => @nell(counterparts.for_event(event), [
      ("$it", event.role.title),
      ("$other", event.other?.title else ""),
    ])
    :casting(casting) => @nell(counterparts.for_casting(casting), [
      ("$thing", casting.thing.name),
      ("$was", casting.was?.title else ""),
      ("$now", casting.now?.title else ""),
    ])
    :excuse(role, obstacle) => @nell(counterparts.for_obstacle(obstacle), [("$it", role.title)])
    :objection(objection) => @nell(conversation.rebuke(objection), [])
    :adopted(explanation) => verbatim("YES. {explanation.sentence()}")
    :crowned => @nell(
      "You're the Sea King again! Everybody bow. / The Sea King is back! There was a shrimp here, you just missed it.",
      [],
    )
    :dethroned => @nell(
      "No beard, no king. You're a shrimp now. / So you're a shrimp again. Do the little legs.",
      [],
    )
    :nell(text) => @nell(text, [])
    :retelling([]) => verbatim("But we hadn't even STARTED.")
    :retelling(memories) => verbatim("First {memories.join(", and then ")}.")
    :breath => none
    :narration(text) => Paragraph { speaker: :narrator, text }
    :aside(text) => Paragraph { speaker: :aside, text }
  }
}

fn Voice.nell(edit self, template: Str, blanks: [(Str, Str)]) -> Paragraph {
  Paragraph { speaker: :nell, text: capitalize_sentences(fill(@variety.pick(template), blanks)) }
}

// The player's own words are no template, even if they have a " / " or a "$it" in them.
fn verbatim(take text: Text) -> Paragraph { Paragraph { speaker: :nell, text } }
