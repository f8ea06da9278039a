// Whether Nell takes a reason.
import ./conversation
import ./explaining { Offer }
import ./objections { Objection, objection_to }
import ./parts
import ./reasons { Explanation }
import ./speech { Speech }
import ./stage { Stage }
import ./things { Thing }
import ./words

const max_reason_words = 20

pub type Verdict = wrong(Objection) | never_happened | improper | taken(Explanation)

pub fn judge(offer: Offer, stage: Stage, has_beard: Bool, last_named: Thing?) -> Verdict {
  // She takes just the reason that was given, for a mishap that counts and that the player meant.
  claim if result is :taken(given) {
    given.reason == offer.reason
      and stage.reasons.mishaps.has(given.mishap)
      and match offer.subject {
        :last => stage.reasons.mishaps.last() == given.mishap
        :last_of(kind) => given.mishap.kind == kind
        :named(mishap) => given.mishap == mishap
        :misnamed(_) | :unknown => false
      }
  }

  if offer.subject is :misnamed(objection) { return :wrong(objection) }
  said = speech.read(stage, last_named, "say {offer.reason}")
  heard = parts.divide(said, stage, has_beard, last_named)
  for part in heard {
    if objection_to(part, stage, has_beard) is some(objection) { return :wrong(objection) }
  }

  mishap = offer.subject.among(stage.reasons.mishaps) else return :never_happened
  is_too_long = words.spans(offer.reason).size > max_reason_words
  if is_too_long or would_cast(stage, heard) { return :improper }
  :taken(Explanation { mishap, title: stage.title(mishap.thing), reason: offer.reason })
}

// As in `Game.hear_parts`, each of several parts is read again before it's answered.
fn would_cast(stage: Stage, heard: [Speech]) -> Bool {
  if heard is [only] { return conversation.would_cast(stage, only) }
  heard.any(
    part => part.form.says_who_is_who()
      and conversation.would_cast(stage, speech.read(stage, part.form.topic(), part.line))
  )
}
