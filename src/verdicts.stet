// Whether Nell takes a reason.
import ./context { Context }
import ./conversation
import ./explaining { Offer }
import ./hearing { Hearing }
import ./objections { Objection }
import ./reasons { Explanation }
import ./speech
import ./words

const max_reason_words = 20

pub type Verdict = wrong(Objection) | never_happened | improper | taken(Explanation)

pub fn judge(context: Context, offer: Offer) -> Verdict {
  // She takes just the reason that was given, for a mishap that counts and that the player meant.
  claim if result is :taken(given) {
    given.reason == offer.reason
      and context.stage.reasons.mishaps.has(given.mishap)
      and match offer.subject {
        :last => context.stage.reasons.mishaps.last() == given.mishap
        :last_of(kind) => given.mishap.kind == kind
        :named(mishap) => given.mishap == mishap
        :misnamed(_) | :unknown => false
      }
  }

  if offer.subject is :misnamed(objection) { return :wrong(objection) }
  said = speech.read(context, "say {offer.reason}")
  heard = hearing.hear(context, said, (_, _) => true)
  if heard is :slip(objection) { return :wrong(objection) }

  mishap = offer.subject.among(context.stage.reasons.mishaps) else return :never_happened
  is_too_long = words.spans(offer.reason).size > max_reason_words
  if is_too_long or would_cast(context, heard) { return :improper }
  :taken(Explanation { mishap, title: context.stage.title(mishap.thing), reason: offer.reason })
}

fn would_cast(context: Context, heard: Hearing) -> Bool {
  match heard {
    :slip(_) => false
    :whole(said) => conversation.would_cast(context.stage, said)
    :in_parts(all) => all.any(
      part => part.form.says_who_is_who()
        and conversation.would_cast(context.stage, hearing.read_again(context, part))
    )
  }
}
