// The steps in judging speech that are the same for talk, for what comes with an apology and for a
// reason.
import ./context { Context }
import ./objections { Objection, objection_to }
import ./parts
import ./speech { Speech }

pub type Hearing = slip(Objection) | whole(Speech) | in_parts(List<Speech>)

// Divides the line, and finds its first slip that `counts`. Every part is judged before any is
// answered, so that a line with a slip in it casts nothing.
pub fn hear(context: Context, said: Speech, counts: fn(Speech, Objection) -> Bool) -> Hearing {
  var heard = parts.divide(context, said)
  for part in heard {
    if objection_to(context, part) is some(slip) and counts(part, slip) { return :slip(slip) }
  }

  if heard.size == 1 { :whole(heard.remove(0)) } else { :in_parts(heard) }
}

// Each of several parts is read again before it's answered, since an earlier one may have given a
// role. After "the comb is a shark", "it is hungry" is talk, though it would have cast a spare
// comb.
pub fn read_again(context: Context, part: Speech) -> Speech {
  speech.read(context.about(part.form.topic()), part.line)
}
