// Divides a spoken line into the parts that Nell judges by themselves.
import ./context { Context }
import ./hedges
import ./names
import ./objections { denies_the_story, objection_to }
import ./roles { Role }
import ./speech { Speech }
import ./stage { Stage }
import ./words { Piece, articles, has_any }

// A line stays whole if it has just one part, or says nothing about who is who.
pub fn divide(context: Context, said: Speech) -> List<Speech> {
  if said.is_mere_talk { return [said] }
  pieces = pieces_of(context.stage, said.line)
  if pieces.size < 2 { return [said] }
  verb_at = pieces.find_where(piece => speech.has_verb(piece.words)) else return [said]

  var divider = Divider { context, line: said.line, pieces }
  opening = divider.start_of_sentence(verb_at)
  var parts = List.filled_by(opening, at => divider.read(at, at + 1))
  var start = opening, has_statement = false
  while start < pieces.size {
    end = divider.end_of_part(start, max(start, verb_at))
    part = divider.read(start, end)
    has_statement = has_statement or is_about_who_is_who(part)

    // After mere talk, "that's a shame" points at nothing.
    divider.context.last_named = if has_statement {
      part.form.topic() else divider.context.last_named
    } else {
      none
    }

    parts.push(part)
    start = end
  }

  if has_statement and parts.size > 1 { return parts }
  if not has_statement and not said.form.says_who_is_who() { return [said] }
  [Speech { ..said, form: parts[0].form }]
}

// The line, cut wherever a part may end.
pub fn pieces_of(stage: Stage, line: Str) -> List<Piece> {
  var pieces = spoken_pieces(line)
  for _, role in stage.roles { pieces = with_name_joined(pieces, line, role.name) }
  pieces
}

fn spoken_pieces(text: Str) -> List<Piece> { words.pieces(text, ["because"]) }

fn is_about_who_is_who(part: Speech) -> Bool {
  part.form.says_who_is_who() or part.form is :question(_)
}

// No part ends at the "and" in "the search and rescue boat".
fn with_name_joined(take pieces: List<Piece>, line: Str, name: Str) -> List<Piece> {
  if pieces.size < 2 { return pieces }
  wanted = spoken_pieces(name)
  if wanted.size < 2 { return pieces }

  var joined = List<Piece>(), at = 0
  while at < pieces.size {
    size = if spells(pieces[at..].first_items(wanted.size), wanted) { wanted.size } else { 1 }
    (start, end) = (pieces[at].start, pieces[at + size - 1].end)
    joined.push(Piece { words: words.split(line[start..end]), start, end })
    at += size
  }

  joined
}

// The run may have more words at either end.
fn spells(run: [Piece], name: [Piece]) -> Bool {
  last = name.size - 1
  run.size == name.size
    and run[0].words.last_items(name[0].words.size) == name[0].words
    and run[last].words.first_items(name[last].words.size) == name[last].words
    and every at in 1..last { run[at].words == name[at].words }
}

data Divider { context: Context, line: Str, pieces: [Piece] }

fn Divider.read(self, start: Int, end: Int) -> Speech {
  speech.read(@context, words.text_of(@pieces[start..end], @line))
}

// A new role isn't right or wrong yet.
fn Divider.is_right(self, said: Speech) -> Bool {
  objection_to(@context, said) is none and match said.form {
    :statement(thing, _) => @context.stage.roles.has(thing)
    :proposal(thing, role) => @context.stage.player_of(role.name) == thing
    else => said.form.says_who_is_who()
  }
}

// Where the sentence with the line's first verb begins. What comes before it is talk, as in "ahoy
// captain, the sponge is the ship".
fn Divider.start_of_sentence(self, verb_at: Int) -> Int {
  if @pieces[..verb_at].any(piece => denies_the_story(@context.stage, piece.words)) {
    return verb_at
  }

  if verb_at == 0 or not @has_its_whole_subject(verb_at) { return 0 }
  if @pieces[..verb_at].any(piece => has_any(piece.words, ["pretend", "suppose"])) { return 0 }
  if @pieces[verb_at - 1].words is [.., "now" | "instead" | "say"] { verb_at - 1 } else { verb_at }
}

// It hasn't in "the big, old ship is", "the comb, it is" or "the duck and the comb are".
fn Divider.has_its_whole_subject(self, verb_at: Int) -> Bool {
  first = @pieces[verb_at].words[0]
  if names.pronouns.has(first) or not is_about_who_is_who(@read(verb_at, verb_at + 1)) {
    return false
  }

  before = @read(verb_at - 1, verb_at)
  if before.form.topic() is none and not has_any(before.words, articles) { return true }
  not @is_after_and(verb_at)
    and (articles.has(first)
      or first is "i" | "you" | "pretend"
      or names.is_in_a_role(@context.stage, first))
}

fn Divider.is_after_and(self, at: Int) -> Bool {
  joint = @line[@pieces[at - 1].end..@pieces[at].start]
  joint.equals_no_case_ascii("and") or joint == "&"
}

// A part ends with the piece that has its verb, unless the role runs on, as in "a big, bad wolf".
// Only a few endings are tried, so that a long line isn't read over and over.
fn Divider.end_of_part(self, start: Int, verb_at: Int) -> Int {
  if not speech.has_verb(@pieces[verb_at].words) { return verb_at + 1 }
  latest = @find(verb_at + 1, @pieces.size, speech.has_verb) else @pieces.size
  earliest = 1 + (@find(verb_at, latest, speech.can_end_a_statement) else verb_at)
  shortest = @read(start, earliest)
  objection = objection_to(@context, shortest)
  if earliest == latest or @is_right(shortest) or objection is some(:taken(_, _) | :denied(_, _)) {
    return earliest
  }

  after_noun = @find(earliest, latest, phrase => @can_finish_a_role(phrase)).map(at => at + 1)
  if after_noun is some(end) {
    // "I am a big" is only talk until it has its "bad wolf".
    longer = @read(start, end)
    is_identity = longer.form is :identity(_, _, _) and not shortest.form.says_who_is_who()
    if is_identity or @is_right(longer) { return end }
  }

  match shortest.form {
    :statement(_, role) | :proposal(_, role) if objection is none or after_noun is not none =>
      @end_of_role(role, earliest, latest)
    _ if start == 0 and not shortest.form.says_who_is_who() => after_noun else earliest
    else => earliest
  }
}

// A new role runs on over "and", and over punctuation until it has its noun.
fn Divider.end_of_role(self, so_far: Role, earliest: Int, latest: Int) -> Int {
  var end = earliest, has_noun = so_far.kind is not :mystery or so_far != Role(so_far.name)
  for at in earliest..latest {
    is_after_and = @is_after_and(at)
    if (has_noun and not is_after_and) or @stands_alone(at) { break }

    // One odd word by itself, as in "a giraffe, hooray", isn't part of the name.
    phrase = @pieces[at].words
    has_noun = Role(phrase.join(" ")).kind is not :mystery
    if is_after_and or has_noun or phrase.size > 1 or at > end { end = at + 1 }
  }

  end
}

const talking_words: [Str] = [
  "i", "me", "you", "we", "us", "it", "not", "let's", "lets", "if", "course",
]

// Whether the piece is something said, and no part of a name.
fn Divider.stands_alone(self, at: Int) -> Bool {
  phrase = @pieces[at].words
  hedges.is_small_talk(phrase)
    or has_any(phrase, talking_words)
    or names.exact_player(@context.stage, phrase) is not none
    or (not @can_finish_a_role(phrase) and objection_to(@context, @read(at, at + 1)) is not none)
}

fn Divider.find(self, start: Int, end: Int, is_wanted: fn([Text]) -> Bool) -> Int? {
  start + (try @pieces[start..end].find_where(piece => is_wanted(piece.words)))
}

// "Bad wolf" can, but "Admiral" and "not the captain" stand by themselves.
fn Divider.can_finish_a_role(self, phrase: [Text]) -> Bool {
  if phrase.size < 2 { return false }
  noun = phrase.last_items(if phrase is [.., "grown", "up"] { 2 } else { 1 })
  is_known = speech.has_a_known_noun(@context.stage, noun)
  is_known and not has_any(phrase, articles) and not denies_the_story(@context.stage, phrase)
}
