// Picks each tune's entry out of a damaged save. One wrong character can leave no JSON to parse, so
// it looks for the tunes' ids in the text, and reads what follows each by itself.
import json
import ./attempt { Attempt }
import ./catalog
import ./composer

pub fn names_in(save: Str) -> List<Str> {
  parts = save.split('"').list()
  List.filled_by(parts.size / 2, pair => parts[2 * pair + 1])
}

// Decoding would skip a misspelled name without a word. The strict decoder wouldn't, but it adds a
// sixth to the page's download.
pub fn knows_every_name(save: Str, fields: [Text]) -> Bool {
  names_in(save).all(name => fields.has(name) or is_tunes_id(name))
}

// A tune whose entry can't be read starts afresh. It keeps its place, since the id of a tune of
// one's own may be the only copy of it.
pub fn attempts_in(save: Str) -> Map<Text, Attempt> {
  var attempts = Map<Text, Attempt>(), rest = save
  while rest.cut('"') is (id, some(after)) {
    rest = after
    if not is_tunes_id(id) { continue }
    attempt = attempt_after_id(after) else Attempt {}

    // Damage can give one entry another's id, and then the bells tell which is the real one.
    if attempts.has(id) {
      if not has_its_bells(id, attempt) { continue }
      attempts.retain((other, _) => other != id)
    }

    attempts[id] = attempt
  }

  attempts
}

fn is_tunes_id(id: Str) -> Bool { catalog.look_up(id) is not none or composer.is_retired(id) }

// An entry holds no text, so it ends where its braces balance.
fn attempt_after_id(text: Str) -> Attempt? {
  entry = try text.trim().strip_prefix(":")
  var depth = 0
  for at, byte in entry.bytes {
    if byte == '{' { depth += 1 }
    if byte != '}' { continue }
    depth -= 1
    if depth <= 0 { return json.try_decode<Attempt>(entry[..at + 1]) }
  }

  none
}

fn has_its_bells(id: Str, attempt: Attempt) -> Bool {
  puzzle = catalog.find(id) else return false
  puzzle.first_rack.has_same_bells(attempt.places)
}
