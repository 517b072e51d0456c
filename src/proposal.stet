// What a petition asks for. A citizen's draft and a published petition have the same parts.
import json { Json }
import unicode

pub fn is_filled(text: Str) -> Bool { not unicode.trim(text).is_empty() }

// This holds an action. Other modules use it for a contact, an answer's subject and the id of the
// authority that she approaches.
pub type ShortText = Text
  where is_filled(it) and it.char_count() <= 300, "must be 1 to 300 characters, and not blank"

pub type Name = Text
  where is_filled(it) and it.char_count() <= 120, "must be 1 to 120 characters, and not blank"

pub type Details = Text where it.char_count() <= 3_000, "must be at most 3,000 characters"

pub data Proposal is Json {
  action: ShortText,
  place: Name,
  actor: Name,  // who should act
  details: Details = "",
}
