# Notes

## Open questions
None.

## Rules that must always hold
1. However much my petition sounds like another, I can still submit it. Nor does the map ever stop
   me from submitting or joining.
2. Once I've said that a petition opposes my aim, I'm never told to join it, by the service or by a
   clerk. Nor does `join_now` or a clerk send me to one that its marks lead to.
3. Other people's unpublished drafts never appear in my matches, or change their order.
4. Only I can see or change my interview. Clerks see it once I submit it, and can only decide on it.
5. I'm only advised to join a petition that is open, and that I've said seeks the same result.
6. What gets published is what I submitted, once, and a published petition's words never change.
7. Only clerks publish petitions, and keep the synonym lists, the authorities and the map.
8. Whether I write a word or its regular plural, -ed or -ing form, I find the same petitions, except
   where spelling can't settle it (see "Words").
9. Nothing that a clerk or a citizen has saved is lost or stops working. When matching changes, it
   changes for what's already saved too.
10. A very close petition among my best fifty is always shown to me and to the clerk, and I'm not
    told that none is left until my answers or the map have ruled it out.
11. On the map, no place lies within itself or within one that's gone, and two different entries are
    never taken for one place. A petition for elsewhere never displaces one that isn't from my best
    ten or fifty.
12. Marking a duplicate only ever sends me on to an open petition, and never changes my answers or
    how my interview ended.

## Other rules
**Words**
- Case, accents and endings such as 's, 'd and 'll are ignored everywhere, and words are shown as
  they were written. A word is compared by its first 4,000 bytes.
- Regular forms match in British or American spelling, however short the word is. So do "men",
  "women" and "children", even as "womens", but no other irregular forms. Words that could have a
  form in common usually match too, as "putt" and "put" do.
- An ending that could be read two ways is read the commoner way, apart from the exceptions that
  src/stemming.stet lists. So "tens" isn't "tense", "skies" is "sky" and not "ski", "feed" isn't a
  form of "fee", and "CCed" isn't "CC". Words in -ss, and most in -us or -is, match their -es.
- Filler is only ignored as src/filler.stet lists it, so "can" doesn't find "cans", and "needs" is a
  word. It's ignored in capitals too, except for "WHO", "ME" and "IT", even in a shouted "BAN IT".
  "ITs" is the filler "its".
- Single letters that are joined by "&", with or without spaces, are one word, whose plural is in
  -s. That includes "a" and "I", so "our A&E & a clinic" doesn't find "A&E". After a space, "US",
  "us" and "MS" are words of their own.
- A full stop or a hyphen parts words, so "1.5" is two, and "escooters" doesn't find "e-scooters".
- A comma between a digit and exactly three more is ignored, so "20000" finds "£20,000". "100,200"
  is one number, but "1,00,000" and "100 000" aren't.
- Digits that are followed by mph, kph, km, kg or hr, or by its plural, are two words everywhere. So
  "20mph" finds "20 mph", shares "mph" with "30mph", and is a phrase in a synonym list. Any other
  mix of digits and letters is one word, such as "5G", "20k" or "4x100km". "20" doesn't find
  "twenty".
- A synonym may be a phrase, whose words can come in any order. Lists that share a word aren't
  merged. If a release adds to the filler, a saved phrase or topic that's left with no other word is
  kept, and matches nothing.

**Places and actors**
- Two names have *the same words* if each says all of the other's, or their synonyms. A synonym
  doesn't count inside a longer listed name, so two towns that are both listed as "Newcastle" still
  differ. A name that's all filler goes by its spelling, in any case, so "who" is the same as "WHO".
  Two actors are the same if they have the same words.
- A written place is *on the map* if it's spelled as the name of exactly one entry, apart from case,
  accents and outer spaces, or else has the same words as exactly one. Entries' names may repeat.
- A match's `same_place`, and which petitions an answer about a place bears on, need the same words
  and not two different entries. So a "no" to England says nothing about Leeds, or about a name that
  only shares its entry.
- A change to the map gets 400 if `within` is unknown. It gets 409 if a place would lie within
  itself, if a chain would have more than ten places, or if it deletes a place that has others
  within it.
- A change to the map or to a synonym list applies at once.

**Matches**
- A word counts for more the fewer open petitions use it. Her action counts most, and only the 20
  rarest shared words of her details count. A place or an actor orders matches, but doesn't make
  one. The older petition comes first in a tie.
- Her advice and the clerk's comparison list the best ten. The *further* matches follow, in the
  ranking's order. They are the very close ones of the next forty, and every petition whose aim she
  has answered about, even if it has closed.
- A petition that she has answered about or set aside keeps its place in the ten or the fifty. So
  does her own once it's published, though it isn't listed.

**Questions**
- She's asked about the further matches only when none of the ten is left.
- A place, an actor or a topic that two or more of them have comes first, the most even split first.
  Otherwise she's asked about the best one's place, actor and aim. There are at most three topics
  for each wording of her draft.
- She's only asked about a place that's `narrower` or `unknown`, though a "no" to any place counts.
  A petition that's elsewhere is set aside, unless she says "yes" to its place.
- When she would be asked about a narrower place, and the close matches that are left, including the
  further ones, lie in two or more narrower entries, she's asked instead whether a `part` of her
  place would do, once for each wording. "No" sets every narrower petition aside, even one whose
  place she has said "yes" to.
- "No" sets the petitions that it bears on aside, unless she says that one seeks the same result.
  "Yes" to a topic brings its petitions forward, and "unsure" only skips the question.
- Where a petition has a synonym of what she wrote, it's taken to mean what she does. If she wrote
  "GPs", a "no" to "family" doesn't set aside a petition for "family doctors".
- If her limit on answers stops her from being asked about a close match's aim, she's told that the
  interview is full, and that she can submit.
- She can answer without being asked, and change any answer but "opposite". Rewording forgets all
  the others. Another interview starts with no answers.

**Authorities**
- When no close match is left, she's offered up to three: any that she named, by id, then those that
  list her topic and her place, and last those that list her topic and no places.
- If her place and one of an authority's are both on the map, that one is hers only if it's the same
  or wider. Otherwise the words decide. The nearest comes first, by steps up the map and then by id,
  and a match by words is no steps.
- One word of a synonym is enough. With "NHS" listed as "National Health Service", "Free NHS
  parking" is offered one for "health", and also one for "national parks".

**Endings**
- She can end an interview at any point, whatever the advice, though she can't join a closed
  petition. Joining names a petition, and doesn't sign it. Signatures are collected elsewhere.
- A clerk sees a submitted draft with all of its answers and notes, but not whose it is. Its
  comparison has the petitions as they are when the clerk looks.
- Declining takes a reason. A `join_instead` gets 400 if it's unknown and 409 if it's closed, even
  for a draft that has been decided on. Only for a waiting draft does breaking rule 2 get 409
  `opposed`.
- Rule 5 binds only the service's advice. A clerk or `join_now` may send her to a petition that she
  has called different, or to one that was published after she submitted.
- Deleting an interview withdraws its draft, and deleting her account withdraws them all. A write
  that's repeated with its idempotency key still gets its first reply, which may show a draft that
  has since been deleted.

**Duplicates**
- A clerk may mark a petition that's open or closed. Every PATCH replaces the mark or clears it, and
  nothing else changes one. A PATCH gets 404 if its own petition is unknown. A mark then gets 400 if
  it names an unknown petition or the same one, or if `is_open` is true, and otherwise 409 if it
  names a closed one. Everyone sees a petition's `duplicate_of`, which is null if it has no mark.
- `join_now` starts from the petition that she joined, that her draft was published as, or that a
  clerk named in `join_instead`. It's null if that one isn't marked, or if the marks end at a closed
  petition.
- Rule 2 goes by the marks as they are now, even if she has called the petition that they lead to
  the same. It doesn't undo a clerk's earlier decision. Her advice, and what she may join herself,
  go by her own answers alone.

**Sizes**
- An action, a contact or an answer's subject has at most 300 characters, details 3,000, and a note
  or a reason 500. A place, an actor, a name or a phrase has 120. A request has at most 64 KiB.
- A citizen has at most 200 interviews, each with 100 aims and 100 other answers.
- A synonym list has 2 to 50 phrases, and an authority up to 100 topics and 100 places. Their ids,
  and those on the map, are 1 to 64 lower-case letters, digits and hyphens.
- A page of a list has up to 50 items, unless `limit` asks for 1 to 200.
- A chain of duplicates can be any length. The map has no limit on its entries, and has to cope with
  10,000, each with a synonym list.
