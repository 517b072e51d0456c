# Notes

## Open questions
None.

## Rules that must always hold
1. However much my petition sounds like another, I can still submit it.
2. Once I've said that a petition opposes my aim, I'm never told to join it, by the service or by a
   clerk. Nor does `join_now` or a clerk send me to one that its marks lead to.
3. Other people's unpublished drafts never appear in my matches, or change their order.
4. Only I can see or change my interview. Clerks see it once I submit it, and can only decide on it.
5. I'm only advised to join a petition that is open, and that I've said seeks the same result.
6. What gets published is what I submitted, once, and a published petition's words never change.
7. Only clerks publish petitions and keep the lists of synonyms and authorities.
8. Whether I write a word or its regular plural, -ed or -ing form, I find the same petitions.
   README.md gives the limits, where spelling can't settle it.
9. Nothing that a clerk or a citizen has saved is lost or stops working. When matching changes, it
   changes for what's already saved too.
10. A very close petition among my best fifty is always shown to me and to the clerk, and I'm not
    told that none is left until my answers or the map have ruled it out.
11. A petition for elsewhere never takes a place in my ten or my fifty from one that isn't.
12. No place ever lies within itself, or within one that's gone.
13. The map never stops me from submitting or joining, and only clerks change it.
14. A petition that `join_now` sends me to is open.
15. Marking a duplicate never changes my answers, or how my interview ended.
16. Two different entries on the map are never taken for one place.

## Other rules
**The map**
- A change is refused if `within` is unknown, if a place would lie within itself, or if a chain
  would have more than ten places. So is deleting a place that has others within it.
- Names may repeat, and may be all filler, as "Over" is. A written place is *on the map* if it's
  spelled as the name of exactly one entry, or else is the same by its words as exactly one. A
  change applies at once, to what's already saved too.

**Matching**
- Text is taken to be English. Filler words are ignored, "not" among them. The service never guesses
  which side a petition is on.
- A word counts for more the fewer open petitions use it. Her action counts most, and only the 20
  rarest shared words of her details count. A place or an actor orders matches, but doesn't make
  one.
- Petitions that are elsewhere rank after all the others, whatever their scores, and come last among
  the matches that follow the ten.
- The older petition comes first in a tie. Closed petitions aren't matched, but those whose aim she
  has judged are listed as well, even if they have closed. One that she has judged or set aside
  keeps its place in the ten or the fifty. So does her own once it's published, though it isn't
  listed.
- A synonym may be a phrase, whose words can come in any order. Lists that share a word aren't
  merged. A change to a list applies at once.
- Two places, or two actors, are the same if each says all of the other's words, or their synonyms.
  A synonym doesn't count inside a longer listed name, so if two towns are both listed as
  "Newcastle", they still differ. A name that's all filler, such as "You", goes by its spelling, in
  any case. So the actor "who" is the same as "WHO".
- A match's `same_place`, and which petitions an answer about a place bears on, go by that rule
  and rule 16 alone. So a "no" to England says nothing about Leeds, or about a name that only shares
  its entry.
- An "&" joins even the words "a" and "I". So "Reopen our A&E & a clinic" doesn't find "A&E".
- A number and its unit are two words everywhere, so "20mph" shares "mph" with "30mph", and `shared`
  lists "20" and "mph" apart. In a synonym list it's a phrase, which needs them both.
- If a release adds to the filler words, a saved synonym, topic or authority's phrase that's left
  with no other word is kept, and matches nothing.

**Questions**
- She's asked only about close matches, where a quarter of the words of either action are in the
  other's action or details.
- She's asked about the further matches only when none of the ten is left to ask about. The rules
  below then apply to them, and her earlier answers bear on them as on any match.
- A place, an actor or a topic that two or more of them have comes first, the most even split
  first. Otherwise she's asked about the best one's place, actor and aim. There are at most three
  topics for each wording of her draft.
- She isn't asked about a place that's the same or wider, though a "no" to one still counts. A
  petition that's elsewhere is set aside, unless she says "yes" to its place, and its rank stays.
- When she would be asked about a narrower place, and the close matches that are left lie in two or
  more narrower entries, she's asked instead whether a `part` of her place would do, once for each
  wording. "No" sets every narrower petition aside, even one whose place she has said "yes" to.
  The answer's subject has to be her place, letter for letter. The further matches count towards
  this question, and it bears on them, even while some of the ten are left.
- "No" sets the petitions that it bears on aside, unless she says that one seeks the same result.
  "Yes" to a topic brings its petitions forward, and "unsure" only skips the question.
- Where a petition has a synonym of what she wrote, it's taken to mean what she does. If she wrote
  "GPs", a "no" to "family" doesn't set aside a petition for "family doctors".
- When no close match is left, she's offered up to three authorities: any that she named, and then
  those that list her topic and her place. One that lists no places acts everywhere, and comes last.
- If her place and one of an authority's are both on the map, that one is hers only if it's the same
  or wider. Otherwise the words decide. The nearest comes first, by steps up the map and then by id,
  and a match by words is no steps. Those that she named go by id alone.
- One word of a synonym is enough to offer an authority. With "NHS" listed as "National Health
  Service", "Free NHS parking" is offered one for "health", and also one for "national parks".
- She isn't asked a question whose answer would be over a limit (see Sizes). If that leaves a close
  match unjudged, she's told that the interview is full, and that she can submit.
- She can answer without being asked, and change any answer but "opposite". Rewording forgets all
  the others.
- "Opposite" is final within its interview. Another interview starts with no marks.

**Endings**
- She can end an interview at any point, whatever the advice, though she can't join a closed or an
  opposing petition. After that she can't change it.
- Joining names a petition, and doesn't sign it. Signatures are collected elsewhere.
- A clerk sees a submitted draft with all of its answers and notes, but not whose it is. Its
  comparison has the petitions as they are when the clerk looks. A decision is final.
- A clerk may decline a draft as a duplicate. Declining takes a reason.
- Rule 5 binds only the service's advice. A clerk may name any open petition that rule 2 allows,
  even one that she has called different, or one published after she submitted. So may `join_now`,
  which only follows the clerks' marks.
- Rule 2 covers the petition that a clerk names to join, and `join_now`. A clerk's written reason
  isn't examined, and a petition's `duplicate_of` is the same for everyone.
- Deleting an interview withdraws its draft, and leaving deletes them all. A petition that has been
  published stays. A write that's repeated with its idempotency key still gets its first reply,
  which may show a draft that has since been deleted.
- A petition can be closed and reopened, but not edited or removed. A head clerk can't be dismissed.
- The last head clerk may leave, and anyone can then take the name as a citizen. Nobody can appoint
  or dismiss clerks until the operator adds another.

**Duplicates**
- A clerk may mark a petition, open or closed, as a duplicate of another that's open. That closes
  it. Every PATCH replaces the mark or clears it, and nothing else changes one.
- `join_now` starts from the petition that she joined, that her draft was published as, or that a
  clerk named in `join_instead`. If that's marked, it's the first open petition that the marks lead
  to. Otherwise it's null, as it is if they end at a closed one. It follows the marks as they are
  now, however many there are.
- Rule 2 goes by the marks as they are now, and holds even if she has called the petition that they
  lead to the same. A decision that's already made stays, whatever is marked later.
- A PATCH of a petition that doesn't exist gets 404, whatever `duplicate_of` names.

**Sizes**
- An action or a contact has at most 300 characters, details 3,000, and a note or a reason 500. A
  place, an actor, a name or a phrase has 120. A request has at most 64 KiB.
- A word is compared by its first 4,000 bytes.
- A citizen has at most 200 interviews, each with 100 aims and 100 other answers.
- A synonym list has 2 to 50 phrases, and an authority up to 100 topics and 100 places. Their ids,
  and those on the map, are 1 to 64 lower-case letters, digits and hyphens.
- The map has no limit on its entries, and has to cope with 10,000, each with a synonym list.
