# Reviews

## 2027-01-09, at ffc164f
**No bug found.** The cases below do what README.md, NOTES.md or a ticket allows, but could hurt
someone.

### For the owner to decide, worst first
1. **Two real towns count as one place if their names look like forms of one word.** Put Wells
   within Somerset and Welling within London, and publish "Save the library" for Welling. A draft
   for Wells gets `place_is: same` and `same_place: true`, so she isn't asked about the place. If
   she says that the aim is the same, she's advised to join Welling's petition, and neither text
   names Welling. If not, she's offered the council that lists Welling, and never the one that
   lists Somerset. Wells is also off the map, so petitions for Somerset and Aberdeen are both
   `unknown`. Poole and Pool are the same too, as are Reading and Read. The rules for words and
   places say so, but nothing warns the clerk, and a synonym list can't part them. Should two
   entries that are spelled differently be different places?
2. **She can be sent to the petition that replaced one she opposes.** Ann calls 2 opposite, and
   joins 1. A clerk marks 1 as 2, and her `join_now` is null. Once 2 is marked as 3, it's 3. That's
   the open question in NOTES.md. It also arises for a declined draft: with 2 marked as 3, a clerk
   may name 3 in `join_instead` to someone who called 2 opposite.
3. **A mark doesn't help someone who is still in her interview.** Ann's draft is "Ban fireworks",
   and she calls petition 1, which has those words, the same. A clerk marks 1 as 2, "Outlaw
   pyrotechnics". Petition 2 isn't among her matches, and she's told "None of the best matches is
   left. You can submit your draft". Only 1's `duplicate_of` points to it. The ticket leaves the
   advice as it was, but this invites another duplicate.
4. **A draft can be published just after its citizen has left.** `DELETE /me` replies 204 before her
   interviews are deleted, which took up to 25 ms more, under load too. A clerk's "publish" that was
   sent straight after the 204 succeeded 19 times in 20. From 0.1 s on it got 404.
5. **Some everyday searches find nothing.** "womens" doesn't find "Protect women's rights", "will"
   doesn't find "Register wills", and "can" doesn't find "Recycle cans". Nor does "U.K." find "UK",
   or "20 mph" find "20mph". An authority can't list the village of Over (400), though the map can.

The owner has accepted these already, and they're still so:
- Behind fifty older petitions such as "Ban fireworks near stables", one that says just "Ban
  fireworks" is never shown for a draft with those very words.
- A clerk's reason, "Join petition 1", reaches someone who has called 1 opposite.
- A stranger can sign up and put 200 drafts in the clerks' queue in a second.
- The last head clerk can leave, and a stranger can then take the name, though not the role.
- A clerk's repeated decision still shows a draft that has since been deleted.

### What was tried, on the built server
- **Duplicates:** 3,000 random PATCHes and 146 ended interviews against a separate model, with
  kills and restarts. Also malformed marks, and three marks at once that would make a circle.
- **Questions:** 625 random interviews, with 7,000 questions, over odd text, maps and synonyms.
  Every answer was accepted, no question came twice, and a "no" set aside all that it bore on.
- **Words:** about 2,000 pairs of a word and its form from English text, and accents, apostrophes
  and control characters. Of the 2,000, every miss was filler or wasn't a true pair.
- **Callers:** an interview's routes as a stranger, another citizen and a clerk. Also a dismissed
  clerk, a name taken again, repeated keys, another's page cursor, sixteen callers at the limit of
  200 interviews, and four decisions at once.
- **Data:** paging through the largest interviews, a second server on one folder (refused), and a
  data file cut in half. After a clean stop the server refused that file. After a kill it started
  with the half that was left, and logged only a torn last line, which is the store's way.
- **Size:** with 50,000 petitions, 10,000 places, 500 synonym lists and 400 authorities, a search
  took under 0.1 s, advice 0.2 s, the largest draft's advice 0.7 s and a restart 3 s, in single runs.

Data from earlier releases and a full disk weren't tried.
