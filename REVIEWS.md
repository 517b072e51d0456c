# Reviews

## 2027-01-09, a second look, at 7211215
**Two bugs found.** Neither loses data or shows a draft to the wrong person.

### Bugs, worst first
1. **A member whose name is an email address can't be made a clerk.**
   - *Input:* `POST /join` with the name `ann@example.org`, which gets 200, as does logging in. The
     head clerk then sends `PUT /clerks/ann@example.org`.
   - *Right answer:* 204, and she's a clerk. README.md says that the route appoints a member, and
     neither it nor NOTES.md limits which. Refusing such a name at sign-up would do too.
   - *What it did:* 404, "it wasn't found", as if she had no account, and `/submissions` still gives
     her 403. It's the same with `%40`, with her member id, and after a restart. Her sign-up's reply
     has `unconfirmed: true`, but no route confirms a name or changes one. `ann.smith` and `@ann`
     are appointed, and HEAD_CLERK_NAME may be an address.
2. **Advice takes 23 s, or fails, when many places have synonyms that begin with the same word.**
   - *Input:* a map with UK, and "Town0" to "Town9999" within it. Each town has a synonym list such
     as `["Town7", "Parish of Town7"]`, and a petition "Fix potholes" for "Parish of Town7". Ask for
     `/matches?action=potholes&place=Town1`, or for advice on "Fix potholes" in Town1.
   - *Right answer:* a reply within seconds. NOTES.md says that the map has to cope with 10,000
     places, and README.md gives at most 6 s for the costliest search on one. With each list written
     as `["Town7", "Town7 Parish"]`, the same matches came in 0.12 s.
   - *What it did:* the search, the advice and the clerk's comparison each took 23 to 26 s. Of eight
     requests for advice at once, on four cores, all got 504 after 30 s. A search took 0.2 s with
     1,000 towns and 2 s with 3,000. With 10,000, one that matched a tenth of the petitions took 2 s.

### For the owner to decide, worst first
1. **A head clerk's leaked password can't be shut out.** README.md says to replace a lost head clerk
   by starting with a new name. The old one can then still log in, publish and appoint clerks, and
   the new one gets 409 for dismissing them. A new HEAD_CLERK_PASSWORD is ignored, and no route
   changes a password. Only someone who can log in as the old one can delete that account.
2. **A "no" to a word that isn't a topic sets aside her very request.** The petitions are "Ban
   fireworks now", "Ban all fireworks now" and "Ban fireworks imports", and her draft is "Ban
   fireworks". She's asked: "Some similar petitions mention “now”. Is yours about that too?" After
   "no" she's asked only about the third, and is then told that none is left.
3. **Personal details can't be taken down once they're published.** A phone number in a petition's
   details stays public after it's closed, since nothing edits, hides or removes a petition.
4. **Her "yes" to an authority passes to whichever body next has its id.** She agrees to approach
   `roads`, Leeds City Council. A clerk deletes it, and saves Transport Scotland as `roads`, for
   ferries in Scotland. She's told to take Leeds's potholes there, with no new question.
5. **More places count as one,** like Wells and Welling below: "Over Norton" and "Norton", and
   "London Road, Oxford" and "Oxford Road, London". She isn't asked about the place.

### What was tried, on the built server
- **Earlier releases:** built five of them, and took random data from each to this one, and also
  through all of them in turn, with kills and rewritten journals. Rows, sessions, roles and repeated
  keys survived, searches agreed with a freshly entered catalog, and every interview could be ended.
- **No room:** a cap on the size of its files, standing in for a full disk, and a 200 MiB memory
  limit. A write got 507, smaller ones went on, and a restart had just the accepted petitions.
- **Kills under load:** eight kills, while eight callers submitted 1,228 drafts and three published
  them. Nothing that was accepted was lost, and each draft was published once, in its own words.
- **Leaving:** an account with 200 interviews at every limit, and a stop or a kill straight after
  the 204. Her drafts always went, though they could be in the queue for a few ms after the restart.
- **Text:** searches for 145,000 Unicode characters, each alone and beside letters, apostrophes and
  "&", with no failure. Also odd names, query strings and cursors, and about 100 awkward pairs of
  words. The misses that README.md doesn't explain were rare forms, such as "sautéed" for "sauté",
  "OSes" for "OS", "£1,000" for "1000", and a word with a soft hyphen in it.

The issue left out the check of what README.md calls proved.

## 2027-01-09, at ffc164f
**No bug found.** The cases below do what README.md, NOTES.md or a ticket allows, but could hurt
someone.

### For the owner to decide, worst first
1. **Two real towns count as one place if their names look like forms of one word.** Put Wells
   within Somerset and Welling within London, and publish "Save the library" for Welling. A draft
   for Wells gets `place_is: same` and `same_place: true`, so she isn't asked about the place. If
   she says that the aim is the same, she's advised to join Welling's petition, and neither text
   names Welling. If not, she's offered the council that lists Welling, and never the one that
   lists Somerset. Wells is also off the map, so petitions for Somerset and Aberdeen are both
   `unknown`. Poole and Pool are the same too, as are Reading and Read. The rules for words and
   places say so, but nothing warns the clerk, and a synonym list can't part them. Should two
   entries that are spelled differently be different places?
2. **She can be sent to the petition that replaced one she opposes.** Ann calls 2 opposite, and
   joins 1. A clerk marks 1 as 2, and her `join_now` is null. Once 2 is marked as 3, it's 3. That's
   the open question in NOTES.md. It also arises for a declined draft: with 2 marked as 3, a clerk
   may name 3 in `join_instead` to someone who called 2 opposite.
3. **A mark doesn't help someone who is still in her interview.** Ann's draft is "Ban fireworks",
   and she calls petition 1, which has those words, the same. A clerk marks 1 as 2, "Outlaw
   pyrotechnics". Petition 2 isn't among her matches, and she's told "None of the best matches is
   left. You can submit your draft". Only 1's `duplicate_of` points to it. The ticket leaves the
   advice as it was, but this invites another duplicate.
4. **A draft can be published just after its citizen has left.** `DELETE /me` replies 204 before her
   interviews are deleted, which took up to 25 ms more, under load too. A clerk's "publish" that was
   sent straight after the 204 succeeded 19 times in 20. From 0.1 s on it got 404.
5. **Some everyday searches find nothing.** "womens" doesn't find "Protect women's rights", "will"
   doesn't find "Register wills", and "can" doesn't find "Recycle cans". Nor does "U.K." find "UK",
   or "20 mph" find "20mph". An authority can't list the village of Over (400), though the map can.

The owner has accepted these already, and they're still so:
- Behind fifty older petitions such as "Ban fireworks near stables", one that says just "Ban
  fireworks" is never shown for a draft with those very words.
- A clerk's reason, "Join petition 1", reaches someone who has called 1 opposite.
- A stranger can sign up and put 200 drafts in the clerks' queue in a second.
- The last head clerk can leave, and a stranger can then take the name, though not the role.
- A clerk's repeated decision still shows a draft that has since been deleted.

### What was tried, on the built server
- **Duplicates:** 3,000 random PATCHes and 146 ended interviews against a separate model, with
  kills and restarts. Also malformed marks, and three marks at once that would make a circle.
- **Questions:** 625 random interviews, with 7,000 questions, over odd text, maps and synonyms.
  Every answer was accepted, no question came twice, and a "no" set aside all that it bore on.
- **Words:** about 2,000 pairs of a word and its form from English text, and accents, apostrophes
  and control characters. Of the 2,000, every miss was filler or wasn't a true pair.
- **Callers:** an interview's routes as a stranger, another citizen and a clerk. Also a dismissed
  clerk, a name taken again, repeated keys, another's page cursor, sixteen callers at the limit of
  200 interviews, and four decisions at once.
- **Data:** paging through the largest interviews, a second server on one folder (refused), and a
  data file cut in half. After a clean stop the server refused that file. After a kill it started
  with the half that was left, and logged only a torn last line, which is the store's way.
- **Size:** with 50,000 petitions, 10,000 places, 500 synonym lists and 400 authorities, a search
  took under 0.1 s, advice 0.2 s, the largest draft's advice 0.7 s and a restart 3 s, in single runs.

Data from earlier releases and a full disk weren't tried.
