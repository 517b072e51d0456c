# Notes

## Open questions
SPEC.md is silent on these. Each says what the program does until the owner decides.

- **Does joining sign the petition?** No. An interview ends by naming the petition to join, and
  signatures are collected elsewhere.
- **Can a citizen take back "this opposes my aim"?** Not in the same interview, even by rewording
  her petition. If it was a slip she starts another interview. That one has an aim of its own, so
  it starts with no marks.
- **May a clerk decline a draft as a duplicate?** Yes. The service never refuses a submission for
  its wording, but publishing it is a clerk's decision, and declining takes a reason.
- **Are closed petitions matched?** No. They can't be joined, and they would crowd out those that
  can.

## Rules that must always hold
1. However much my petition sounds like another, I can still submit it.
2. Once I've said that a petition opposes my aim, I'm never told to join it, by the service or by a
   clerk.
3. Other people's unpublished drafts never appear in my matches, or change their order.
4. Only I can see or change my interview. Clerks see it once I submit it, and can only decide on it.
5. I'm only advised to join a petition that is open, and that I've said seeks the same result.
6. What gets published is what I submitted, once, and a published petition's words never change.
7. Only clerks publish petitions and keep the lists of synonyms and authorities.
