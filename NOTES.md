# Notes

## Open questions
None.

## Rules that must always hold
1. No item is in two categories that I declared exclusive, whatever I accept.
2. An item that rivals contested is set aside for good, and none of them gets it in a later round.
3. Every addition has several supporting contexts. Each of them really lists it beside a seed, an
   accepted item or an addition from an earlier round, so I can trace it back to what I gave.
4. Any series of decisions gives the same expansion as a fresh request with just those that still
   stand. So a rejected item is as if I had banned it from the start, and an accepted one acts just
   as a seed would have.
5. An item whose ban still stands is never proposed, not even as a near miss.
6. What I'm told is true, both of why a category stopped and of any item. The two agree with each
   other, and with the additions and the contests.
7. The order in which I list things never decides who gets an item, or how it ranks. Nor does
   declaring the same rivals in pairs or in groups ever change an answer.
8. Every call ends, and a bad request gets a `Problem`, never a panic. An option outside its range
   panics as it's built, before there's any request to refuse.
9. No context supports an addition or a side of a contest if, as that round began, it listed more
   than half of the members of one of that category's rivals.
10. A category only contests or outvotes for an item that reaches its own bar in that round.
11. If a small category's usable contexts support some item, so do the contexts that it picks.
12. A finished category gains or loses an item only when I accept it into that category, or reject
    it from there. A ban from all categories takes it out too, as a rejection from each would.
13. A program that imports the package can be released.

## Other rules that a user would notice
- A request is refused if it has one of these mistakes, and so is a call that would leave it so:
  - Two categories have the same name, or a category has no seeds.
  - A group, a ban, an acceptance or `finished` names no category.
  - A seed is unknown, is banned from its category or is also a rival's seed.
  - An accepted item is unknown, is a rival's seed, is banned from that category or from all, or is
    also accepted for a rival.
- Categories are rivals only if an exclusive group names both, so a group of one does nothing.
- A ban on an item that the corpus lacks is allowed, and so is rejecting an item that wasn't added.
- A banned item still counts in its contexts, as a non-member. A rejection is from one category,
  which then doesn't contest the item. So it can settle a contest, and the others may take the item.
- A decision that was overruled is gone, and doesn't come back when the later one is overruled too.
- An expansion's request keeps decisions in the order in which I made them, and finishing accepts a
  category's additions in their ranked order. The request leaves out a repeated acceptance, and one
  of a category's own seed, even if they came in my request.
- A request may name a finished category twice, and reopening removes both.
- A context with only one item is ignored, though that item may still be a seed.
- Two contexts with different names count as two supports, even if they list the same items.
- Additions are ranked by round before score, since scores from different rounds aren't comparable.
- A category that has stopped goes on bidding against its rivals for what fits it.
- An item isn't listed as contested for a bid that was outvoted, or for a rival that comes to want
  it after the round in which it was added. Rejecting it frees it for that rival.
- A bid stands unless it's outvoted. So if `max_rounds` ended the run just before a contest, its
  item is `finished`, `full` or `out_of_rounds`. With the last two, the category's reason for
  stopping may still be `rivals`.
- `outvoted` names each rival whose bid has the winning ratio, even one that was outvoted itself.
