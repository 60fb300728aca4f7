# Notes

## Open questions
None.

## Rules that must always hold
1. No item is in two categories that I declared exclusive, whatever I accept.
2. An item that rivals contested is set aside for good, and none of them gets it in a later round.
3. Every addition has several supporting contexts. Each of them really lists it beside a seed, an
   accepted item or an addition from an earlier round, so I can trace it back to what I gave.
4. Rejecting an item gives the same result as if I had banned it from the start, beside my other
   decisions that still stand.
5. An item whose ban still stands is never proposed, not even as a near miss.
6. The reason that I'm given for a category's stopping is the true one.
7. The order in which I list things never decides who gets an item, or how it ranks.
8. Every call ends, and a bad request gets a `Problem`, never a panic. An option outside its range
   panics as it's built, before there's any request to refuse.
9. No context supports an addition or a side of a contest if, as that round began, it listed more
   than half of the members of one of that category's rivals.
10. A category only contests or outvotes for an item that reaches its own bar in that round.
11. What I'm told about an item is true, and agrees with the additions, the contests and the reason
    for stopping.
12. Any series of decisions gives the same expansion as a fresh request with just those that still
    stand.
13. An accepted item acts just as a seed would have, from the start.
14. A finished category gains or loses an item only when I accept it into that category, or reject
    it from there. A ban from all categories takes it out too, as a rejection from each would.
15. A program that imports the package can be released.
16. If a small category's usable contexts support some item, so do the contexts that it picks.
17. Whether I declare the same rivals in pairs or in groups never changes an answer.

## Other rules that a user would notice
- Categories are rivals only if an exclusive group names both. A group of one does nothing.
- A request is refused if two categories have the same name, a group, a ban or `finished` names no
  category, a category has no seeds, or a seed is unknown, is banned from its category or is also a
  rival's seed.
- It's also refused if an acceptance names no category, or its item is unknown, is a rival's seed,
  is banned from that category or from all, or is also accepted for a rival. A call that makes
  decisions is refused if the request that it leaves would be.
- Accepting an item that a finished rival has accepted is refused as `accepted_by_rivals`, unless
  the same call rejects it from that rival.
- A decision that was overruled is gone, and doesn't come back when the later one is overruled too.
- An expansion's request keeps decisions in the order in which I made them. It leaves out a repeated
  acceptance, and one of a category's own seed, even if they came in my request.
- Finishing accepts a category's additions in their ranked order. A request may name a finished
  category twice, and reopening removes both.
- A ban on an item that the corpus lacks is allowed, and so is rejecting an item that wasn't added.
- A banned item still counts in its contexts, as a non-member. A category doesn't contest an item
  that it's banned from, so a rejection can settle a contest.
- A context with only one item is ignored, though that item may still be a seed.
- Two contexts with different names count as two supports, even if they list the same items.
- Additions are ranked by round before score, since scores from different rounds aren't comparable.
- A category that has stopped, is full or is finished goes on bidding against its rivals for what
  fits it.
- If a finished category's bid stands, the item's verdict is `finished`, whatever the limits are.
- A contest between categories that aren't its rivals leaves an item free to a category. So if that
  item is under its bar, it counts under `poor_fit`, and not `rivals`.
- An earlier round stands against a later rival, and the item isn't listed as contested. Rejecting it
  frees it for the rival.
- The winning ratio wins outright, so an item isn't listed as contested for a bid that was outvoted.
- A rejection is from one category, and the others may still take the item.
- `max_rounds` is the only limit on data that trickles. `round_limit` looks just one round ahead, so
  it isn't given for a category that would only have grown after that.
- A bid stands unless it's outvoted. So if `max_rounds` ended the run just before a contest, its
  item is `finished`, `full` or `out_of_rounds`. With the last two, the category's reason for
  stopping may still be `rivals`.
- `outvoted` names each rival whose bid has the winning ratio, even one that was outvoted itself.
- A category's accepted items and additions count toward the three members that make it small.
- `min_members` is 2 by default, even though sparse lists may then stop a category early.
