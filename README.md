# kindred
A Stet package that grows a few seed items into the category they suggest. Given copper, zinc and
tin, and some lists of words, it proposes more metals and stops before it reaches the colors.

## How it chooses
An item's *company* in a context is the share of the context's other items that are members of the
category. In each round, all categories take these steps at once:

1. **Set a bar,** at 40% of the members' own average company (`strictness`).
2. **Pick contexts.** A context is picked if the company that it offers reaches the bar, and it lists
   more members than items that rivals hold. It also has to list 2 members (`min_members`), or as
   many as any context does.
3. **Bid** for each item that 2 picked contexts list (`min_support`), unless it's banned, a rival
   holds it, or the category or a rival has contested it.
4. **Settle with rivals.** A bid is dropped if a rival's has 3 times as many contexts
   (`winning_ratio`). If rivals' bids still stand, the item is contested, and set aside for good.
5. **Score** the items that were won: their total company in all of their contexts, divided by one
   more than the number of those contexts. A word such as "etc", which is everywhere, scores badly.
6. **Admit** those whose scores reach the bar, the best first and ties by name, until the category has
   grown by 50% (`growth_percent`, rounded up) or has `max_additions`.

It ends when a round would change nothing, or after `max_rounds`.
