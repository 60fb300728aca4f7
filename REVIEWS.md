# Reviews

## 2027-01-09, at e985601
**No bug found.** Every answer that I saw follows README.md's rules.

### What I tried
All of it went through a separate program that had added the package.
- 1,200 random corpora, each with eight calls that accept, ban, finish or reopen, against a new
  exact model written from README.md. They had repeated lists, ties, odd names (empty, NUL, line
  breaks, accents) and options at both ends of their ranges. Additions, contests, reasons, verdicts,
  near misses and which calls were refused all agreed. Each request, saved as JSON and read back,
  gave the same additions and contests.
- README.md's example, planted categories with and without noise, and the gaps that the notes name.
- Up to 4 million appearances and 2,000 categories, changing one thing at a time: the options, one
  seed or three, one exclusive group or every pair, and many common words.

### For the owner to decide
These follow the rules as written, but could hurt a user. The worst is first. Options are the
defaults.

1. **One short list can stop a category before it starts.** Five lists each have copper, zinc, tin
   and the same 47 other metals. From the first three, all 47 are added. Add a sixth list, "copper
   zinc", and none is. The short list lifts the bar over what the long ones offer, so the category
   stops as `exhausted`, with no near misses, as if there were nothing more to find. `min_members:
   1` doesn't help, and `strictness: 20` does. README.md doesn't warn of this.
2. **Categories with one seed and no rivals can take gigabytes.** 500 of them, with `max_additions:
   10`, took 18 s and 5.1 GB. The corpus had 717,000 appearances, among them two lists of all
   100,000 items. With three seeds each, they took 0.14 s and under 0.1 GB. For 200 it was 2.3 GB,
   so a few thousand would run out of memory. README.md doesn't warn of this.
3. **A ban from all categories takes an item out of a finished one, and no call puts it back.** In
   TICKET.md's lists, finish metals and ban iron from all. Metals loses iron without a word, and
   accepting it again is refused. The way back is to edit the request, or to keep the earlier
   expansion. This bears on the open question in NOTES.md.
4. **After finishing, a rejection leaves what rested on the item.** In the same lists, reject gold
   from colors, finish metals and reject gold from metals. Silver stays, though it only came in
   through gold, and it has no trace left to show that. The ticket asks for this, but SPEC.md's rule
   on rejecting may lead a user to expect otherwise.
5. **`min_members: 2` also stops categories in lists that aren't sparse.** You've settled the
   default, but README.md only warns of sparse lists. With 2,000 lists for each of eight categories
   with no rivals, no stray entries but "etc", and the commonest item as the only seed, two of the
   eight stopped after one addition, where the others found about 475. A repeated list can do it
   too. From copper and zinc, the lists "copper zinc", "copper iron" and "zinc iron" give iron.
   Repeat the first under another name, and they give nothing, as `exhausted`.
6. **An option that's out of range panics,** as `strictness: 101` does. README.md says so, but rule
   8 in NOTES.md promises that a bad request never panics.

Two limits that you've already accepted are as described. A lone category drifts through lists of
everything, and data that trickles is slow: 8,000 rounds took 6 s, and 32,000 took 109 s.
