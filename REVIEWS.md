# Reviews

## 2027-01-09, at e985601
**No bug found.** Every answer that I saw follows README.md's rules.

### What I tried
All of it went through a separate program that had added the package.
- 1,200 random corpora, each with eight calls that accept, ban, finish or reopen, against a new
  exact model written from README.md. They had repeated lists, ties, odd names (empty, NUL, line
  breaks, accents) and options at both ends of their ranges. Additions, contests, reasons, verdicts,
  near misses and which calls were refused all agreed. Each request, saved as JSON and read back,
  gave the same additions and contests.
- README.md's example, planted categories with and without noise, and the gaps that the notes name.
- Up to 4 million appearances and 2,000 categories, changing one thing at a time: the options, one
  seed or three, one exclusive group or every pair, and many common words.

### For the owner to decide
These follow the rules as written, but could hurt a user. The worst is first. Options are the
defaults.

1. **One short list can stop a category before it starts.** Five lists each have copper, zinc, tin
   and the same 47 other metals. From the first three, all 47 are added. Add a sixth list, "copper
   zinc", and none is. The short list lifts the bar over what the long ones offer, so the category
   stops as `exhausted`, with no near misses, as if there were nothing more to find. `min_members:
   1` doesn't help, and `strictness: 20` does. README.md doesn't warn of this.
2. **Categories with one seed and no rivals can take gigabytes.** 500 of them, with `max_additions:
   10`, took 18 s and 5.1 GB. The corpus had 717,000 appearances, among them two lists of all
   100,000 items. With three seeds each, they took 0.14 s and under 0.1 GB. For 200 it was 2.3 GB,
   so a few thousand would run out of memory. README.md doesn't warn of this.
3. **A ban from all categories takes an item out of a finished one, and no call puts it back.** In
   TICKET.md's lists, finish metals and ban iron from all. Metals loses iron without a word, and
   accepting it again is refused. The way back is to edit the request, or to keep the earlier
   expansion. This bears on the open question in NOTES.md.
4. **After finishing, a rejection leaves what rested on the item.** In the same lists, reject gold
   from colors, finish metals and reject gold from metals. Silver stays, though it only came in
   through gold, and it has no trace left to show that. The ticket asks for this, but SPEC.md's rule
   on rejecting may lead a user to expect otherwise.
5. **`min_members: 2` also stops categories in lists that aren't sparse.** You've settled the
   default, but README.md only warns of sparse lists. With 2,000 lists for each of eight categories
   with no rivals, no stray entries but "etc", and the commonest item as the only seed, two of the
   eight stopped after one addition, where the others found about 475. A repeated list can do it
   too. From copper and zinc, the lists "copper zinc", "copper iron" and "zinc iron" give iron.
   Repeat the first under another name, and they give nothing, as `exhausted`.
6. **An option that's out of range panics,** as `strictness: 101` does. README.md says so, but rule
   8 in NOTES.md promises that a bad request never panics.

Two limits that you've already accepted are as described. A lone category drifts through lists of
everything, and data that trickles is slow: 8,000 rounds took 6 s, and 32,000 took 109 s.

## 2027-01-09, at cf98349
**Two bugs.** A program that imports the package can't be released, and many exclusive pairs take
minutes. I saw no answer that breaks README.md's rules.

### Bugs
1. **A program that calls `expand` can't be released.**
   - **Input:** in a new folder, run `stet new . tool` and `stet add PATH/TO/THIS/FOLDER
     words/kindred`. Empty src/ and test/, save README.md's example as src/main.stet, commit, and
     run `stet release`. This was with Stet 20270105-b000e3838.
   - **Right answer:** out/main is built. SPEC.md asks for a package that other programs import, and
     a release is how they ship. The same steps work with a caller of `stet new`'s sample package.
   - **What it did:** after 90 s it built nothing, and said `release: FAILED: 3 claims aren't
     proved`. They're in the caller's deps/words.kindred/, at growth.stet:369,
     proofs/kindred.stet:46 and report.stet:231. `--thorough` doesn't help. A caller that only
     indexes one list and calls `expand` fails in the same way, and fails `stet prove --thorough`.
   - **What passes:** the caller's `stet run`, `stet build`, `stet test` and `stet prove deps`, and
     this package's own `stet release`. So the gate doesn't see it, and the toolchain may share the
     blame. `stet add` leaves out proofs/found/, but copying that into the caller didn't help, and
     the package proves here without it.
2. **Rivals that are declared in pairs take minutes, where the same rivals in groups take seconds.**
   - **Input:** the corpus is test/large.stet's `planted_lists(1000, 100, 400)`, with 4 million
     appearances. There are 1,000 children, named "c/", with seeds "c/0", "c/1" and "c/2". Each ten
     have a parent, whose seeds are their first seeds. Any two categories are rivals, but for a
     parent and its own child. Pairs are the plain way to say "all but these", and it takes 603,450.
     It can also be said in 102 groups: the children, the parents, and each parent with the other
     parents' children. Options are the defaults.
   - **Right answer:** about the same time either way, as the rivals, additions and contests are the
     same. Pairs aren't among the things that README.md calls costly.
   - **What it did:** `expand` took 126 s with pairs, against 11 s with groups, after `stet build`.
     One `reject` then took 178 s more. With 500 children it was 37 s against 5 s, and with 250, 8 s
     against 2 s. With no parents and 30% stray entries, 1,000 took 42 s against 7 s.

### What I tried
All of it went through separate programs that had added the package.
- Releasing, proving and testing a caller, and building it for JavaScript, which gave the same
  answers. So did 32 tasks that decided on one expansion at once. 3,000 decisions in a row took no
  more memory than a few, and reading a saved request refused an option that was out of range.
- 900 random corpora of up to about 1,200 lists, with common words, shared list names and rivals in
  chains or pairs, each before and after finishing a category. A new exact model agreed on every
  score, support, `via`, contest, trace, verdict and near miss, and on their order.
- Real text: 20,000 source files, with phrases, lines or whole files as the contexts. That's up to
  17 million appearances, and the slowest run took 51 s.
- Times for parents with children, one-seed rivals, near misses among common words, and long names.

### For the owner to decide
These follow the rules as written, but could hurt a user. The worst is first. Options are the
defaults.

1. **A rival doesn't stop drift through lists that miss one of its two seeds.** Take two lists of
   "copper zinc tin iron lead", two of "red blue green pink brown", and six of all those but blue.
   Metals has seeds copper, zinc and tin, and its rival, colors, has red and blue. Metals gets
   brown, green and pink, and colors gets nothing. You allowed exactly half, but README.md offers a
   rival as the remedy, with no such warning.
2. **Real text can drift very far, even with rivals.** With lines of source code as the contexts and
   seven rivals, sin, cos and tan grew by 117,523 words. With phrases such as "a _ c" they grew by
   605, and the months by 8. README.md doesn't say which kinds of context suit the package.
3. **A rival with one seed contests what doesn't fit it,** since its first bar is 0. Five lists are
   "copper zinc nickel", twenty are "red blue green", and two have red, nickel and 50 other words
   each. Metals has seeds copper and zinc. If colors has red and blue, metals gets nickel. With red
   alone, nickel is set aside for good. In the phrases above, eight one-seed rivals set aside 3,723
   words, against none with three seeds each.
4. **Lists with the same name are merged, which only a comment in kindred.stet says.** Two lists
   named "See also" are "copper zinc iron" and "red green gold". Two others are "copper zinc iron"
   and "copper zinc green". From copper and zinc, green is added first, though only one list has it
   beside a metal. With different names, only iron is added.
5. **Two slips in a request pass without a word.** Rejecting "Nickel" succeeds and leaves nickel in,
   though accepting a misspelled item is refused. `exclusive: [["metals"], ["colors"]]` makes no
   rivals, so both get gold in TICKET.md's lists. NOTES.md allows both.
6. **Long context names multiply memory.** Three lists of 10,000 words, each named by its own text
   so that repeats would merge, took 2.5 GB. With short names they took 15 MB.
