# Reviews

## 2027-01-07, of 86b6a46

**No bug was found.** All of this went through the built command:

- 1,500 random histories of imports, new dates, decisions and repairs. Each refusal of a date, each
  change's printed links and rule 7 were checked. At the end, the links were compared with those of an
  archive that was imported with the latest dates.
- 10,000 pairs of outlines, with hairline cracks, combs, spirals and ones that cross themselves. Every
  share was within 1.5 points of a sampled figure.
- 6,000 turned, mirrored and angled views, some with a misplaced, swapped or repeated landmark. None
  gave a wrong link or a false "appeared", and all 1,630 suggestions gave the error that they promised.
- Odd dates, ids, kinds and JSON. An archive that was cut short, doubled, piped in, reached through a
  link, or changed by 60 commands at once.
- 300 surveys, outlines of 20,000 points, and a split into 2,000 pieces. Each took under a second.

### For the owner to decide

These follow README.md and NOTES.md, but could mislead a conservator. Each was seen. The worst are
first. In 1 to 3, every survey has one stain `p`, in the same place.

1. **A new date can join two regions that you said were different.** With `a` in 2000 and `b` in
   2005, `reject a/p b/p` and then `redate a 2010-01-01`. Now `b/p -> a/p` is linked, nothing waits,
   and `history` shows no sign of the rejection. Should that link wait? It's an open question in
   NOTES.md.
2. **One survey in between cancels a repair's doubt.** With `b` in 1990, `a` in 2000 and `c` in 2010,
   `repair a/p --date 2005-01-01` makes the link to `c/p` wait. After `redate b 2003-01-01`, the stain
   continues from 2000 to 2010 unasked, since a repair isn't inherited. Should a link across the
   repair's date still wait?
3. **A rejected parent can become an ancestor unasked.** With those three surveys, `reject a/p c/p`,
   `accept b/p c/p` and `redate b 2005-01-01`. Now `a/p -> b/p` is automatic, so `c/p` descends from
   `a/p`. Rule 10 only covers the link into `c/p`, which was accepted before that was so.
4. **A rejection can hide a new overlap with a large region.** A stain of 500 by 500 is rejected as
   the parent of a neighbor that doesn't touch it. That neighbor grows until 54% of it lies on the old
   stain. The link, which had been waiting, is dropped, as that's only 5% of the old stain.
5. **Three landmarks that are each measured twice pass as checked.** With each pair 0.1 apart and one
   pair 300 out, the alignment is "good: error 0.03". An unchanged stain is "not seen since", its twin
   has "appeared", and `pending` is silent.
6. **A long crack is linked across a stray landmark,** despite rule 9. A crack of four corners ran
   right over a landmark that's missed by 8, with a tolerance of 2. `pending` names nothing.
7. **`history` says "not seen" of a badly aligned survey, with no warning.** Two swapped landmarks
   gave an error of 102, and the stain was there. Neither `history` nor `status` of the earlier survey
   mentions the alignment, though `pending` does.
8. **The default tolerance is unsafe if the shared units are meters.** On a panel 1 m wide, two stains
   of 10 cm that were 35 cm apart were linked at "100% and 100%", under a "good" alignment.
9. **Some damage to an archive goes unnoticed, and some locks you out.** After a changed digit,
   `original` prints the changed outline. After a lost last line, its number is used again. After a
   last line that's cut short, not even `original` answers for the whole entries before it.

Smaller things:

- A change replaces the archive's file, so a hard link to it keeps the old contents.
- A `--note` that isn't UTF-8 is saved with U+FFFD in place of the bad bytes, and isn't refused.
- Time grows with the square of the regions that have no successor. For 10 surveys of 5,000 scattered
  flakes, `status` took 15 seconds. It took 12 for 20 surveys of 500 close regions, all poorly aligned.
