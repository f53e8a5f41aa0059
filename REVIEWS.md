# Reviews

## 2027-01-07, of 86b6a46

**No bug was found.** All of this went through the built command:

- 1,500 random histories of imports, new dates, decisions and repairs. Each refusal of a date, each
  change's printed links and rule 7 were checked. At the end, the links were compared with those of an
  archive that was imported with the latest dates.
- 10,000 pairs of outlines, with hairline cracks, combs, spirals and ones that cross themselves. Every
  share was within 1.5 points of a sampled figure.
- 6,000 turned, mirrored and angled views, some with a misplaced, swapped or repeated landmark. None
  gave a wrong link or a false "appeared", and all 1,630 suggestions gave the error that they promised.
- Odd dates, ids, kinds and JSON. An archive that was cut short, doubled, piped in, reached through a
  link, or changed by 60 commands at once.
- 300 surveys, outlines of 20,000 points, and a split into 2,000 pieces. Each took under a second.

### For the owner to decide

These follow README.md and NOTES.md, but could mislead a conservator. Each was seen. The worst are
first. In 1 to 3, every survey has one stain `p`, in the same place.

1. **A new date can join two regions that you said were different.** With `a` in 2000 and `b` in
   2005, `reject a/p b/p` and then `redate a 2010-01-01`. Now `b/p -> a/p` is linked, nothing waits,
   and `history` shows no sign of the rejection. Should that link wait? It's an open question in
   NOTES.md.
2. **One survey in between cancels a repair's doubt.** With `b` in 1990, `a` in 2000 and `c` in 2010,
   `repair a/p --date 2005-01-01` makes the link to `c/p` wait. After `redate b 2003-01-01`, the stain
   continues from 2000 to 2010 unasked, since a repair isn't inherited. Should a link across the
   repair's date still wait?
3. **A rejected parent can become an ancestor unasked.** With those three surveys, `reject a/p c/p`,
   `accept b/p c/p` and `redate b 2005-01-01`. Now `a/p -> b/p` is automatic, so `c/p` descends from
   `a/p`. Rule 10 only covers the link into `c/p`, which was accepted before that was so.
4. **A rejection can hide a new overlap with a large region.** A stain of 500 by 500 is rejected as
   the parent of a neighbor that doesn't touch it. That neighbor grows until 54% of it lies on the old
   stain. The link, which had been waiting, is dropped, as that's only 5% of the old stain.
5. **Three landmarks that are each measured twice pass as checked.** With each pair 0.1 apart and one
   pair 300 out, the alignment is "good: error 0.03". An unchanged stain is "not seen since", its twin
   has "appeared", and `pending` is silent.
6. **A long crack is linked across a stray landmark,** despite rule 9. A crack of four corners ran
   right over a landmark that's missed by 8, with a tolerance of 2. `pending` names nothing.
7. **`history` says "not seen" of a badly aligned survey, with no warning.** Two swapped landmarks
   gave an error of 102, and the stain was there. Neither `history` nor `status` of the earlier survey
   mentions the alignment, though `pending` does.
8. **The default tolerance is unsafe if the shared units are meters.** On a panel 1 m wide, two stains
   of 10 cm that were 35 cm apart were linked at "100% and 100%", under a "good" alignment.
9. **Some damage to an archive goes unnoticed, and some locks you out.** After a changed digit,
   `original` prints the changed outline. After a lost last line, its number is used again. After a
   last line that's cut short, not even `original` answers for the whole entries before it.

Smaller things:

- A change replaces the archive's file, so a hard link to it keeps the old contents.
- A `--note` that isn't UTF-8 is saved with U+FFFD in place of the bad bytes, and isn't refused.
- Time grows with the square of the regions that have no successor. For 10 surveys of 5,000 scattered
  flakes, `status` took 15 seconds. It took 12 for 20 surveys of 500 close regions, all poorly aligned.

## 2027-01-07, second review, of 9486d27

**One bug was found, and it's of speed.** No entry was lost, and no link broke the written
rules. This review looked where the first didn't, all through the built command:

- The questions, in 1,000 random histories with turned, mirrored and angled views. 12,000 traced spots
  were compared with the true outlines, and 13,000 `--as-of` answers with those given at the time. Each
  continuation, split, merge, family and "not seen" was compared with the printed links.
- Long archives: 1,000 surveys, 9,500 decisions, 200 corrections, and 100 surveys of touching regions.
  No question took over 6 seconds. Ten surveys of 200 crossing cracks took 7.
- Outlines traced pixel by pixel, of up to 27,000 points, and refusals that name 600 regions or links.
- A save that fails for lack of room, a full output, the archive's owner and permissions, CRLF lines,
  a survey file given as the archive, negative spots, and ids with a dash, a slash or Persian letters.

### Bug: one finely traced crack takes minutes if it runs level

This writes six surveys of one crack, 1 m long and traced at every second pixel, with 10 pixels to
the millimeter. The `upright` files are the same, with the two shared axes swapped.

```python
import json, math
for n in range(6):
  y = lambda x: round(3000 + 2 * math.sin(x * x + n))
  top = [[x, y(x)] for x in range(0, 10000, 2)]
  outline = top + [[x, v + 8] for x, v in top[::-1]]
  for name, turn in ("level", 1), ("upright", -1):
    marks = [{"image": [x, v], "shared": [x / 10, v / 10][::turn]} for x in (0, 10000) for v in (0, 6000)]
    marks[0]["shared"] = [0.5, 0.5]
    json.dump({"id": f"s{n}", "date": f"{2000 + n}-01-01", "registration": {"landmarks": marks},
      "regions": [{"id": "c", "kind": "crack", "outline": outline}]}, open(f"{name}{n}.json", "w"))
```

Import each set into an archive of its own, in order, and ask for `status`.

- **Right:** both take a second or so. They're the same crack, and both get the same five links.
- **Seen:** the upright imports took 1 second in all, and `status` 0.15. The level ones took over
  5 minutes, of which the sixth took 111 seconds, and `status` took 62.

A panel's cracks follow its grain, so they're often level, and a tracing tool gives this many points.
A wandering crack of 24,000 pixel steps took 31 seconds for just two surveys, against 0.3 upright.
README.md admits to this cost, but only as far as 10 seconds, and every later command that works out
links pays it again.

### For the owner to decide

These are in addition to the nine above. Each was seen. The worst are first.

10. **A correction that leaves out the tolerance sets it back to 2.** A survey with a tolerance of 0.2
    was "poor: error 1.00", and its link waited. Registering the very same landmarks, with no
    `tolerance`, made it "good: error 1.00, tolerance 2", and the link automatic. README.md says
    this of the mapping, but not of the tolerance. Should a correction keep the survey's own?
11. **An angled photograph can pass as good far from its landmarks.** Four affine landmarks span
    100 mm, and the scale changes by 0.4% across them. The alignment is "good: error 0.40", but an
    unchanged crack 350 mm beyond them is misplaced by 8. It's "not seen since", its twin has
    "appeared", and `pending` is silent. README.md does say to spread the landmarks around the damage.
12. **Two surveys can disagree about the shared coordinates unnoticed.** One measures y down and the
    other up, so landmark "A" is at `[0, 0]` in one and `[0, 100]` in the other. Both are "good", the
    unchanged stain has "appeared", and `pending` is silent. Should landmarks of one name have to agree?
13. **A repair may be dated in the future, and then puts nothing in doubt.** After `repair a/p --date
    2105-01-01`, a slip for 2015, the region is "marked repaired". A stain in its place in 2020 is
    linked unasked, though with no date at all it would have waited.
14. **A crack that's drawn as a bent line is taken for an area.** NOTES.md says that a crack can't be
    drawn as a line, but `[[100,100],[300,100],[300,300]]` is accepted, as a triangle. `trace 250 150`
    finds it "here", 50 from the line, and a separate crack inside the bend is linked to it unasked.
15. **A misspelled kind makes a split piece new damage.** A stain splits in two, and one piece is typed
    as "stains". It lies wholly on the old stain, but has "appeared", and nothing waits.
16. **Specks that don't touch are linked at "100% and 100%".** Two losses of 1 mm, 1.5 mm apart, were
    linked unasked under errors of 1.5 and the default tolerance. This is 8, in millimeters.
17. **`pending` can hide a repair.** Where new damage half covers a repaired region, the link waits "as
    the outlines only partly overlap", and the line says nothing of the repair.

Smaller things:

- If `--by` or `--note` is given twice, the first is dropped without a word.
- `log` dates entries in UTC, so one made in the evening in Hawaii has the next day's date.
- `log` prints a note's line breaks and tabs as U+FFFD, and no command prints that note as it was typed.
- The Turkish kinds "kırık" and "KIRIK" count as different, though only their case is. Their link waits.
