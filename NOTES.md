# Notes

## Rules that must always hold
1. Nothing that I recorded is ever changed or lost, and I can get every outline back exactly as I drew it.
2. Split pieces keep their parent, and a merged region keeps all of its parents.
3. No region is its own ancestor.
4. A link waits for a conservator if the overlap is ambiguous, if the alignment is poor or unchecked under either mapping, or if it's beside a stray landmark.
5. A conservator's decision stands until a conservator changes it. Two regions that I rejected are never linked to each other unasked, in either direction, and no automatic link into a region gives it an ancestor that I rejected as its parent.
6. Damage that is missing from a survey is never taken to have gone. A region counts as repaired only if a conservator marked it so.
7. When a region overlaps earlier damage of its kind, from any survey, it descends from that damage, or a link on the way waits, or a conservator's rejection has answered it.
8. No damage continues across its own or an ancestor's repair unless I accept that link. What a dated repair puts in doubt doesn't depend on when I typed it in.
9. Nothing on or beyond a photograph's horizon is ever given a place on the object.
10. A suggestion, once I register it, is accepted and gives just the error that it promised.
11. A survey's tolerance changes only when I give a new one.
12. After a survey's date is corrected, the automatic links are just those that I'd have had if it had been imported with that date. The exception is a link that waits because I rejected the opposite one, and what hangs on it, until I accept it.

## Other rules

### Surveys
- An outline is a closed polygon, and all that it winds around is inside it. One that encloses no area is refused.
- "Exactly as drawn" means the same points in the same order, as 64-bit floats. A number's spelling isn't kept, so 1.50 comes back as 1.5.
- A survey is refused if it has an unknown field, a `mapping` or a `tolerance` of `null`, or landmarks that are fewer than three or lie in a line, or if it reaches more than a billion from the origin.
- Ids are compared exactly. Kinds are compared whatever their case.
- An archive is damaged if a line can't be read, is out of sequence or holds an entry that would be refused. That's reported, and the archive is never written to.

### Alignment
- Landmarks with exactly the same image position, or the same shared one, repeat each other and don't check each other. The error is the larger of those with and without the repeats. A landmark's own miss leaves out all that repeat it, and is the larger of those with and without the others' repeats.
- A stray landmark that's listed twice is named under both of its numbers. A miss within a billionth of twice the tolerance isn't stray, and distances within a billionth of each other are tied.
- Landmarks fix a single perspective mapping only if some four have no three in a line, in the image and likewise on the object, and the best fit doesn't map them all onto a line.
- "Beyond the horizon" is the side away from the landmarks. A point is on the horizon if it's no further from it than a millionth of the way to the landmarks' center.
- A refusal names every region that reaches the horizon. If the horizon runs among the landmarks themselves, neither side is the object's, so it names no region.
- A suggestion keeps the tolerance, and goes by the overall error alone. Some regions may still be poorly aligned under it. It leaves out one listing of a landmark, and not that landmark's repeats.
- Matches are looked for no further than five tolerances on each side.

### Links
- Every region is looked for in every later survey, and the most recent surveys get the first claim.
- A region with no match isn't said to have appeared if it, any region of the survey before, or any older region of its kind is poorly aligned. It has no link to decide on, so it isn't listed as pending.
- A link to older damage puts other links in doubt, as any waiting link would. A still older region with no successor then waits too, as "a more recent region fits too", and isn't asked about if it's of another kind.
- A history says "not seen" of a survey only if no chain of links that hold or wait reaches it.

### Decisions, repairs and dates
- A conservator can accept or reject any two regions of different surveys, proposed or not. Deciding one link doesn't settle its rivals.
- If a region's links to the surveys in between are all rejected, it has no successor, so a link that waited as older damage is matched afresh and may hold by itself.
- A rejection carries over to the child's descendants along links that hold or wait. The rejected parent isn't proposed for them, unless one overlaps a further tenth of it. If the rejected pair hadn't been proposed, that's any tenth.
- A link that still waits makes no ancestor. So a rejection doesn't answer for a region through it, and a repair puts nothing in doubt through it. Accepting one link can therefore make a later one wait.
- Marking a region repaired without a date changes no link, and a repaired region that has children still shows them. To give a repair a date or change it, reopen the region and mark it again.
- Redating a survey doesn't count as importing it after an undated repair.
- A refused date names every accepted link that it would turn round, or if there's none, every repair that it would pass.
- While a rejection's two surveys are the other way round, `redate` prints its link as dropped. It counts in full again if they're swapped back, whatever was decided of the opposite link.
