# Notes

## Open questions
There are none.

## Rules that must always hold
1. Nothing that I recorded is ever changed or lost, and I can get every outline back exactly as I drew it.
2. Split pieces keep their parent, and a merged region keeps all of its parents.
3. No region is its own ancestor.
4. When the overlap is ambiguous or the alignment is poor, the link waits for a conservator.
5. A conservator's decision stands until a conservator changes it.
6. A region counts as repaired only if a conservator marked it so. Its absence proves nothing.
7. When a region overlaps earlier damage of its kind, from any survey, it descends from that damage, or a link on the way waits, or a conservator's rejection has answered it.
8. Damage that is missing from one survey is never taken to have gone.
9. No link holds by itself beside a stray landmark.
10. No automatic link into a region gives it an ancestor that I rejected as its parent.
11. What a dated repair puts in doubt doesn't depend on when I typed it in.
12. Nothing on or beyond a photograph's horizon is ever given a place on the object.
13. Under either mapping, no link holds by itself where the alignment is poor or unchecked.
14. A suggestion, once I register it, is accepted and gives just the error that it promised.
15. After a survey's date is corrected, the automatic links are just those that I'd have had if it had been imported with that date. The exception is a link that rule 18 holds back, and what hangs on it, until I accept it.
16. A survey's tolerance changes only when I give a new one.
17. No damage continues across its own or an ancestor's repair unless I accept that link.
18. Two regions that I rejected are never linked to each other unasked, in either direction.

## Other rules
- Surveys are ordered by their latest dates, and those of one date by when they were imported. An older survey can be imported later, and the links around it are redone. Redating a survey doesn't count as importing it, for that order or for an undated repair.
- A refused date names every accepted link that it would turn round, or if there's none, every repair that it would pass. Only the acceptances and repairs that still stand count.
- While a rejection's two surveys are the other way round, `redate` prints its link as dropped. It counts in full again if they're swapped back, whatever was decided of the opposite link.
- An outline is a closed polygon, and all that it winds around is inside it. One that encloses no area is refused, so a crack has to be outlined and not drawn as a line.
- "Exactly as drawn" means the same points in the same order, as 64-bit floats. A number's spelling isn't kept, so 1.50 comes back as 1.5.
- A survey with an unknown field is refused, and so is one whose landmarks are fewer than three or lie in a line, or that reaches more than a billion from the origin.
- Ids are compared exactly. Kinds are compared whatever their case.
- Landmarks with exactly the same image position, or the same shared one, don't check each other. The error is the larger of those with and without the repeats. A landmark's own miss leaves out all that repeat it, and is the larger of those with and without the others' repeats.
- A stray landmark that's listed twice is named under both of its numbers. A miss within a billionth of twice the tolerance isn't stray, and distances within a billionth of each other are tied.
- A `mapping` of `null` is refused, like any other value that isn't one of the two names. So is a `tolerance` of `null`.
- Landmarks fix a single perspective mapping only if some four have no three in a line, in the image and likewise on the object, and the best fit doesn't map them all onto a line.
- "Beyond the horizon" is the side away from the landmarks. A point is on the horizon if it's no further from it than a millionth of the way to the landmarks' center.
- A refusal names every region that reaches the horizon. If the horizon runs among the landmarks themselves, neither side is the object's, so it names no region.
- A suggestion keeps the tolerance, and goes by the overall error alone. Some regions may still be poorly aligned under it. It leaves out one listing of a landmark, and not that landmark's repeats.
- An alignment's error counts as at least a tenth of its tolerance, and matches are looked for no further than five tolerances on each side.
- A region with no match isn't said to have appeared if it, any region of the survey before, or any older region of its kind is poorly aligned. It has no link to decide on, so it isn't listed as pending.
- Every region is looked for in every later survey, and the most recent surveys get the first claim.
- If a region's links to the surveys in between are all rejected, it has no successor, so a link that waited as older damage is matched afresh and may hold by itself.
- A link to older damage puts other links in doubt, as any waiting link would. A still older region with no successor then waits too, as "a more recent region fits too", and isn't asked about if it's of another kind.
- A conservator can accept or reject any two regions of different surveys, proposed or not, and the latest decision counts. Deciding one link doesn't settle its rivals.
- A rejection carries over to the child's descendants along links that hold or wait. The rejected parent isn't proposed for them, unless one overlaps a further tenth of it. If the rejected pair hadn't been proposed, that's any tenth.
- A rejection doesn't answer for a region whose link to the rejected parent still waits, since it isn't an ancestor yet.
- A repair puts no link in doubt through a link that still waits, since its region isn't an ancestor yet. So accepting one link can make a later one wait.
- Only the region that was marked is called repaired. Marking it without a date changes no link, and a region that has children still shows them. To give a repair a date or change it, reopen the region and mark it again.
- A history says "not seen" of a survey only if no chain of links that hold or wait reaches it.
- An archive is damaged if a line can't be read, is out of sequence or holds an entry that would be refused. That's reported, and the archive is never written to.
