# Notes

## Open questions
- **Should a corrected registration redo the links?** Here it does, for the links that the library made. A conservator's decisions stand, and the earlier links can still be looked up.
- **How is a survey that was imported by mistake taken back?** The spec has no way, so it stays. Its links can be rejected and its registration corrected, but not its date or its outlines.

## Rules that must always hold
1. Nothing that I recorded is ever changed or lost, and I can get every outline back exactly as I drew it.
2. Split pieces keep their parent, and a merged region keeps all of its parents.
3. No region is its own ancestor.
4. When the overlap is ambiguous or the alignment is poor, the link waits for a conservator.
5. A conservator's decision stands until a conservator changes it.
6. A region counts as repaired only if a conservator marked it so. Its absence proves nothing.
