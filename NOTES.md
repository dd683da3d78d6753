# Notes

## Open questions
- **Does the pointer enter a region that it crosses between two samples?** We say no: it's in a region when a sample is, as with a browser's own hover events. A straight line between two restored samples can clip a corner that the original line missed.
- **Is the error limit a distance, or a limit on each axis?** We take it as the straight-line distance, which is the stricter reading.
- **What preserves a hesitation?** The spec gives no test for it. We keep every time exact and every rest still (rule 4). A drift that's smaller than the error limit may still come back as a rest.

## Rules that must always hold
1. Every sample comes back at its original time, and every click comes back as a click, at its exact position.
2. No sample comes back farther from where it was than the error limit.
3. The pointer enters the answer regions in exactly the original order.
4. Where the pointer rested, it still rests.
5. A fitted movement is kept only if it saves more bits than it costs.
6. Damaged bytes never crash the program that reads them, and are refused.

## Other rules
