# Notes

## Open questions
SPEC.md is a brief, so these were decided here. Each is the owner's to overrule.
- **Who is paid when two claims overlap?** The one filed first keeps the shared minutes. The service can't know which is true.
- **May rounding up pay for more minutes than the clock shows?** Yes, if the contract says so, even for back-to-back visits in two homes. But it never gives back time that was lost to an overlap.
- **How is a worker known across providers?** By a number that the agency assigns. One person who is given two numbers counts as two workers.
- **Are meals paid by time?** Yes, like housekeeping and errands. There's no price per meal.

## Rules that must always hold
1. A worker is never paid for being in two homes at once, even by way of two providers.
2. Splitting a visit into several lines never increases its pay.
3. A corrected claim replaces the original: everyone is paid as if the original had never been sent.
4. No week is paid beyond what was ordered, and unused hours carry forward only when the order allows it.
5. Nothing is paid for a day on which the help was paused or wasn't ordered, and every minute that isn't paid has a reason.
6. A resident who gets no help is shown to the coordinators, even if the provider sends nothing at all.
7. A provider never sees or changes another provider's orders or claims.
