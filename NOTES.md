# Notes

## Open questions about the spec
SPEC.md is a brief, and no real diary came with it. These are the choices that the owner should confirm.

- **Are these the consultant's marks?** The shorthand in README.md was made up for this program, and so were the rounding terms: a step, a direction and a daily minimum.
- **May we assume office hours?** By default, no. `9` to `11` could be the morning, the evening or fourteen hours, so that day is left for review. `--hours` lets the consultant say when a time without am or pm can be.
- **Do "the last twenty minutes" include a break?** Yes. They are minutes on the clock, whatever they were first logged as, so a correction that reaches back over lunch bills that part of lunch.
- **Who wins when the two readers disagree?** The new one, since it takes over. A difference is reported, and doesn't stop the day from being billed.

## Rules that must always hold
1. No minute belongs to two clients.
2. Worked time plus breaks equals the day's span, before rounding.
3. Each client's time is rounded once a day, on that day's total.
4. A day with two possible readings is never billed, and is shown for review.
5. A correction moves just the minutes that it names.
6. Every billed stretch of time names the diary lines that it came from.
7. Rewriting a diary never changes whose minute is whose.
