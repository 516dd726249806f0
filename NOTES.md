# Notes

## Open questions
- **Which server?** The spec names none, so its API is made up here, and README.md gives it. A real server will need src/reference.stet changed to match.
- **How wide are the windows?** The spec gives no numbers. They are ±10 index units on a nonpolar phase, ±20 on a midpolar one and ±30 on a polar one. The chemist says which polarity a phase has.
- **Are any runs isothermal?** The index is the linear one (van den Dool and Kratz), which suits temperature-programmed runs. An isothermal run needs Kováts's logarithmic index and a hold-up time, and isn't supported.

## Rules that must always hold
1. A peak's retention index lies between the indices of the two alkanes that bracket its time.
2. A peak outside the ladder gets no index and no candidates.
3. A candidate is listed only when its reference index is within the window for the phase's polarity, and no compound within that window is left out.
4. A cached reply for one phase is never used for another.
5. Candidates are ordered by absolute difference, then by name, so equal inputs give the same order.
6. A lookup that failed never looks like a peak with no candidates.
7. The server is never asked faster than its rate allows.
