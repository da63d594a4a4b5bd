# Notes

## Open questions about the spec
SPEC.md is a brief. Where it's silent, the program follows Appendix A of the Racing Rules of Sailing.
- **Which handicap system?** Time on time: corrected time is elapsed time times the boat's factor,
  and is never rounded. A Portsmouth number N is the factor 1000 / N.
- **May a mistyped handicap be mended for a race that's been sailed?** No, since the spec says
  "never". The way round is to register the boat again and enter that one in the race.
- **Are standings public?** No. They show who was excused, which may hint at someone's health, so
  only the people whom an organizer adds can read them. No reason for an absence is stored.

## What must always hold
1. My points follow me, whichever boat I sailed and whoever sailed with me.
2. A better corrected time always earns better points, and equal times split their places exactly.
3. Only my worst results are dropped, and never one with a penalty that's marked not discardable.
4. A later handicap change never alters a race that I've already sailed.
5. An excused absence earns my average, and never costs me more than staying away unexcused.
6. Fewer points always rank higher, and every tie is explained.
7. Only the series' own people can read it, and only its organizers and officers can change it.
