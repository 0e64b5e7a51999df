# Notes

## Open questions about the spec
- **What if history is missing, but the part that's there already shows an overlap?** The overlap is
  reported, since no later event could take it back or make another one earlier. Calling it
  undecided would hide a known hazard.
- **What if history is missing, but the part that's there already rules every overlap out?** The
  verdict is undecided, as the spec says "never an all clear". That goes for a controller that only
  relays messages, too.
- **What is "earliest", with no clock to trust?** It's the overlap in which every controller's
  interval is as early in its own history as in any other overlap. If there's an overlap at all,
  there's exactly one such.

## Rules that must always hold
1. A reported overlap contains no interval that must have ended before another began.
2. If the completed histories permit an overlap, I'm shown the earliest one, and never an all clear.
3. I never get an all clear while any history is missing.
4. The messages shown with an all clear were really sent, and really rule out every combination.
5. Lost, repeated and late packets between monitors never change the verdict, as long as some get
   through.
