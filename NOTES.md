# Notes

## Open questions about the spec

None.

## Rules that must always hold

1. I can set what I'm told to: tilt, swing and focus are on my camera's marks and within its limits,
   and the aperture is one of my lens's stops. With a `focus scale` line, the focus marks are the
   ruler's, and the "Scale" and "Focus" rows speak of the same position of the lens.
2. No corner of my film is outside the lens's image circle. If no setting covers the film, I'm told
   that, whatever my points are.
3. A point that's called sharp is in the frame and within the blur limit at the printed settings, and
   not just at some ideal ones that I can't set.
4. With any setting, every point that I entered is listed once, as sharp, soft or out of frame.
5. I'm never stopped down further than the points in my picture need, and never told that they must
   be soft when some setting makes them all sharp. This speaks of the required points and the
   optional ones that are kept.
6. A mistake in my scene is reported, and never guessed at.
7. I can always tell from the "Decided by" line exactly which of my points it names. Entered by
   themselves as required points, they give me the very same settings.
8. I never lose a point from the picture when some setting keeps it and the others there, with
   everything in the frame sharp, even if that takes a narrower stop. This too speaks of the required
   points and the kept ones.
9. Stopping down never makes the image circle smaller. A scene is refused at its `image circle` line if
   any figure is smaller than one for a wider stop, in whatever order they're written, and even if the
   lens lacks those stops. Equal figures are fine. A plain figure counts as being for the widest stop
   of all.
10. An optional point never costs a required one its sharpness or its place in the frame.
11. Optional points never stop me down past my limit. That's the `optional limit`, or the stop that
    the required points get alone if that's narrower.
12. When all my required points are in frame, I never lose an optional point that some setting within
    my limit has sharp along with them and those kept before it.
13. The edge is in the frame, on all four sides and with any shift. The frame ends 0.00001 mm past it,
    so an image that's 0.001 mm or more past it is always out.
14. I'm never told that no point is in the frame when a setting has one or more there, all of them
    sharp, or shows one that's in frame when I focus on it. This speaks of the required points, and of
    settings that cover the film. A point is in frame when focused on if a straight lens has it there at
    its exact focus, or at the first mark that reaches it. A focus past the marks is taken as the
    nearest one.
15. A faster answer is the same answer. The shortcuts are skipping blocks of settings, ruling out runs
    of focus marks, and keeping an optional point without a search. Each gives what the slow way would.

## Other rules

### Choosing the setting

These speak of points that are entered as required.

- Settings are chosen from the marks themselves, and not rounded to them.
- The widest workable stop comes before the least blur: the setting has the least blur at the widest
  stop that can make every point in its frame sharp. The blur of a point that's out of frame doesn't
  count.
- Blur is rounded up to whole microns. Settings with the same blur go to the wider stop, then to the
  smaller movements, and then to tilting down and swinging right.
- A tilt or a swing is left at zero if the same stop still works without it, and the largest blur
  grows by no more than missing the focus by half a mark would add, at the best setting's bellows
  length. One that gains a stop is kept, even if all that it does is land the image between two focus
  marks. A soft scene leaves out a movement by the same rule as a sharp one.
- A point that's too close to focus on is soft, and still counts, so it can make the others soft too,
  or push one out of frame.

### Which points are in the picture

The frame narrows as the bellows grows. If no setting has all the required points in frame and sharp,
these rules apply in order.

- The points that count start as those in frame when each is focused on with a straight lens, at the
  first mark that reaches its image, or else with the bellows right out. One that the setting leaves out
  of frame stops counting. One that it brings into frame counts from then on, and the focus has to keep
  it there.
- That setting gives way to a fuller one, even at a narrower stop: one that has in frame every point
  that it has and at least one more, with all of them sharp. Of the fuller ones, those with the most
  points in frame compete as usual, on the stop, the blur and needless movements.
- If all that leaves the frame empty, one point is held in it, however soft. Of those that are in frame
  when focused on, and that a setting that covers the film shows, it's the one that stays in frame to
  the longest bellows. A tie goes to the farthest, then the leftmost in the picture, and then the
  lowest. Any that its setting brings into frame are held too, and the setting is the best for them all.
- Last, if the points in the picture, entered by themselves, get a setting that has them all sharp
  and brings none of the others into frame, that's the setting offered.

So a point that's out of frame may still have a say in which points at the edge are kept, even at the
cost of a soft picture.

### Optional points

- The setting starts as the one that the required points get by themselves. Each optional point is tried
  with those kept so far and the required points in that first picture. It's kept if some setting has
  them all in frame and sharp, and the one that they'd get by themselves leaves no other required point
  in frame and soft, at a stop within the limit. That then becomes the setting.
- A point that isn't kept has no say, and none is kept when a required point is soft.
- A point that only the limit keeps out says what it needs, as in `optional, needs f/32`. That stop is
  for the point and those kept before it, and takes no account of any kept later.
- The "Optional" row counts the optional points that are sharp at the final setting, kept or not.
- While a required point is out of frame, an optional one may be given up though another setting would
  keep it and do no harm.
- The `optional limit` is read like a stop in the `apertures` line, so its `f/` may be left out. It
  needn't be one of the lens's stops, and changes nothing in a scene with no optional point.

### "Decided by"

- It comes from the points that gave the final setting. Those are all the required points if no
  optional one is kept, and otherwise the kept ones and the required ones in the first picture.
- The deciding points are in the scene's order, and include the blurriest one. No other could be left
  out without changing the setting, so where two would decide equally, one is named. One that's out
  of frame is named only if the points in frame, all together, don't lead to the setting. One may be
  named not for its blur, but because the focus has to keep it in frame.
- A name that holds a comma or begins with a double quote is put in double quotes, and each one inside
  it is doubled, as in `"barn, left corner", 12" rule, "cup, 3"" tall"`. The quotes go by what's
  printed, and a name that looks blank is `""`. The list of points adds no quotes.
- Two names that only print the same are accepted, and get their places in the whole list of points, as
  in `"barn" (point 2)`. Names that only look alike, such as a Latin and a Cyrillic "a", are printed as
  they are. So are names that differ invisibly, as by a zero-width space.

### The rest of the report

- The report leaves direction marks out of a name, and shows a control character as �.
- A point's blur is the root of the squares of its defocus and of the Airy disk of green light. The
  exposure factor is the bellows length over the focal length, squared.
- A point that's out of frame has a side that it's past in place of its blur, unless it isn't in front
  of the lens.
- "No setting makes all the points in the frame sharp", and any note after it, appear only if a
  required point is soft.
- If no setting covers the film, the points aren't listed, and the report says what image circle the
  film needs. That's with a straight lens at infinity, or if the lens has that much, with the lens as
  straight and the bellows as long as the camera allows. If a corner is then 90° or more from the
  lens's axis, it says that no image circle could cover the film.
- If the required points get no setting, the report lists no optional point. If there are any, it says
  "no required point is in the frame" in place of "no point is in the frame".
- Help that can't be written exits with 101, and not with a report's 3.

### Marks and the focus scale

- Marks are multiples of their spacing, counted from 0°, and from the ruler's own 0 or, with no `focus
  scale` line, from a bellows length of 0. A limit that's between two marks is moved inward. Very fine
  marks are accepted.
- The ruler's reading at infinity needn't be on a mark. So the line can change the setting, the blurs
  and the exit code, and "Focus" needn't be a multiple of the spacing.
- The reading at infinity is for a lens that's one focal length from the film, and may be 0 or negative.
  The `bellows` limits are from lens to film, with or without it.
- The "Focus" row says "the camera's limit" at the ruler's first and last marks within the limits.
- If none of the ruler's marks is within the limits, the scene is refused at its `bellows` line.
- If the ruler's 0 or one of its readings is too large to hold as a length, which is about 9 million
  km, the scene is refused at its `focus scale` line.

### Reading a scene

- No stop is offered that's wider than all of the `image circle` line's figures.
- A stop's engraved number is taken as exact, so f/11 is 11 and not 11.3.
- The named films are 84 by 56, 120 by 96, 170 by 120 and 245 by 195 mm, which is what a holder leaves
  bare.
- A number has at most six decimal places, and an f-number two.
- Two points can't share a name, whether they're required or optional.
- A `#` before a point's colon is part of its name.
- A line ends at LF, CR LF, a lone CR or any of Unicode's other line breaks.
