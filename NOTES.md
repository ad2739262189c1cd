# Notes

## Open questions about the spec

- **Widest aperture, or least blur?** The spec asks for both, and they pull apart. We take the widest
  stop at which every point in the frame can be sharp, and then the least blur at that stop. If no
  stop is workable, we take the least blur at any stop, and list the soft points.
- **What is sharp?** The spec gives no limit. The scene may give one, and the default is the film's
  diagonal divided by 1500, which is 0.102 mm on 4x5.
- **Does a point that's out of frame count?** We say no: it's listed, and has no say in the settings.

## Rules that must always hold

1. I can set what I'm told to: tilt, swing and focus are on my camera's marks and within its limits,
   and the aperture is one of my lens's stops.
2. No corner of my film is outside the lens's image circle.
3. A point that's called sharp is in the frame and within the blur limit at the printed settings, and
   not just at some ideal ones that I can't set.
4. Every point that I entered is listed once, as sharp, soft or out of frame.
5. I'm never stopped down further than I need to be, and never told that points must be soft when
   some setting makes them all sharp.
6. A mistake in my scene is reported, and never guessed at.
