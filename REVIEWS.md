# Reviews

## 2027-01-09, after the focus scale

I found one bug, which is a slow case, and no wrong answer or panic.

### What I tried

- 12,000 random scenes against a separate model that traces rays and tries every setting. They had
  rulers, shifts, pitch, optional points and many points at the frame's edge. I checked the marks,
  coverage, blurs, verdicts, stop, needless movements, "Scale" row, "Decided by", optional points'
  notes, exit code and order of the points. Nothing broke a rule.
- 4,000 random scenes on marks as fine as 0.1° and 0.01 mm, for time, and 100,000 points with a ruler.
- Zero, negative, huge and garbled figures, odd names, and points behind the lens or too close to it.
- A scene that's doubled, cut short, empty, in UTF-16 or behind a link, a report piped back in, and a
  full disk.

### Bug: optional points near the middle of the picture take minutes

    lens: 150 mm
    apertures: f/5.6 to f/64 in thirds
    image circle: 210 mm
    film: 4x5 landscape
    tilt: -20 to 20 by 0.1
    swing: -15 to 15 by 0.1
    bellows: 80 mm to 320 mm by 0.1 mm
    point near: 300 mm ahead

Add a thousand optional points over the next 5 mm, as for a small subject at life size:

    awk 'BEGIN { for (i = 1; i <= 1000; i++)
      printf "optional point p%d: %.3f mm ahead\n", i, 300 + 5 * i / 1000 }'

**Right:** an answer in seconds. README.md says that a thousand take about 2 seconds on these marks,
and 8 in the slowest scene tried. These same points, all required, get the same setting in 1.6 seconds.

**Seen:** the released build took 193 seconds, and then gave that setting: f/13, no movements and
297.6 mm. A hundred points over the same 5 mm took 19 seconds, and twenty took 4.

It isn't only close-ups. With whole stops and a thousand points from 1 to 1.1 m ahead, it took 80
seconds. Points a degree below the middle were as slow as those straight ahead. In the random scenes,
just 100 such points took 197 seconds, with a 210 mm lens on 8x10 and movements of ±60° by 0.1°.

### For the owner to decide

README.md or NOTES.md allows each of these, but each could cost a sheet.

1. **Should a point that can't be focused on push a good one out of the picture?** With the meadow's
   camera, `point ridge: 3 km ahead, 900 m right` is sharp at f/5.6. Add
   `point twig: 20 cm ahead, 3 cm down`, and it's f/64 with the bellows right out, the twig soft, the
   ridge out of frame and nothing sharp. The report doesn't suggest making the twig optional.
2. **Should an optional point be kept by another setting, when a required one is out of frame?** Here
   `b` is given up, with no stop named. Yet f/8, 4° of swing to the right and 240.1 mm has `a` and `b`
   sharp, and leaves `c` out of frame as it was. This was rare: 3 of the 12,000 scenes.

       lens: 150 mm
       apertures: f/8 to f/32
       image circle: 279 mm
       film: 5x7 landscape
       tilt: -15 to 10 by 5
       swing: -2 to 4 by 2
       bellows: 207 mm to 250 mm by 1 mm
       focus scale: -7.1 mm at infinity
       pitch: 90 down
       point a: 81.7 mm behind, 382 mm down, 128 mm right
       optional point b: 93.2 mm behind, 376.1 mm down, 123.7 mm right
       point c: 43.4 mm ahead, 382.1 mm down, 135.5 mm left

3. **Should names that differ only invisibly be numbered in "Decided by"?** `a`, and `a` followed by a
   zero-width space, are listed as `a, a`. So is `é` written in Unicode's two ways. I took these for
   names that "only look alike", but rule 10 doesn't hold for them.
4. **Should `#` before a point's colon be refused?** `point a # was: 3 m ahead # now: 5 m ahead` is
   accepted, as a point named `a # was` at 3 m.

The owner has ruled on two more, which still happen. A plain `image circle: 210 mm` was trusted for
corners that need 204.1 mm at f/16, though the meadow's lens is only known to have 180 mm there. And in
9 of the 12,000 scenes, the picture was soft, but taking away the points that were out of frame gave
a sharp one.
