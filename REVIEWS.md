# Reviews

## 2027-01-09, after the focus scale

I found one bug, which is a slow case, and no wrong answer or panic.

### What I tried

- 12,000 random scenes against a separate model that traces rays and tries every setting. They had
  rulers, shifts, pitch, optional points and many points at the frame's edge. I checked the marks,
  coverage, blurs, verdicts, stop, needless movements, "Scale" row, "Decided by", optional points'
  notes, exit code and order of the points. Nothing broke a rule.
- 4,000 random scenes on marks as fine as 0.1° and 0.01 mm, for time, and 100,000 points with a ruler.
- Zero, negative, huge and garbled figures, odd names, and points behind the lens or too close to it.
- A scene that's doubled, cut short, empty, in UTF-16 or behind a link, a report piped back in, and a
  full disk.

### Bug: optional points near the middle of the picture take minutes

    lens: 150 mm
    apertures: f/5.6 to f/64 in thirds
    image circle: 210 mm
    film: 4x5 landscape
    tilt: -20 to 20 by 0.1
    swing: -15 to 15 by 0.1
    bellows: 80 mm to 320 mm by 0.1 mm
    point near: 300 mm ahead

Add a thousand optional points over the next 5 mm, as for a small subject at life size:

    awk 'BEGIN { for (i = 1; i <= 1000; i++)
      printf "optional point p%d: %.3f mm ahead\n", i, 300 + 5 * i / 1000 }'

**Right:** an answer in seconds. README.md says that a thousand take about 2 seconds on these marks,
and 8 in the slowest scene tried. These same points, all required, get the same setting in 1.6 seconds.

**Seen:** the released build took 193 seconds, and then gave that setting: f/13, no movements and
297.6 mm. A hundred points over the same 5 mm took 19 seconds, and twenty took 4.

It isn't only close-ups. With whole stops and a thousand points from 1 to 1.1 m ahead, it took 80
seconds. Points a degree below the middle were as slow as those straight ahead. In the random scenes,
just 100 such points took 197 seconds, with a 210 mm lens on 8x10 and movements of ±60° by 0.1°.

### For the owner to decide

README.md or NOTES.md allows each of these, but each could cost a sheet.

1. **Should a point that can't be focused on push a good one out of the picture?** With the meadow's
   camera, `point ridge: 3 km ahead, 900 m right` is sharp at f/5.6. Add
   `point twig: 20 cm ahead, 3 cm down`, and it's f/64 with the bellows right out, the twig soft, the
   ridge out of frame and nothing sharp. The report doesn't suggest making the twig optional.
2. **Should an optional point be kept by another setting, when a required one is out of frame?** Here
   `b` is given up, with no stop named. Yet f/8, 4° of swing to the right and 240.1 mm has `a` and `b`
   sharp, and leaves `c` out of frame as it was. This was rare: 3 of the 12,000 scenes.

       lens: 150 mm
       apertures: f/8 to f/32
       image circle: 279 mm
       film: 5x7 landscape
       tilt: -15 to 10 by 5
       swing: -2 to 4 by 2
       bellows: 207 mm to 250 mm by 1 mm
       focus scale: -7.1 mm at infinity
       pitch: 90 down
       point a: 81.7 mm behind, 382 mm down, 128 mm right
       optional point b: 93.2 mm behind, 376.1 mm down, 123.7 mm right
       point c: 43.4 mm ahead, 382.1 mm down, 135.5 mm left

3. **Should names that differ only invisibly be numbered in "Decided by"?** `a`, and `a` followed by a
   zero-width space, are listed as `a, a`. So is `é` written in Unicode's two ways. I took these for
   names that "only look alike", but rule 10 doesn't hold for them.
4. **Should `#` before a point's colon be refused?** `point a # was: 3 m ahead # now: 5 m ahead` is
   accepted, as a point named `a # was` at 3 m.

The owner has ruled on two more, which still happen. A plain `image circle: 210 mm` was trusted for
corners that need 204.1 mm at f/16, though the meadow's lens is only known to have 180 mm there. And in
9 of the 12,000 scenes, the picture was soft, but taking away the points that were out of frame gave
a sharp one.

## 2027-01-09, a second look

I looked where the review above didn't, and found three bugs: a slow case, and two small ones. I saw
no wrong setting or verdict, and no panic. The bugs and times are from the released build.

### What I tried

- 30,000 scenes with extreme cameras, against a separate model that tries every setting. They had
  lenses of 4 to 3000 mm, f/1 to f/256, movements up to 89°, movements that can't be set to zero, and
  shifts of a whole film's width. Besides the setting and verdicts, I checked the "Exposure" row, the
  reports with no setting, and that "Decided by" has the blurriest point and none to spare.
- 3,500 shaped scenes for time, with every point required: walls, rings, domes, tunnels, points along
  one ray, copies of one point and small subjects, from 2 points to 100,000.
- 32,000 scenes of one to three points at the frame's edge, for a false "no point is in the frame".
- Odd arguments and file names, a folder, a slow pipe, closed input and output, and numbers written
  as `1e3`, `+3`, `.5`, `1_000` or `-0`.

### Bug 1: a small subject takes over a minute, with just four required points

    lens: 300 mm
    apertures: f/5.6 to f/64 in thirds
    image circle: 450 mm
    film: 4x5 landscape
    tilt: -40 to 40 by 0.1
    swing: -40 to 40 by 0.1
    bellows: 80 mm to 700 mm by 0.1 mm
    shift: 30 mm up
    blur limit: 0.03 mm
    point p0: 1521 mm ahead, 4 mm left, 8 mm up
    point p1: 1522 mm ahead, 4 mm right, 14 mm up
    point p2: 1500 mm ahead, 1 mm right, 10 mm up
    point p3: 1524 mm ahead, 1 mm right, 14 mm up

**Right:** an answer in seconds. README.md says that with marks 0.1° apart or more, most scenes take
milliseconds, and the slowest took 4 seconds. With `swing: none`, this one gets the same setting in 0.4.

**Seen:** 77 seconds and 500 MB, and then f/16, 4.5° of tilt, no swing and 376 mm.

Unlike the slow case above, this has no optional point, so a fix for that one should be tried on this
too. Of 400 scenes of a small subject, with 2 to 12 points on these marks, 67 took over 8 seconds and
4 took over a minute. One of those four was all sharp at the default blur limit. Coarser marks are slow
as well: a thousand points on a small curved surface, with movements of ±45°, took 17 seconds on marks
of 1° and 1 mm, and 85 on marks of 0.5° and 0.5 mm.

### Bug 2: a film that's never covered isn't reported, if no point is in frame

Take the meadow's camera with no pitch, `bellows: 80 mm to 100 mm by 0.5 mm` and
`point a: 3 m ahead, 5 m left`.

**Right:** NOTES.md says that if no setting covers the film, the points aren't listed, and the report
says what image circle the film needs. With `point a: 3 m ahead`, it does: 230.5 mm, and the lens has 210.

**Seen:** "No setting: no point is in the frame once the camera is focused", and `a  out of frame`, with
no word of the circle. So I'd aim the camera again, and only then learn that it can't cover the film.
With `image circle: 50 mm`, the circle is given, but the points are still listed.

### Bug 3: help that can't be written exits with 101

**Input:** `tilt-focus --help > /dev/full`. **Right:** 3, which README.md gives for output that can't be
written, and which a report gets. **Seen:** 101, and "The program couldn't write its standard output."

### For the owner to decide

**Should it say that no point is in the frame, when they're all there but soft?** Take the meadow's
camera with no pitch, `bellows: 80 mm to 320 mm by 5 mm`, `point a: 1 m ahead, 26 cm up` and
`point b: 50 cm ahead, 13 cm down`. It says "no point is in the frame once the camera is focused". Yet
with `tilt: none` and `swing: none`, it offers f/64 at 180 mm, with both in frame and soft.
NOTES.md allows this, since no setting has its whole frame sharp, but the sentence is false. I saw it
in 12 of the 32,000 scenes at the edge, all on focus marks 5 mm apart.
