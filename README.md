# Tilt and Focus Solver

`tilt-focus` tells you how to set a view camera, so that you don't waste sheet film guessing. You
describe the camera and measure the points that have to be sharp. It finds the lens tilt, swing and
focus that make them sharp at the widest aperture that can. It only offers settings that are on your
camera's marks and that keep the whole film inside the lens's image circle.

## Running it

Build the program, and give it a scene as a file or on standard input:

    stet release -o out/tilt-focus
    out/tilt-focus examples/meadow.scene

That file holds:

    # A meadow with a barn, on a 4x5 field camera.
    lens: 150 mm
    apertures: f/5.6 to f/64
    image circle: 180 mm at f/5.6, 210 mm at f/22
    film: 4x5 landscape
    tilt: -20 to 20 by 1
    swing: -15 to 15 by 1
    bellows: 80 mm to 320 mm by 0.5 mm
    pitch: 10 down

    point flowers: 3 m ahead, 1.4 m down, 0.4 m left
    point boulder: 8 m ahead, 1 m down, 2 m right
    point barn door: 40 m ahead, 1.4 m down, 6 m left
    point barn roof: 40 m ahead, 4 m up, 6 m left
    point ridge: 3 km ahead, 150 m up
    point oak: 12 m ahead, 7 m right

The program prints:

    Aperture    f/11
    Tilt        5°, lens pointing down
    Swing       none
    Focus       154 mm from lens to film, 4 mm more than at infinity
    Exposure    +0.08 stops for the bellows, or 1.05 times as long
    Coverage    the corners need 172.4 mm of the 180 mm image circle
    Decided by  flowers, barn door, barn roof

    flowers    sharp         0.025 mm
    boulder    sharp         0.020 mm
    barn door  sharp         0.088 mm
    barn roof  sharp         0.089 mm
    ridge      sharp         0.035 mm
    oak        out of frame  to the right

    5 sharp, 0 soft, 1 out of frame. Sharp means a blur of at most 0.102 mm.

The points after "Decided by" would get these same settings by themselves. They're the ones to measure
again, or to give up for a wider aperture. If no stop makes every point in the frame sharp, you get the
setting whose largest blur is least. A tilt or a swing that would hardly help is left out.

A point is *required* unless you mark it as optional. The exit code is 0 if every required point is
sharp, and 1 if there's no setting or if one is soft or out of frame, as the oak is. It's 2 if the scene
can't be read, and 3 if the report can't be written.

## The scene file

Lines may come in any order, and `#` starts a comment. A length needs its unit, which is mm, cm, m, km,
in or ft. Angles are in degrees. Every scene has these lines, with at least one point:

| Line | What it gives |
|-|-|
| `lens: 150 mm` | The focal length. |
| `apertures: f/5.6 to f/64` | The lens's widest and narrowest stops, with whole stops between. Add `in halves` or `in thirds` for a finer scale. |
| `image circle: 180 mm at f/5.6, 210 mm at f/22` | Its diameter at infinity. Each figure is used from its stop down. A plain `210 mm` is trusted at every stop, but data sheets mostly give it for f/22. |
| `film: 4x5 landscape` | 6x9, 4x5, 5x7 or 8x10, with `landscape` or `portrait`. You can also give a width and a height, as in `120 mm by 96 mm`. |
| `tilt: -20 to 20 by 1` | The lens's limits and the spacing of the marks, or `none`. A positive angle points the lens down. |
| `swing: -15 to 15 by 1` | The same for the swing. A positive angle points the lens to the right. |
| `bellows: 80 mm to 320 mm by 0.5 mm` | The limits of the distance from lens to film, and the spacing of the marks. |
| `point NAME: 3 m ahead, 1.4 m down` | A required point, measured from the center of the lens: `ahead` or `behind` along the level, `up` or `down`, and `left` or `right`. For the horizon, use a few km. |

These lines may be left out:

| Line | What it gives |
|-|-|
| `pitch: 10 down` | How far the whole camera points `down` or `up`. |
| `shift: 10 mm up, 5 mm left` | The rise, fall or shift of the lens that you've composed with. |
| `blur limit: 0.1 mm` | The largest blur that's sharp. The default is the film's diagonal over 1500. |
| `focus scale: 23 mm at infinity` | What the ruler on the camera's bed reads at infinity. |
| `optional point NAME: 60 cm ahead` | A point that you can do without. |
| `optional limit: f/22` | The narrowest stop that you'll accept for an optional point's sake. Without it, any stop will do. |

### Focusing by a ruler

With a `focus scale` line, the report has a "Scale" row that gives the reading to set, which is always
on one of the ruler's marks. To find the figure, set the tilt and swing to zero, open the lens wide,
focus on something a few km away, and read the ruler. If the pointer is between two marks, estimate the
fraction. Each lens and board has its own figure.

### Points that you can do without

One required point that can't be sharp spoils them all, so mark it as optional if you can do without it.
The optional points are tried in the order written, so put first what matters most. Each is kept if it
can be sharp with those already in the picture, within your limit, and without harm to a required point.
The points in examples/branch.scene are:

    optional limit: f/22
    point flowers: 3 m ahead, 1.4 m down, 0.4 m left
    point ridge: 3 km ahead, 150 m up
    optional point branch: 4.5 m ahead, 0.3 m up, 1 m left
    optional point twig: 60 cm ahead, 5 cm down
    optional point post: 5 m ahead, 0.5 m down, 0.5 m right

The report from `out/tilt-focus examples/branch.scene` offers f/16, and ends:

    Decided by  flowers, ridge, post
    Optional    1 of 3 sharp, and the required points alone get f/5.6

    flowers  sharp  0.054 mm
    ridge    sharp  0.086 mm
    branch   soft   0.266 mm  optional, needs f/32
    twig     soft   2.226 mm  optional
    post     sharp  0.081 mm  optional

    3 sharp, 2 soft, 0 out of frame. Sharp means a blur of at most 0.102 mm.

NOTES.md has the rules for rarer cases, such as points at the edge of the frame.

## Its limits

The lens is taken to be thin and free of aberrations, and to turn about its center. So measure from
where the lens is once it's focused, and don't use this for a telephoto design. The film stays square to
the camera, and the lens tilts on a standard that has been swung. A point's blur combines its defocus
with diffraction. The exposure correction leaves out reciprocity failure and the falloff toward the
corners.

Most scenes take a few milliseconds, and 100,000 points take about a second. Optional points can be
slower, since each may need a search of its own. A thousand of them usually take under a second, but
have taken 27 seconds beside 100,000 required points. Nothing limits the time.

## What's proved, and what's only tested

`stet prove` checks the proofs, and `stet test --scripts` runs the tests. "Sharp", "in frame" and "covers
the film" here mean what the program's own optics say, and those optics are only tested. The proofs are
about runs that finish. None says that the program always finishes, or that it never panics.

### Proved

- Any setting that you're given is on your camera's marks and stops, is within its limits, and covers
  the film. If no setting covers the film, you're told that.
- Every point gets one verdict, worked out at that very setting. A point is called sharp only if it's in
  the frame and its blur is within the limit. At least one required point is in the frame.
- The deciding points, entered by themselves as required points, get the same setting.
- A kept optional point is sharp. If none is kept, you get the setting that the required points get alone.
- Optional points never make a required one soft or push it out of frame. They never stop you down past
  your limit, unless the required points already need that stop. The program checks these two rules on
  every run that keeps a point, and the proof that the check passes rests on the assumption below.
- A scene that's accepted has what each of its lines gives, and its image circle never shrinks on
  stopping down.
- The report gives the chosen stop, tilt, swing, focus and ruler reading, and each point's verdict. The
  exit code agrees with the verdicts, and a scene that's refused for a mistake gets no report.

### Proved on an assumption that's only tested

The search skips blocks of settings by estimating the best that any of them could do. The proofs below
assume that it never underrates a block. **That assumption isn't proved.** It's tested on lenses of 20
to 1200 mm with any movement. These rules compare your setting with every other that your camera allows
and that covers the film, and they speak of the required points and the kept ones.

- No stop or point is wasted. If another setting has all the points in your picture, with everything in
  its frame sharp, then yours are sharp too, and it has no more points and no wider stop.
- If a point is called soft, no setting has the points in your picture all in frame and sharp.
- An optional point is kept if some setting within your limit has it in frame and sharp, along with all
  the required points and those kept before it.
- You're told that the film can't be covered only if no setting covers it.
- You're told that no point is in the frame only if no setting has required points there and all of them
  sharp, and none shows one that's in frame when it's focused on.

### Only tested

Most of these tests draw random scenes, with normal, wide, long and close-up lenses.

- The optics are compared with traced rays, the hinge rule and worked examples, and the frame is tried
  with points exactly on its edges.
- The finer choices are compared with trying every setting. They include how close the blur is to the
  least possible, the stop for a soft picture, which movements are left out, and which points are in
  frame when focused on or are held at the edge.
- Just which optional points are kept, and the stop that one is said to need, are compared with entering
  the scene again a point at a time.
- The deciding points are tested to include the blurriest, to have none to spare, and to be named clearly.
- Splitting a file into lines and reading their words are tested with any units and order, and with
  slips that have to be reported. So are the defaults and the table of stops.
- The report's digits, its other rows and its wording are read back and checked against a model camera.
- Small subjects are tested to take under 10 seconds, with or without a thousand optional points.
