# Tilt and Focus Solver

`tilt-focus` finds the lens tilt, swing and focus that make a scene's chosen points sharp on a view
camera, at the widest aperture that can. It only offers settings that are on the camera's marks and
keep the whole film inside the lens's image circle.

    stet release -o out/tilt-focus
    out/tilt-focus examples/meadow.scene

The scene comes from the file, or from standard input. This one is examples/meadow.scene:

    # A meadow with a barn, on a 4x5 field camera.
    lens: 150 mm
    apertures: f/5.6 to f/64
    image circle: 180 mm at f/5.6, 210 mm at f/22
    film: 4x5 landscape
    tilt: -20 to 20 by 1
    swing: -15 to 15 by 1
    bellows: 80 mm to 320 mm by 0.5 mm
    pitch: 10 down

    point flowers: 3 m ahead, 1.4 m down, 0.4 m left
    point boulder: 8 m ahead, 1 m down, 2 m right
    point barn door: 40 m ahead, 1.4 m down, 6 m left
    point barn roof: 40 m ahead, 4 m up, 6 m left
    point ridge: 3 km ahead, 150 m up
    point oak: 12 m ahead, 7 m right

It prints:

    Aperture    f/11
    Tilt        5°, lens pointing down
    Swing       none
    Focus       154 mm from lens to film, 4 mm more than at infinity
    Exposure    +0.08 stops for the bellows, or 1.05 times as long
    Coverage    the corners need 172.4 mm of the 180 mm image circle
    Decided by  flowers, barn door, barn roof

    flowers    sharp         0.025 mm
    boulder    sharp         0.020 mm
    barn door  sharp         0.088 mm
    barn roof  sharp         0.089 mm
    ridge      sharp         0.035 mm
    oak        out of frame  to the right

    5 sharp, 0 soft, 1 out of frame. Sharp means a blur of at most 0.102 mm.

The points after "Decided by", entered by themselves, get these same settings. They're the ones to
measure again, or to give up for a wider aperture. One may be there not for its blur, but because the
focus has to keep it in frame. If no stop makes every point in the frame sharp, you get the setting
whose largest blur is least, and the soft points are listed. Either way, a tilt or a swing is left out
if it saves no more blur than missing the focus by half a mark would add.

After "Decided by", a name that holds a comma or begins with a double quote is put in double quotes,
and each one inside it is doubled, as in `"barn, left corner", 12" rule, "cup, 3"" tall"`. The list of
points adds no quotes. The report leaves out direction marks and shows a control character as �, and
the quotes go by what's printed. A name that then looks blank is `""`, and one that prints the same as
another point's has its place in the list, as in `"barn" (point 2)`.

The frame narrows as the bellows grows, so the focus decides whether a point at the edge is in the
picture. You never lose one when some setting keeps it and the others there, with everything in the
frame sharp, even if that takes a narrower stop. The blur of a point that's out of frame doesn't
count. But when the points near the edge can't all be in frame and sharp, one that's left out may
still have a say in which of them are kept, even at the cost of a soft picture. It may then be named
after "Decided by". If you can do without it, make it optional.

A point that's exactly on the edge is in the frame. If a required point is there when you focus on it
with a straight lens, and a setting that covers the film shows it, you get a setting, however soft.
Where the sharpest settings would all leave the frame empty, it holds the one of those points that stays
in frame to the longest bellows, and is the best for all that it then shows. If no setting covers the
film, you're told just that, wherever your points are.

It exits with 0 if every required point is sharp, 1 if one is soft or out of frame or there's no
setting, 2 if the scene can't be read, and 3 if the report can't be written.

## The focus scale

If you focus by the ruler on the camera's bed, say what it reads at infinity:

    focus scale: 23 mm at infinity

The report then has the reading to set, which for the meadow is:

    Focus       154 mm from lens to film, 4 mm more than at infinity
    Scale       27 mm

To find the figure, set the tilt and swing to zero, open the lens wide, focus on something a few km
away, and read the ruler. The lens is then one focal length from the film. If the pointer is between
two marks, estimate the fraction and don't round it. Each lens and board has its own figure.

The marks are counted from the ruler's 0, at the spacing in the `bellows` line, and the reading is
always on one. So adding the line can change the setting. With `23.2 mm at infinity`, 154 mm would be
between two marks, and the meadow gets 154.3 mm, which reads 27.5 mm, with 1° of swing.

## Points that you can do without

One point that can't be sharp spoils them all, unless it's marked as optional. The others are
*required*, and what's said above about choosing a setting is about them.

    optional limit: f/22
    point flowers: 3 m ahead, 1.4 m down, 0.4 m left
    point ridge: 3 km ahead, 150 m up
    optional point branch: 4.5 m ahead, 0.3 m up, 1 m left
    optional point twig: 60 cm ahead, 5 cm down
    optional point post: 5 m ahead, 0.5 m down, 0.5 m right

The setting starts as the one that the required points get by themselves. The optional ones are then
tried in the order written, so put first what matters most. Each is tried with those kept so far and
the required points that are in that first picture, and is kept if all of these hold:

1. Some setting has them all in frame and sharp.
2. The setting that they'd get by themselves leaves no other required point in frame and soft.
3. That setting's stop is within your limit. If the required points alone get a narrower stop, that's
   the limit instead.

That then becomes the setting. A point that isn't kept has no say, and none is kept when a required
point is soft. With the meadow's camera and `swing: none`, those points get f/16, and the report ends:

    Decided by  flowers, ridge, post
    Optional    1 of 3 sharp, and the required points alone get f/5.6

    flowers  sharp  0.054 mm
    ridge    sharp  0.086 mm
    branch   soft   0.266 mm  optional, needs f/32
    twig     soft   2.226 mm  optional
    post     sharp  0.081 mm  optional

    3 sharp, 2 soft, 0 out of frame. Sharp means a blur of at most 0.102 mm.

A point that failed only the third test says what stop it needs. "Decided by" may name optional points,
and those named get the same settings by themselves if you enter them all as required.

An optional point that's sharp at the setting so far usually takes no search, and any other takes one of
its own. Of 540 drawn scenes with a thousand, most of them small subjects on marks of 0.1°, half took
under a tenth of a second. The slowest took 8 seconds. It had a required point a hair outside the frame,
which makes every point take a search, and without one the slowest took 4. Nothing caps their number, but
each search is over all the points that are kept or required. So a thousand beside 100,000 required
points took 27 seconds when half of them couldn't be kept. 100,000 that were nearly all sharp already
took under 2.

## The scene file

Lines may come in any order, and `#` starts a comment, except in a point's name. A length needs its
unit: mm, cm, m, km, in or ft. Angles are in degrees.

| Line | What it gives |
|-|-|
| `lens: 150 mm` | The focal length. |
| `apertures: f/5.6 to f/64` | The lens's widest and narrowest stops, with whole stops between. Add `in halves` or `in thirds` for a finer scale. |
| `image circle: 180 mm at f/5.6, 210 mm at f/22` | Its diameter at infinity. Each figure is used from its stop down, and no stop wider than all of them is offered. A figure that's smaller than one for a wider stop, or than a plain one, is refused. A plain `210 mm` is trusted at every stop, but data sheets mostly give it for f/22. |
| `film: 4x5 landscape` | 6x9, 4x5, 5x7 or 8x10, with `landscape` or `portrait`. Or the picture's width and height, as in `120 mm by 96 mm`. |
| `tilt: -20 to 20 by 1` | The lens's limits and the spacing of the marks, or `none`. Positive points the lens down. |
| `swing: -15 to 15 by 1` | The same. Positive points the lens to the right. |
| `bellows: 80 mm to 320 mm by 0.5 mm` | The limits of the distance from lens to film, and the spacing of the marks. |
| `focus scale: 23 mm at infinity` | Optional. What the ruler on the bed reads when the lens is one focal length from the film, which may be 0 or negative. To find it, focus a straight lens on something a few km away, and read the ruler. The `bellows` limits are still from lens to film. |
| `point NAME: 3 m ahead, 1.4 m down` | A point, from the center of the lens: `ahead` or `behind` along the level, `up` or `down`, and `left` or `right`. For the horizon, use a few km. |
| `optional point NAME: 60 cm ahead` | A point that you can do without, measured in the same way. At least one point has to be required. |
| `optional limit: f/22` | Optional. The narrowest stop that you'll accept for an optional point's sake. It needn't be one of the lens's stops. Without it, any stop will do. |
| `pitch: 10 down` | Optional. How far the whole camera points `down` or `up`. |
| `shift: 10 mm up, 5 mm left` | Optional. The rise, fall or shift of the lens that you've composed with. |
| `blur limit: 0.1 mm` | Optional. The largest blur that's sharp. The default is the film's diagonal over 1500. |

## The model

The lens is thin and free of aberrations, and turns about its center, which stays where you measured
from. So measure from where the lens is once it's focused, and don't use this for a telephoto design.
The film stays square to the camera, and the lens tilts on a standard that has been swung.

A point's blur combines its defocus with the Airy disk of green light, as the root of their squares.
The exposure factor is the bellows length over the focal length, squared. It leaves out reciprocity
failure and the falloff toward the corners.

With marks 0.1° apart or more, most scenes take a few milliseconds. The slowest of 5,800 drawn ones,
mostly small subjects of 1 to 1,000 points, took 0.4 seconds. 100,000 points take about a second, and so
did the slowest of 100 scenes with 5,000 that run past the edges of the frame. On marks as fine as
0.0001°, the slowest of 100 took 0.2 seconds. Nothing limits the time, so another scene may be slower.

## What's proved, and what's only tested

"Sharp", "in frame" and "covers the film" here mean what the program's own optics say. Those optics
are only tested.

Proved, for every scene that gets a setting:

- Its tilt, swing and focus are on the camera's marks and within its limits, and its aperture is one
  of the camera's stops.
- It covers the film. That's checked on all four corners before any setting is accepted. A stop's
  image circle never comes from a figure for a narrower stop.
- Every point gets one verdict, in order, worked out at that very setting. A point is sharp only if
  it's in the frame and its blur is within the limit. At least one required point is in frame.
- The search and the verdicts agree on whether a point is in frame, even on the very edge.
- The deciding points, as a scene's only points and all required, get the same aperture, tilt, swing
  and focus.
- Optional points never make a required one soft, push it out of frame, or bring it into frame soft.
  One that's kept is sharp. If none is kept, you get the setting that the required points get alone.
- The stop is no narrower than your optional limit, or than the required points' own if that's narrower.

Those last two are checked on every run that keeps an optional point. On the assumption below, it's
proved that the final setting passes.

It's also proved that if no setting covers the film, that's the reason given, whatever the points are.

The next rules compare your setting with every other that the camera allows and that covers the film.
They're proved on one assumption. The search skips blocks of settings by estimating the best that any
of them could do, and the proofs assume that it never underrates a block. That's only tested, on lenses
of 20 to 1200 mm with any movement. Here "points" are the required ones and the kept optional ones,
unless it says otherwise.

- No stop or point is wasted. If another setting has all the points in your picture, with everything
  in its frame sharp, then yours are sharp too, and it has no more points and no wider stop.
- An optional point is kept if some setting within your limit has it in frame and sharp, along with all
  the required points and those kept before it.
- Required points that are out of frame have no say, if the other required ones would by themselves
  get a setting that has them all in frame and sharp, and still leaves those out.
- If a point is called soft, no setting has the points in your picture all in frame and sharp.
- It says that the film can't be covered only if no setting covers it. It says that no point is in the
  frame only if no setting has one or more required points there, all of them sharp, and none shows a
  required point that's in frame when it's focused on. Telling which points those are is only tested.
- The search finds the least blur at the widest workable stop, or at any stop if none is workable.
  That's proved of one search, for a fixed set of points. Your setting is picked from several searches,
  to leave out needless movements. That its blur is then close to the least is only tested, and so is
  the choice of stop for a soft picture.

Proved, about reading and printing:

- A scene that's accepted has what each of its lines gives. No line but a comment or a blank one is
  skipped, overridden or replaced by a default, no point is made up, and no two share a name. A point is
  optional just if its line says so, and at least one is required. Finding where a line ends, telling a
  comment, splitting a line and reading the words after its colon are only tested, and so is that a good
  scene is accepted.
- In a scene that's accepted, the image circle at each stop is at least as large as at any wider one.
  Refusing a smaller figure that none of the lens's stops would use is only tested.
- In a scene that's accepted, each tilt and swing mark is a multiple of its spacing. So is each focus
  mark's reading on your ruler, or with no `focus scale` line, its length from lens to film.
- There's a "Scale" row under "Focus" just if the scene has a `focus scale` line. Its reading is as far
  from the one at infinity as the focus is from the focal length, and in the same direction.
- The report gives the chosen stop, the tilt and swing with their directions, and the length from lens
  to film. The rest of the "Focus" row, as in "4 mm more than at infinity", is only tested. So are the
  "Exposure" and "Coverage" rows, turning a number into digits and lining up the columns.
- Each point has one row, with its name, its verdict and its blur. One that's out of frame has a side
  that it's really past in place of the blur, unless it isn't in front of the lens. Just the optional
  points' rows are marked as optional.
- Help aside, all that's printed is one report, for the scene that was read. The exit code is then 0
  if every required point is sharp, and otherwise 1, or 3 if the report can't be written. A scene that's
  refused for a mistake gets a complaint and exit code 2, and no report.

The proofs are about runs that finish. None says that the program always does, or that it never
panics: arithmetic is checked for overflow as it runs.

Only tested, mostly on drawn scenes with normal, wide, long and close-up lenses, any of the named
films either way up, shifts, pitch and rulers with any 0:

- The optics. Defocus is compared with traced rays and the hinge rule, and coverage with the corners'
  angles. The frame is tried with points exactly on each edge and corner, and 0.001 mm past.
  Diffraction and exposure have worked examples.
- The whole command. A model camera is set from the report's words, and checked against each number,
  direction and verdict in the report, the counts and the exit code.
- That the setting with the most points is the one offered, that leaving out a movement costs little
  blur, and that a tie goes to the smaller movements. Those are compared with trying every setting,
  and so are the search, the rule that no point is lost, and which point is held in a frame that would
  be empty.
- That just the optional points that pass the three tests are kept, even with a required point out of
  frame, and the stop that one is said to need. Those are compared with rerunning the scene a point at
  a time, and with a search for every point. The "Optional" row is read back with the rest of the
  report.
- That a focus scale whose marks are where they'd be without it adds its row and changes nothing else.
- That drawn small subjects take under 10 seconds, with or without a thousand optional points.
- That the deciding points include the blurriest, have none to spare, and are in frame if they can be.
- That the names after "Decided by" read back as just those points, whatever they're called.
- That a scene reads back the same in any units and order, and that a slip in a line, such as a
  garbled, doubled or missing word, is reported at that line.
- The defaults for lines that are left out, the table of stops, and the wording when there's no
  setting, with the image circle that it says the film needs, or that none would do.
