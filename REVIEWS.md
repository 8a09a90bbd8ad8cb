# Reviews

## 2027-01-08, of 7058d64
I called the release build from C, on four cores. Thresholds are the defaults, a single level is a
gray, and "the coin" is the one in hosts/c/coin.c, photographed by its `take_photo` with the
photograph's index as the noise seed.

I tried known slopes with glints and shadows under eight rigs of 12 to 96 lamps, the coin under
rings, arcs and crosses, and lit rooms of up to a lamp's brightness. These showed nothing wrong:
- The ticket's cases 1, 4 and 5, and the shadow rule for every usable level against every room level.
- 2,400 random views against a model of my own, at zooms from 1/1024 to 256, in every format. All
  left the padding alone and were within a level, apart from 102 frame pixels that lay within 1e-12
  of an edge, where rounding chose the side. No view of 4096 × 4096 under one lamp took 0.1 s, unless
  the lamp was as faint as 1e-40, which took up to 0.7 s.
- Two threads drawing side-by-side windows of one screen, a render after a fork, and 200 fits in a
  row, which leaked nothing.

### Bugs, worst first
**1. Lamps along a slightly wobbly arc give wrong relief over a quarter of the coin, with no warning.**
- Input: the coin at 400 × 400, in 48 photographs. For i from 0 to 47, lamp i is at
  (cos e cos w, sin w, sin e cos w), where e = 17° + 3.1° × i and w = 1.3° × sin(i × i radians). That's
  a lamp moved over the coin by hand, never more than 1.3° off one plane.
- Right answer: each pixel is near its true slope, or unknown. Glints mustn't bend the relief
  (NOTES.md, rule 4). The stack follows README.md's advice, and its Limits don't name this rig.
- It did: 94% of the metal is known, and **24% is over 10° off**. With `glint_strength` 0 that's 2%,
  and a shadow threshold of 30 doesn't help. With 1.1° in place of 1.3°, every pixel is unknown, and
  with 2°, 9% is still over 10° off. Some trios here do reach NOTES.md's volume of 0.05.

**2. A minority of shadows outvotes a clean majority, and gives a dark, flat spot.**
- Input: one pixel at the bottom of a pit, in 24 photographs. The first ten lamps are 20° above the
  table and evenly spaced around it, and are all shadowed, at level 25. The other fourteen are 55° up
  and evenly spaced, from +x toward +y, and show 151, 153, 158, 165, 172, 178, 182, 183, 182, 178,
  172, 165, 158 and 153.
- Right answer: a slope of 0.30 to the right and a color of 0.50, on which all fourteen agree, or
  else unknown. It gives that slope and color if the shadows are 20. README.md says that shadows
  above the threshold pass for a dark, flat spot when they're in *more than half* of the
  photographs. These are 10 of 24, and aren't on one side.
- It did: known, with **slope 0 and color 0.03**. So do 6 of 12, and 20 of 48. With a room picture of
  128, ten photographs at 130 do it too. Under rings of 12, 8 and 4 lamps at 10°, 35° and 60°, 94
  pixels of the 400 × 400 coin get under a quarter of their true red, none shadowed in over half.

**3. The same wobbly arc takes ten times as long to fit as a dome.**
- Input: bug 1's lamps, with the coin at 4096 × 4096.
- Right answer: about the 12 s that 48 lamps in a dome took here. README.md says that lamps along
  an arc take about as long as a dome does.
- It did: **127 s**.

**4. Thousands of photographs along an arc take minutes, however small they are.**
- Input: 4,000 photographs of one flat pixel of color 0.5, as from a two-minute video of a moving
  lamp. For i up to 3,998, lamp i is at (cos e, 0, sin e), where e = 17° + 146° × i / 4000. The last
  is at (0, cos 40°, sin 40°).
- Right answer: about the 0.12 s that 4,000 lamps in a dome take. README.md sets no limit on the
  count, and says that an arc takes about as long.
- It did: **98 s**. 1,000 photographs take 1.6 s, and 2,000 take 12 s.

### Known gaps, for the owner to decide
README.md or NOTES.md admits each of these. I saw each, and none gives a warning.
- **Noise in a lit room invents relief.** Take a pixel that no lamp reaches in 24 photographs, with
  up to two levels of noise in each and in the room picture, as the coin has. It's known 7% of the
  time if the room is level 80, 27% at 100 and 51% at 140. README.md's figures for raising the shadow
  threshold allow for noise in just one of the two pictures, so they suggest that 20 will do at 89.
  It took 30 at level 100, and 40 at 160.
- **A dark spot in a bright room gets a wrong slope.** With that noise, a color of 0.05 under 24
  lamps is over 10° off 2% of the time if the room is 120, and 28% at 160. In the dark it never was.
- **A room picture that doesn't match is believed.** The ticket's case 1, with 110 in place of 89,
  gives a slope of 0.61 and not 0.50.
- **A sample that no other lamp can check is believed.** One soft shadow bends the slope by over 5°
  in 22% of cases under four random lamps, and 6% under five. With an arc of 48 and one lamp beside
  it, 3% of the coin is over 10° off.
- **A repeated lamp's first usable photograph wins, even if it's the spoiled one.** Lamps (1, 0, 1),
  (-1, 0, 1), (0, 1, 1) and (1, 0, 1) again, at 60, 187, 157 and 117, give a slope of 0.83. Swapping
  the first and last gives 0.47.
- **Poor stacks are accepted.** The coin is over 10° off in 26% of its pixels under a ring 12° from
  the camera, and in 24% if it's glossy and has 10 photographs. Pure noise is known in 0.6% of pixels
  with 12 photographs.
- **A photograph's own memory is accepted as the frame,** though SPEC.md says that rendering never
  changes the photographs.

## 2027-01-08, a second review, of e2929e7
The code is as in the review above, so its four bugs are still open. I looked where it didn't, and
called the release build from C in the same way. "The satin coin" is the one in hosts/c/checks.c,
with `glint_strength` 0.4 and `glint_sharpness` 20. In "a spiral of n from a° to b°", lamp i is
2.4 × i radians around, and a + (b - a)(i + 0.5) / n degrees up, as in `coin_photograph`.

I varied the coin's gloss and darkness, the thresholds, and the order of the photographs, and spoiled
a few samples under sixteen more rigs. These showed nothing wrong:
- 300 stacks with random thresholds gave the same bits as the library from before the room picture
  (03d750f), with none and with a black one. That commit's C callers pass against today's library,
  and README.md's examples compile. In rooms up to a lamp's brightness, a fit is as fast as in the dark.
- Lamp directions that are 2° out on each axis, or have lengths from 1e-35 to 1e34, and a stack
  with a black, a white and two mislabeled photographs. Whole views of 300 sizes, up to 300,000 × 1.
- Drawing during another thread's fit (no frame over 30 ms), eight fits at once on small stacks,
  dropping a surface after its thread has ended, 2,000 views with no leak, and a host that traps
  floating-point errors and rounds upward.
- Empty slices with null pointers, and 1,331 extreme layouts. Running out of memory inside
  `relight_TRY` left the frame untouched, and later calls worked.

### Bugs, worst first
**5. Adding high lamps to a good stack ruins a satin coin, with no warning.**
- Input: the satin coin at 400 × 400, in 48 photographs. The first 24 are `coin_photograph`'s spiral
  from 15° to 70°, and the rest are a spiral of 24 from 70° to 85°.
- Right answer: each pixel is near its true slope, or unknown. The first 24 alone give a mean error
  of 1.1°, with 99.9% of the metal known and 0.1% over 10° off. Glints mustn't bend the relief
  (NOTES.md, rule 4), and the stack follows README.md's advice for a glossy coin. Its Limits name
  shadows that pass for glints, and a tight ring with no other lamps, but not this.
- It did: 44% of the metal is known, and **24% is over 10° off**, which is most of what's known. 16%
  is over twice as bright as it should be. A spiral of 12 from 15° to 70° and a ring of 12 at 80°
  leave **48%** over 10° off, against 2% without the ring. Both rigs are fine with no sheen, and with
  the coin's usual sharp glints.
- In one pixel: three evenly spaced rings, each going from +x toward +y. Six lamps at 15° show 62,
  71, 85, 92, 85 and 71. Six at 30°, starting 30° around, show 100, 108, 115, 115, 108 and 100.
  Sixteen at 80° have the sheen, and show 199, 200, 201, 204, 208, 211, 215, 217, 218, 217, 215, 211,
  208, 204, 201 and 200. The first twelve give the true slope of 0.10 and color of 0.30. All 28 give
  **0.58 and 0.74**, by which those twelve are too dark.

**6. Three shadows that are one level over the threshold give steep relief where no lamp reaches.**
- Input: one pixel in a dark room, in 24 photographs. The lamps are rings of eight at 20°, 40° and
  60°, in that order, each evenly spaced from +x toward +y. Photographs 0, 2 and 17 are 21, and the
  other 21 are 19.
- Right answer: unknown. README.md says that a few shadows above the threshold "are still
  discarded", and its Limits only give wrong relief for those in most of the photographs. SPEC.md
  alone would allow it, since the three count as usable.
- It did: known, with **a slope of -2.25 along each axis** (73°) and a color of 0.01, and left out of
  the unknown count. Of the 2,024 ways to pick the three, 1,824 are known and 1,352 are over 20°. At
  level 19 with the coin's noise, as on a dark gray cloth, 55% of pixels are known and 33% are over
  20°. This is the first review's gap about noise, but with no room picture.

Bug 4 doesn't need an arc. Four fixed lamps at 45°, with 1,000 one-pixel photographs from each in
turn, take 6 s. Doubling the count from 500 on took about eight times as long each time.

### Known gaps, for the owner to decide
README.md or NOTES.md admits each of these in part. I saw each, and none gives a warning.
- **A sheen needs low lamps, on every side, and a bright coin.** README.md's advice says only
  "several heights". The satin coin is over 10° off in 19% of its pixels under a spiral of 48 from 45°
  to 85°, and in 11% under 24 lamps within a quarter of the circle. At a tenth of its color, it's 13%
  under the usual 24.
- **README.md's figures for one soft shadow don't hold for a dark coin.** It gives 0.2% with eight
  random lamps. I cut one sample to 40% of its light, under lamps from 20° to 70° up. The slope bent
  by over 5° in 0.6% of cases at a color of 0.5, 7% at 0.1 and 11% at 0.05. With twelve lamps, it's
  still 2% at the last two.
- **Far fewer than a quarter of the samples can be enough, in a lopsided rig.** With an arc of twelve
  and an arm of three beside it, one or two neighboring glints leave 1.6% of pixels over 10° off, and
  the worst by 65°.
