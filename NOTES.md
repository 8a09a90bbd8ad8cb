# Notes

## Open questions
- **How independent is independent?** Measured directions are never exactly in one plane, and ones
  that nearly are would turn noise into relief. So three directions count as independent when, at
  length 1, they span a box with a volume of at least 0.05. Two lamps at right angles then need a
  third about 3° out of their plane.
- **May a pixel be unknown for other reasons?** SPEC.md only says when it must be. Here it's also
  unknown when its samples contradict each other and nothing shows which are right, or when they
  describe a surface that faces away from the camera. Either would otherwise be invented relief.
- **Should a doubtful pixel be unknown more often?** Rule 4 can fail because shadows on one side can
  look like glints on the other. With seven or more samples, glints are assumed unless only four
  agree. That mostly goes wrong when a quarter or more are spoiled side by side, though one soft
  shadow does it in 0.3% of cases among seven uneven lamps, and 0.05% among eight. Refusing every
  such pixel of up to ten samples would lose about 2.6% of a good coin with 8 or 10 photographs.
- **Should a slope that rests on one unchecked sample be unknown?** SPEC.md suggests that three
  lights are enough, so it's known here, and a soft shadow or a faint glint in that sample bends it.
  Under randomly placed lamps, one soft shadow does that in 21% of cases with four lamps, 6% with
  five and 0.2% with eight. The only lamp beside an arc is never checked, however long the arc is.
  The alternative is to ask for more than three lamps, and leave many more pixels unknown.
- **Should the library guard against a poor set of photographs?** It trusts the caller to follow
  README.md, and gives no warning in these cases:
  - Shadows above `thresholds.shadow` in most of a pixel's photographs pass for a dark, flat spot:
    58% of the time in 14 of 24, and over 90% in 16. Refusing dark pixels would lose black patina.
  - A glossy coin has 24% of its pixels over 10° off with 10 photographs, and 2% with 12.
  - A ring of lamps 12° from the camera puts 26% of the made-up coin that far off, as they all glint.
- **Should a lamp's repeated photographs be averaged?** Only one is used, so they don't reduce noise.
  Averaging would, but it would let one spoiled photograph spoil the rest.

## Rules that must always hold
1. A pixel with fewer than three usable, independent light directions is unknown.
2. An unknown pixel is never given relief: it has no slope, and looks the same under every light.
3. The reported count of unknown pixels equals the number marked.
4. Shadows and glints don't bend the relief, and a clean, well-lit pixel gets its true slope and
   color.
5. Rendering never changes the photographs, the padding between rows, or anything past the last row.
6. A wrong size or a meaningless light is refused. It doesn't crash the exhibit or leave half a frame.

## Other rules
- A stack whose lamps all share a plane, or that has only one or two photographs, is accepted, and
  every pixel is unknown. A stack with none is refused.
- By default, a sample is a shadow if no channel is above 20, and a glint if one reaches 250. It's
  also discarded if it's more than about 6 levels from what the pixel's fitted slope predicts. Each
  sample pulls that fit toward itself, so among four evenly spaced lamps, one has to be about 24
  levels off to be noticed. With uneven lamps it can take far more.
- Directions within about 3° count as one lamp, and a pixel takes only its first usable sample from
  each lamp. The counts below are of those samples.
- When samples disagree, more than half have to agree on one slope. Over a quarter will do, if
  they're at least six and more than twice as many as those that are too dark, as under a sheen. Two
  thirds of them then have to be further from the mirrored lamp than the bright ones are on average.
  Pure noise still passes by chance, in about 2% of pixels with 12 photographs and 0.2% with 24.
- If five or six samples disagree, or just four of seven agree, the pixel is unknown when a slope
  that's more than 5° away explains as many of them.
- The samples that agree also have to keep three independent lights with any one of them left out.
  So four samples that disagree leave a pixel unknown, and a faint glint among three goes unseen.
- A pixel that comes out tilted by more than about 89° is unknown. So is one whose samples
  cancel out, as a faint glow does under lamps on every side.
- A light may be below the table, in a photograph or a render. It lights the slopes that face it.
- The same photographs in the same order always give the same surface. In another order, a pixel
  with a repeated lamp, or with more than ten samples that disagree, may come out differently.
- A highlight fades as the 32nd power of a cosine: that of the angle between the pixel's normal and
  the direction halfway from the lamp to the camera.
- Highlights take the surface's color, as on metal. Each channel is cut off at white.
