# Notes

## Open questions
None.

## Rules that must always hold
1. A pixel is unknown unless its slope rests on three independent samples that are clearly lit.
2. An unknown pixel is never given relief: it has no slope, and looks the same under every light.
3. The reported count of unknown pixels equals the number marked.
4. Shadows and glints don't bend the relief, within the limits that README.md gives, and a clean,
   well-lit pixel gets its true slope and color.
5. Rendering never changes the photographs, the padding between rows, or anything past the last row.
6. A wrong size or a meaningless light is refused. It doesn't crash the exhibit or leave half a frame.
7. In every view and light, a frame pixel has the unknown color if the pixel reported under it is
   unknown, and the background color if there's none. Neither color ever tints any other frame pixel.
8. A centered, unturned view at zoom 1, in a frame of the surface's size, gives the same bytes as
   drawing with no view.
9. A view changes only the frame's pixels, and nothing at all if it's refused.
10. With no room picture, or an all-black one, the surface is exactly that of the photographs alone.
11. The room picture is never changed, and can be freed as soon as the fit is done.
12. With a room picture, and up to two levels of noise in each picture, a pixel that no lamp reaches
    is unknown, however bright the room is.

## Other rules
Fitting and light:
- A usable sample is clearly lit if, in some one channel, what's left of it rounds to at least 5
  levels above the shadow threshold, and the photograph is at least 5 levels above any room picture.
  Fainter usable samples still take part in the fit. A sample that's discarded isn't one of the three.
- Three directions count as independent when, at length 1, they span a box with a volume of at least
  0.05.
- Wherever three independent lights are needed, the lamps that they're picked from also have to be
  spread out. At length 1, the squares of their distances from any plane through the coin have to add
  up to over 0.06. For the three that are clearly lit, only clearly lit samples count toward that.
  Two lamps at right angles then need a third about 20° out of their plane.
- A pixel is also unknown when its samples contradict each other and nothing shows which are right,
  or when they describe a surface that faces away from the camera.
- Three lights are enough, so a pixel is known even if its slope rests on a sample that no other
  lamp can check.
- Shadows on one side can look like glints on the other. With seven or more samples, glints are
  assumed unless only four agree.
- A stack whose lamps all share a plane, or that has only one or two photographs, is accepted, and
  every pixel is unknown. A stack with none is refused.
- By default, a sample is a shadow if no channel is above 20, and a glint if one reaches 250. It's
  also discarded if it's more than about 6 levels from what the pixel's fitted slope predicts. Each
  sample pulls that fit toward itself, so among four evenly spaced lamps, one has to be about 24
  levels off to be noticed. With uneven lamps it can take far more.
- Directions within about 3° count as one lamp, and a pixel takes only its first usable sample from
  each lamp, even if that's faint. Repeats aren't averaged. The counts here are of those samples.
- When samples disagree, more than half have to agree on one slope. Over a quarter will do, if
  they're at least six and more than twice as many as those that are too dark, as under a sheen. Two
  thirds of them then have to be further from the mirrored lamp than the bright ones are on average.
  Pure noise still passes by chance, in about 2% of pixels with 12 photographs and 0.2% with 24.
- A sheen isn't assumed if the samples beneath it may be shadows. The pixel is unknown if as many
  others have over twice the light that those predict, and over two thirds as many agree on a slope
  of their own.
- If more than half agree but some sample is too dark, those that agree also need two fifths of the
  lamps' leverage, or the pixel is unknown. A lamp's leverage is the squared cosine of its height.
- If five or six samples disagree, or just four of seven agree, the pixel is unknown when a slope
  that's more than 5° away explains as many of them.
- The samples that agree also have to keep three independent lights with any one of them left out.
  So four samples that disagree leave a pixel unknown, and a faint glint among three goes unseen.
- A pixel that comes out tilted by more than about 89° is unknown. So is one whose samples
  cancel out, as a faint glow does under lamps on every side.
- A light may be below the table, in a photograph or a render. It lights the slopes that face it.
- The same photographs in the same order always give the same surface. In another order, a pixel
  with a repeated lamp, or with more than ten samples that disagree, may come out differently.
- A highlight fades as the 32nd power of a cosine: that of the angle between the pixel's normal and
  the direction halfway from the lamp to the camera.
- Highlights take the surface's color, as on metal. Each channel is cut off at white.

The room picture:
- It's subtracted from each photograph as light, pixel by pixel and channel by channel. Where it's
  the brighter, nothing is left in that channel. Drawing doesn't put the room's light back.
- A sample is a shadow if what's left, rounded to the nearest levels, has no channel above the shadow
  threshold. The slope and color are fitted to what's left before it's rounded, and the tolerance is
  in levels of what's left, as it would be in a dark room.
- A glint goes by the photograph's own levels, since the camera may have cut those off at white.
- It needs the photographs' width and height, and has its own byte order and padding. One that
  doesn't fit is refused as `bad_room`, with what's wrong. Any other reason to refuse comes first.

Views:
- A view's center is the point of the surface at the middle of the frame. It may have fractions, and
  may be off the surface. Its zoom is how many frame pixels one surface pixel spans. Its turn is in
  degrees, clockwise on the screen, about the center, and quarter turns are exact.
- On the surface and in the frame, pixel (x, y) covers x to x + 1 and y to y + 1. An edge belongs to
  the pixel on its right, or below it. In a turned view, that's the surface's own right and below.
- Lamps stay with the screen when the surface turns.
- A frame pixel goes by the point of the surface under its middle. If that's in a known pixel, it
  shows the mean light of the known pixels under a square around the point, each weighted by the
  area that's covered. The square is upright on the surface, and its side is 1 or 1 / zoom,
  whichever is more. Each pixel's light is cut off at white before the mean is taken.
- The whole view is centered and unturned, and as large as fits, so it enlarges a small surface.
- There's no pixel under a frame pixel that's off the surface, or off the frame.
- A view is refused if its zoom isn't above 0, or its center, zoom or turn isn't finite, and the
  reason says which. Any other is accepted, in a frame of any size from 1 × 1.
- Asking for the pixel under a touch refuses the same views as drawing does. It and the whole view
  both refuse a frame with no pixels.
