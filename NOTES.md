# Notes

## Rules that must always hold
1. A pixel is unknown unless its slope rests on three independent samples that are clearly lit.
2. An unknown pixel is never given relief, and has no slope. In every view and light, a frame pixel
   has the unknown color if the pixel reported under it is unknown, and the background color if
   there's none. Neither color ever tints any other frame pixel.
3. The reported count of unknown pixels equals the number marked.
4. Shadows and glints don't bend the relief, within the limits that README.md gives, and a clean,
   well-lit pixel gets its true slope and color.
5. Rendering, with or without a view, changes only the frame's pixels, and nothing at all if it's
   refused. It never changes the photographs, the padding between rows, or anything past the last row.
6. A wrong size or a meaningless light is refused, and doesn't crash the exhibit.
7. A centered, unturned view at zoom 1, in a frame of the surface's size, gives the same bytes as
   drawing with no view.
8. With no room picture, or an all-black one, the surface is exactly that of the photographs alone.
9. The room picture is never changed, and can be freed as soon as the fit is done.
10. With a room picture, and up to two levels of noise in each picture, a pixel that no lamp reaches
    is unknown, however bright the room is.

## Other rules
Which samples count:
- A room picture is subtracted as light, and not as levels. The slope and color are fitted to what's
  left before it's rounded, and the tolerance is in levels of what's left.
- By default, a sample is a shadow if what's left, rounded to the nearest levels, has no channel
  above 20. It's a glint if a channel of the photograph reaches 250.
- A usable sample is *clearly lit* if, in some one channel, what's left of it rounds to at least 5
  levels above the shadow threshold, and the photograph is at least 5 levels above any room picture.
  Fainter usable samples take part in the fit too.
- A pixel takes its first usable sample from each lamp, even if that's faint. The counts below are of
  those samples.
- A sample *agrees* with a slope if it's within the tolerance of what that predicts, which is about 6
  levels by default. Each sample pulls the fit toward itself, so among four evenly spaced lamps, one
  has to be about 24 levels off to be noticed. With uneven lamps it can take far more.

Which lamps are enough:
- Lamps are *enough* if three of them are independent, and together they're spread out. At length 1,
  three are independent if they span a box with a volume of at least 0.05. Lamps are spread out if
  the squares of their distances from any plane through the coin add up to over 0.06, so two at right
  angles need a third about 20° out of their plane. A pixel is unknown unless the lamps of the clearly
  lit samples that it keeps are enough. If it discards any samples for disagreeing, the lamps of all
  that it keeps, faint or not, also have to be enough with any one left out. So four samples that
  disagree leave a pixel unknown.

When samples disagree, the fit picks a slope, and the pixel is unknown unless that's believed:
- It needs the support of a *majority*, which is over half of the samples. Or it can lie *under a
  sheen*, if those that agree are at least six, over a quarter, and over twice as many as are too dark.
- A majority is in doubt if it *has a rival*. That's a slope over 5° away that explains as many
  samples, where there are up to six, or just four of seven agree. If over four agree, a rival also
  has to explain one that doesn't. With more samples, what could be shadows on one side or glints on
  the other is taken for glints.
- A majority is in doubt if it *leans on high lamps*. It does if some sample is too dark, and those
  that agree have under two fifths of the lamps' leverage. A lamp's leverage is the squared cosine
  of its height.
- A sheen is in doubt if it *may be noise*. It may if over a third of the samples that agree are as
  near to the mirrored lamp as the too bright ones are on average.
- A sheen is in doubt if the samples under it *may be shadows*. They may if as many others have over
  twice the light that they predict, and over two thirds as many agree on a slope of their own.

The rest of the fit:
- A pixel is unknown if it comes out tilted by more than about 89°, or facing away from the camera.
  So is one whose samples cancel out, as a faint glow does under lamps on every side.
- A stack with too few lamps, or whose lamps all share a plane, is accepted, and every pixel is unknown.
- The same photographs in the same order always give the same surface. In another order, a pixel
  with a repeated lamp, or with more than ten samples that disagree, may come out differently.
- A room picture that doesn't fit is only blamed if there's no other reason to refuse the stack.

Light:
- A light may be below the table, in a photograph or a render. It lights the slopes that face it.
- A highlight fades as the 32nd power of a cosine: that of the angle between the pixel's normal and
  the direction halfway from the lamp to the camera.
- Highlights take the surface's color, as on metal. Each channel is cut off at white.

Views:
- A view's center may have fractions, and may be off the surface. A view turns about its center, and
  quarter turns are exact. Its frame can have any size from 1 × 1.
- On the surface and in the frame, pixel (x, y) covers x to x + 1 and y to y + 1. An edge belongs to
  the pixel on its right, or below it. In a turned view, that's the surface's own right and below.
- A frame pixel goes by the point of the surface under its middle. If that's in a known pixel, it
  shows the mean light of the known pixels under a square around the point, each weighted by the
  area that's covered. The square is upright on the surface, and its side is 1 or 1 / zoom,
  whichever is more. Each pixel's light is cut off at white before the mean is taken.
- The whole view is centered and unturned, and as large as fits, so it enlarges a small surface.
- A refused view's reason says whether its center, its zoom or its turn is wrong. Asking for the
  pixel under a touch refuses the same views as drawing does. It and the whole view both refuse a
  frame with no pixels.
