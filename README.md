# relight
This is a library for C that recovers a worn coin's relief from photographs, and draws the coin under
any light. It lets a museum's visitors move a lamp over a coin that they can't touch.

You pass in photographs from one camera position, each with its light's direction. The library
discards shadows and glints, and *fits* each pixel's slope and color. A pixel that the photographs
don't settle is marked *unknown*. It then draws the coin into your frame buffer, under colored lamps
and at any zoom and turn. Loading pictures and reading the touch screen are up to you.

## Try it
Run these commands in this folder:

    stet release relight.stet --lib c -o dist/c
    cc -O2 -Idist/c hosts/c/exhibit.c hosts/c/coin.c dist/c/librelight.a -pthread -lm -o dist/exhibit
    dist/exhibit > dist/coin.ppm

The exhibit takes 24 photographs of a made-up coin, fits them, and prints this:

    80962 of 262144 pixels are unknown.

Those are the black cloth around the coin and in its hole. dist/coin.ppm is a picture of 2048 × 512,
in four panels. Three show the bronze coin lit from the upper left, the right and the bottom, and the
fourth is a turned close-up of the hole. Unknown pixels are dark blue.

## Use it
```c
#include "relight.h"

// Draws a coin in a low light from the left. `screen` has the same size as the photographs.
bool show_coin(const relight_Photo *photos, size_t count, uint8_t *screen, int64_t stride) {
  relight_Thresholds thresholds = relight_default_thresholds();
  relight_SurfaceOrBadStack coin = relight_Surface_fit((relight_PhotoSlice){photos, count}, &thresholds);
  if (coin.kind != relight_SurfaceOrBadStack_ok) return false;  // coin.failed says why.

  // An exhibit keeps the surface, and does this part again for each touch.
  relight_Lamp lamp = {.direction = {-1, 0, 0.3f}, .color = {1, 1, 1}};
  relight_Lighting lighting = {.lamps = {&lamp, 1}, .shine = 2, .unknown_color = {24, 24, 32}};
  relight_Layout layout = {.width = relight_Surface_width(&coin.ok),
                           .height = relight_Surface_height(&coin.ok),
                           .stride = stride,
                           .format = relight_Format_bgra};
  relight_MutableBytes frame = {screen, layout.height * stride};
  relight_NothingOrBadRender drawn = relight_Surface_render(&coin.ok, &lighting, &layout, frame);

  relight_drop_Surface(&coin.ok);
  return drawn.kind == relight_NothingOrBadRender_ok;
}
```
dist/c/relight.h describes every type and call, and NOTES.md has the exact rules.

- **Directions** point toward the lamp, with x to the right, y *down* and z toward the camera. If
  your light positions have y up, as RTI's .lp files do, negate it.
- **Pictures** are 8-bit sRGB, as rgb, bgr, rgba or bgra, with any padding between rows. A frame can
  be a window in a larger screen. The photographs can be freed once they're fitted.
- **To read the relief,** call `relight_Surface_pixel` and `relight_Surface_unknown_count`.
- **To zoom, drag or turn,** change the view that `relight_Surface_whole_view` gives, and pass it to
  `relight_Surface_render_view`, as hosts/c/exhibit.c does. Its center is the point of the photographs
  at the frame's middle, its zoom is how many frame pixels one of theirs spans, and its turn is in
  degrees, clockwise. Lamps stay with the screen. `relight_Surface_pixel_under` finds a touched pixel.
- **In a lit room,** take a *room picture* just before or after the photographs, with the lamps off
  and the camera, exposure, ISO and white balance unchanged. `relight_Surface_fit_with_room` takes its
  light out, and drawing doesn't put it back. It needs the photographs' width and height, in any
  format, or it's refused as `relight_BadStack_bad_room`.

## Taking photographs, and the fit's limits
Take 12 or more photographs with the same exposure and lamp brightness, from every side and at several
heights. Otherwise pixels may be unknown, or *wrong*, which here means known and over 10° off. Nothing
warns you of a wrong one.

A *sample* is what one photograph shows at one pixel. The figures are for made-up pixels, or for the
made-up coin's metal at 400 × 400. The *satin* coin is that one with a broad sheen, and a *dome* is a
spiral of lamps from 15° to 70° above the table.

### Lamps
- **Lamps near one plane leave pixels unknown.** An arc of 48 over the coin leaves it all unknown if
  it wobbles by up to 2.8°. It's 13% known at 3°, 97% at 4° and 99.99% at 8°, with under 0.1% wrong. An
  arc of 16 needs over 8°, and up to 0.5% is wrong. A very low ring is near the table's plane, so a
  ring of twelve leaves the coin 22% known at 5° up, 74% at 10° and 95% at 20°. This rule goes by the
  lamps alone, and doesn't allow for a darker coin or more noise.
- **A tight ring glints in every photograph.** With 12 lamps 12° from the camera, 11% is wrong.
- **A sample that no other lamp can check is believed.** Three lamps can fix a slope, but it takes five
  to tell which has a faint glint, and more if they're uneven. The only lamp beside an arc is never
  checked. With 48 in the arc, 11% of the coin is known and 3% is wrong.
- **Directions within about 3° count as one lamp.** A pixel takes only its first usable sample, even if
  that's spoiled. To reduce noise, average such photographs yourself.

### Shadows
- **Set `thresholds.shadow` above the level of your shadows.** Brighter ones are discarded if they're
  few, but in most of a pixel's photographs they pass for a dark, flat spot. At level 25 under a dome
  of 24, that happens 23% of the time with 13 of them, 78% with 14 and over 90% with 15.
- **A minority of shadows can still darken a color.** Under rings of 12, 8 and 4 lamps at 10°, 35° and
  60°, 99.85% of the coin is known, and 2 pixels get under a quarter of their true red. Shadows that
  let over half of the light through aren't caught. With 55% of it in 10 of 24 photographs, 70% of
  pixels come out a fifth or more too dark.
- **Spoiled samples side by side can bend a slope,** since shadows on one side look like glints on the
  other. That mostly takes a quarter of a pixel's samples, or two or three among fewer than ten. In a
  lopsided rig, such as an arc of twelve and an arm of three, one or two glints leave up to 1.6% wrong.
- **One soft shadow among a few lamps can bend a slope,** above all on a dark coin. This is how often a
  sample with 40% of its light bends it by over 5°, under randomly placed lamps.

  | Color | 4 lamps | 5 | 8 | 12 |
  |-|-|-|-|-|
  | 0.5 | 18% | 6% | 0.4% | 0.03% |
  | 0.1 | 37% | 21% | 7% | 2% |
  | 0.05 | 38% | 29% | 11% | 3% |

### Glossy coins
A sheen needs a bright coin and 24 or more photographs, with low lamps on every side. More lamps above
70° make it worse. This is how the satin coin fares.

| Lamps | Wrong | Known |
|-|-|-|
| A dome of 24 | 0.1% | 99.9% |
| A dome of 24, at a tenth of the coin's color | 12% | |
| A dome of 12 | 2% | |
| A dome of 10 | 24% | |
| A dome of 24, and 24 from 70° to 85° | 1.7% | 21% |
| A dome of 12, and a ring of 12 at 80° | 5.7% | 22% |
| A dome of 12, and 24 from 70° to 85° | 7.3% | 21% |
| 48 from 45° to 85° | 18% | |
| 24 from 15° to 70°, within one quarter of the circle | 68% | 98% |

The last row depends on where the lamps stand. Other rigs within a quarter gave 11% to 27%.

### Noise and room light
- **Faint light may be noise,** so a pixel needs three *clearly lit* samples, which are at least 5 levels
  above the shadow threshold and any room picture. That allows for two levels of noise in each picture,
  but not for more, or for stray light. With that noise, a cloth of level 22 is unknown by default, but
  one of 23 is 32% known, and one of 24 is 97%.
- **Pure noise sometimes gives relief,** in about 2% of pixels with 12 photographs and 0.2% with 24.
- **Room light that isn't taken out counts as the lamps' light.** The relief comes out too flat and the
  color too bright. If the room picture has too much, the relief is too steep. So keep the light steady.
  Daylight, flickering lights and people who walk past all change it.
- **Keep the room dim, and expose for the lamp and the room together,** since the room's light counts
  toward a glint. With two levels of noise, a color of 0.05 under a dome of 24 is wrong 1% of the time
  if the room is level 120, 10% at 140 and 25% at 160.
- **The room picture has noise too,** which can pass for a faint sample. Average several, or raise
  `thresholds.shadow` to 22 if the room is level 80, 27 at 100 and 38 at 160.

## Speed
These times are from hosts/c/timing.c, on four cores and with one lamp. `relight_limit_threads` sets
how many cores are used.

| Photographs | Fit | Fit with a room picture | Render |
|-|-|-|-|
| 24 of 1080 × 1080 | 0.4 s | 0.5 s | 2 ms |
| 48 of 2048 × 2048 | 2.7 s | 2.8 s | 6 ms |
| 48 of 4096 × 4096 | 10 s | 11 s | 21 ms |

An arc of 48 lamps takes up to about twice as long as a dome. Thousands of photographs are slow, even
if they repeat a few lamps. 4,000 of just 256 × 256 take 3 s that way, and 6 s in a dome.

A 1920 × 1080 view of the largest surface takes 10 ms at zoom 4. The whole view takes 30 ms, or 42 ms
if it's turned. A surface holds 25 bytes a pixel. While it draws, a view takes 4 bytes for each of the
frame's pixels, and about a megabyte for each core.

## What's proved
The proofs say which samples count and which bytes are drawn. A sample is *usable* if it's between the
shadow and glint thresholds.

For a fit, these are proved:
- A pixel is unknown unless its slope rests on clearly lit samples from three independent directions,
  whose lamps are spread out. The count of unknown pixels equals the number that are reported unknown.
- A pixel is fitted from its own usable samples, one for each lamp, and from nothing else. If they're
  enough and all agree, they're all used.
- If they disagree, the fit picks a slope, and the samples that don't match it add nothing. The pixel is
  unknown unless over half match, or over a quarter if the rest look like a sheen. Those that match
  also need three independent directions with any one of them left out.
- A reported slope is finite, and at most 58 (89°) along each axis. A wall of up to 88.8° isn't unknown
  for being steep, unless it's nearly black or over a thousand times as bright as white.
- A sample is its photograph's light less the room picture's, in each channel, and is never negative.
  The shadow threshold applies to what's left, and the glint threshold to the photograph. A sample isn't
  used if the room picture is as bright in every channel, or if it would be a shadow without it.
- A pixel is unknown if no photograph is over 4 levels above the room picture there. Where the room
  picture is black, a pixel is exactly what it is without one.

For drawing, these are proved:
- It changes no byte outside the frame's pixels, and none if it's refused. A fourth byte is set to 255.
- An unknown pixel has no slope, and is painted in `unknown_color` whatever the light.
- With no view, a known pixel is painted from its own slope and color and all of the light, by the
  formula in `Shader.light_from`. Highlights fade as NOTES.md says, to within 0.0001.
- In a view, a frame pixel has the unknown color if a touch there finds an unknown pixel, and the
  background color if it finds none. Neither color tints any other frame pixel. A touch never finds a
  pixel that's off the surface, and one off the frame finds none.

No call panics. The photographs and the room picture are only read, and the surface doesn't keep them.
A call is refused for these reasons, and no others:
- A size, a stride or a threshold is wrong, or there are no photographs.
- A direction is zero, an amount of light or shine is negative, or a zoom isn't above 0.
- One of those, or a view's center or turn, isn't finite.

The proofs rely on C passing true pointers and sizes, and nothing stops it from passing a photograph's
own memory as the frame. Three things abort the process, unless the call is inside `relight_TRY`:
running out of memory, a number that isn't a `relight_Format`, and a frame whose bytes include another
argument, such as the lamps.

## What's only tested
- It's only tested that slopes and colors are right, that soft shadows and faint glints are discarded,
  and that a well-lit pixel is known. With 24 photographs, the made-up coin's mean error is 0.24°, or
  0.33° in a room a quarter as bright as a lamp. The satin coin's is 1.1°. No real photographs have
  been tried.
- The fit's arithmetic is only tested. That covers scaling directions, which of them are one lamp, how
  spread out they are, a sample's weight, the least squares fit, the reasons to doubt a slope, and
  picking one, which isn't always the one that most samples match. So is that the order of up to ten
  lamps doesn't matter, though rounding can decide an exact tie.
- Converting between sRGB levels and light is only tested, as is rounding what the room leaves.
- Pictures, and views from zoom 1/32 to 16 at any turn, are tested to be within a level of a plain model
  of a camera. Cast shadows aren't drawn. Extreme views are tried by example.
- It's only tested that a touch finds the right pixel, that the whole view fits, and that a centered
  view at zoom 1 gives the same bytes as no view.
- It's only tested which reason a refusal gives, and that several threads can draw one surface at once.
- No time is proved. Tests check that an arc takes at most three times as long as a dome, that a room
  picture costs little, and that a view spends no time on what it doesn't show.

`stet prove` checks the proofs, and `stet test --scripts` runs the tests, with the C programs in
hosts/c/checks. slow/arcs.sh times the arcs on a larger coin, which takes minutes.
