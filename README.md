# relight
A library for C that recovers a worn coin's relief from photographs, and renders it under any light.

You pass in photographs from one camera position, each with its light's direction. The library
discards shadows and glints, and fits each pixel's slope and color. A pixel that the photographs
don't settle is marked unknown. It then draws the coin into your frame buffer, under any number of
colored lamps, and at any zoom and turn. Loading pictures and reading the touch screen are up to you.

## Try it
    stet release relight.stet --lib c -o dist/c
    cc -O2 -Idist/c hosts/c/exhibit.c hosts/c/coin.c dist/c/librelight.a -pthread -lm -o dist/exhibit
    dist/exhibit > dist/coin.ppm

That photographs a made-up coin, and draws it with the lamp in three places, and then close up and
turned.

## Use it
```c
#include "relight.h"

// Draws a coin in a low light from the left. `screen` has the same size as the photographs.
bool show_coin(const relight_Photo *photos, size_t count, uint8_t *screen, int64_t stride) {
  relight_Thresholds thresholds = relight_default_thresholds();
  relight_SurfaceOrBadStack coin = relight_Surface_fit((relight_PhotoSlice){photos, count}, &thresholds);
  if (coin.kind != relight_SurfaceOrBadStack_ok) return false;  // coin.failed says why.

  // An exhibit keeps the surface, and does this part again for each touch.
  relight_Lamp lamp = {.direction = {-1, 0, 0.3f}, .color = {1, 1, 1}};
  relight_Lighting lighting = {.lamps = {&lamp, 1}, .shine = 2, .unknown_color = {24, 24, 32}};
  relight_Layout layout = {.width = relight_Surface_width(&coin.ok),
                           .height = relight_Surface_height(&coin.ok),
                           .stride = stride,
                           .format = relight_Format_bgra};
  relight_MutableBytes frame = {screen, layout.height * stride};
  relight_NothingOrBadRender drawn = relight_Surface_render(&coin.ok, &lighting, &layout, frame);

  relight_drop_Surface(&coin.ok);
  return drawn.kind == relight_NothingOrBadRender_ok;
}
```
`relight_Surface_pixel` gives one pixel's slopes and color, or says that it's unknown, and
`relight_Surface_unknown_count` counts those. dist/c/relight.h describes every type and call.

- **Directions** point toward the lamp, with x to the right, y *down* and z toward the camera. If
  your light positions have y up, as RTI's .lp files do, negate it.
- **Pictures** are 8-bit sRGB, as rgb, bgr, rgba or bgra, with any padding between rows.
  `relight_Surface_render` needs a frame of the photographs' size, and a view takes any. A frame can
  be a window in a larger screen, as in hosts/c/exhibit.c.
- **Take 12 or more photographs,** or 24 or more of a glossy coin, with the same exposure and lamp
  brightness, and the lamps at several heights. Three can fix a slope, but it takes at least five
  to tell which sample is a faint glint, and more if the lamps are unevenly spaced.
- **A sheen needs low lamps on every side, and a bright coin.** Only lamps that are far from the
  mirrored one see the bare metal. More lamps above 70° make such a coin worse, not better.
- **Don't keep the lamps near one plane,** as along one arc over the coin. It's then unknown.
- **Move the lamp for each photograph.** Directions within about 3° count as one lamp, whose first
  usable sample is the only one that a pixel takes. To reduce noise, average such pictures first.
- **Set `thresholds.shadow` above the level of your shadows.** A pixel needs three samples that are
  *clearly lit*, which is at least 5 levels above that. Brighter shadows are still discarded if
  they're few and other lamps light the pixel. But in over half of its photographs they can pass for
  a dark, flat spot. With fewer than ten photographs, two or three side by side can pass for a
  steeper slope.

These times are from hosts/c/timing.c, on four cores and with one lamp. `relight_limit_threads` sets
how many cores are used. A surface takes 25 bytes a pixel, and the photographs can be freed once
it's fitted.

| Photographs | Fit | Render |
|-|-|-|
| 24 of 1080 × 1080 | 0.4 s | 2 ms |
| 48 of 2048 × 2048 | 2.7 s | 6 ms |
| 48 of 4096 × 4096 | 10 s | 21 ms |

An arc of 48 lamps takes up to about twice as long as a dome, however much it wobbles. Thousands of
photographs are slow, even along an arc or from a few fixed lamps, since every repeat is read before
it's dropped. 4,000 of just 256 × 256 take 3 s that way, and 6 s in a dome.

## Photographing in a lit room
If you can't darken the room, its light is in every photograph. The relief then comes out too flat
and the color too bright, and shadows aren't dark. So take one more picture, the **room picture**,
and the fit subtracts its light from each photograph. Drawing doesn't put that light back.
```c
// Fits a coin that was photographed in the gallery. `pixels` is the picture with the lamps off.
relight_SurfaceOrBadStack fit_in_gallery(const relight_Photo *photos, size_t count,
                                         relight_Bytes pixels, relight_Layout layout) {
  relight_Thresholds thresholds = relight_default_thresholds();
  relight_RoomPicture room = {.pixels = pixels, .layout = layout};
  return relight_Surface_fit_with_room((relight_PhotoSlice){photos, count}, &room, &thresholds);
}
```
- **Take one whenever the coin shows in a picture with all of the lamps off.** In a dark room, call
  `relight_Surface_fit`.
- **Turn all of the lamps off, and change nothing else.** Don't move the camera or the coin. Lock
  the exposure, ISO and white balance, or the camera will brighten this picture.
- **Take it just before or after the photographs,** and keep the room's light steady for them all.
  Daylight, flickering lights and people who walk past all change it.
- **Keep the room as dim as you can,** and expose for the lamp and the room together. A sample that
  reaches `thresholds.glint` in the photograph is a glint, however much of that is the room's.
- **The room picture has noise too,** so average several if you can. Two levels of noise in each of
  two pictures leave up to level 12 if the room is 40, 22 if it's 80, 27 at 100 and 38 at 160. That
  never counts as clearly lit, which takes 5 levels above the room picture. But it can pass for a
  faint sample, so in a bright room, raise `thresholds.shadow` to those levels.
- **It needs the photographs' width and height,** but has its own format and padding. One that
  doesn't fit is refused as `relight_BadStack_bad_room`, and `failed.bad_room` says what's wrong.

It's only read, and can be freed once the fit is done. The fit takes about as long as without one:
0.5 s, 2.8 s and 11 s for the sizes above.

## Zoom, drag and turn
```c
// Draws the middle of a coin four times as large as fits the screen, and turned by 30 degrees.
bool show_close_up(const relight_Surface *coin, const relight_Lighting *lighting,
                   const relight_Layout *layout, relight_MutableBytes frame) {
  relight_Levels background = {0, 0, 0};
  relight_ViewOrBadRender whole = relight_Surface_whole_view(coin, layout->width, layout->height, &background);
  if (whole.kind != relight_ViewOrBadRender_ok) return false;

  relight_View view = whole.ok;  // To drag, move view.center_x and view.center_y.
  view.zoom *= 4;
  view.turn = 30;
  return relight_Surface_render_view(coin, &view, lighting, layout, frame).kind == relight_NothingOrBadRender_ok;
}
```
- **The center** is the point of the surface at the middle of the frame, in the photographs' pixels.
  **The zoom** is how many frame pixels one of those spans. **The turn** is in degrees, clockwise.
- **Lamps stay with the screen,** so a lamp on the left still shines from there when the coin turns.
- **Known pixels are averaged,** so a close view is smooth and a distant one doesn't sparkle. Unknown
  pixels and the background keep sharp edges. NOTES.md has the exact rules.
- **`relight_Surface_pixel_under`** gives the surface's pixel under a touch, if there is one.

A view's time goes by the frame and the part of the surface that's in view. These are for a
1920 × 1080 frame of a 4096 × 4096 surface, measured as above. While it draws, a view takes 4 bytes
for each of the frame's pixels, and about a megabyte for each core.

| View | Time |
|-|-|
| Whole | 30 ms |
| Whole, turned by 30° | 42 ms |
| Zoom 4 | 10 ms |
| Zoom 4, turned by 30° | 10 ms |

## Limits
The fit trusts you to follow the advice above. Here, *wrong* means known and over 10° off. The figures
are for made-up pixels, or for the metal of the made-up coin at 400 × 400. The *satin* coin is that
one with a broad sheen, and the *dome* is a spiral of lamps from 15° to 70° up.

Four rules leave a pixel unknown where the photographs are in doubt. NOTES.md gives them exactly, and
each has a limit:
- **Faint light may be noise,** so three samples have to be clearly lit. That allows for two levels
  of noise in each picture, and not for more, or for stray light. With that noise and the default
  thresholds, a cloth of level 22 is unknown. One of 23 is known in 32% of its pixels, and 24 in 97%.
- **High lamps may share a sheen,** so they can't outvote low lamps that they'd make too dark. The
  satin coin is then mostly unknown, and it's still wrong where enough low lamps happen to agree.

  | Lamps | Known | Wrong |
  |-|-|-|
  | A dome of 24 | 99.9% | 0.1% |
  | That, and 24 from 70° to 85° | 21% | 1.7% |
  | A dome of 12, and a ring of 12 at 80° | 22% | 5.7% |
  | A dome of 12, and 24 from 70° to 85° | 21% | 7.3% |
- **Lamps near one plane can't fix a slope,** so they have to be spread out. An arc of 48 leaves the
  coin unknown up to a wobble of 2.8°. It's 13% known at 3°, 97% at 4° and 99.99% at 8°, and under
  0.1% is wrong at each wobble that was tried. An arc of 16 needs a wobble of over 8°, and up to 0.5%
  is wrong. The rule goes by the lamps alone, so it doesn't allow for a darker coin or more noise.
- **A dark minority may be shadows,** so it can't outvote samples that are over twice as bright and
  agree. Under rings of 12, 8 and 4 lamps at 10°, 35° and 60°, 99.85% of the coin is known, and 2
  pixels get under a quarter of their true red. Shadows that let over half of the light through
  aren't caught. With 55% of it, in 10 of 24 photographs, 70% of pixels come out a fifth or more too dark.

These can also give wrong relief, with no warning:
- **Many spoiled samples side by side.** Shadows on one side can pass for glints on the other. That
  mostly takes a quarter or more of a pixel's samples, but far fewer will do in a lopsided rig. With
  an arc of twelve and an arm of three, one or two glints leave up to 1.6% of pixels wrong.
- **A sample that no other lamp can check.** The only lamp beside an arc is never checked, however
  long the arc is. With 48 in the arc, 11% of the coin is known and 3% is wrong.
- **One soft shadow among a few lamps, above all on a dark coin.** This is how often a sample with 40%
  of its light bends the slope by over 5°, under randomly placed lamps.

  | Color | 4 lamps | 5 | 8 | 12 |
  |-|-|-|-|-|
  | 0.5 | 18% | 6% | 0.4% | 0.03% |
  | 0.1 | 37% | 21% | 7% | 2% |
  | 0.05 | 38% | 29% | 11% | 3% |
- **A repeated lamp whose first usable photograph is spoiled.** Its later ones aren't used.
- **Shadows above `thresholds.shadow` in most of a pixel's photographs.** At level 25, under the
  lowest lamps of a dome of 24, they pass for a dark, flat spot 23% of the time in 13 photographs,
  78% in 14 and over 90% in 15.
- **Room light that the room picture doesn't match,** or that has no room picture. What isn't taken
  out counts as the lamps' light, and if too much is, the relief comes out too steep.
- **A dark spot in a bright room.** With two levels of noise, a color of 0.05 under a dome of 24 is
  wrong 1% of the time if the room is level 120, 10% at 140 and 25% at 160.
- **A sheen without low lamps on every side, or on a dark coin.** The satin coin is 18% wrong under 48
  lamps from 45° to 85°, and 11% to 27% under 24 within a quarter of the circle. At a tenth of its
  color, it's 12% wrong under a dome of 24.
- **Too few photographs of a glossy coin.** The satin one is 24% wrong with 10, and 2% with 12.
- **A tight ring of lamps.** At 12° from the camera they all glint, and with 12, 11% of the coin is wrong.
- **Photographs of pure noise.** About 2% of pixels are known with 12 of them, and 0.2% with 24.

## What's proved
A *sample* is what one photograph shows at one pixel. It's *usable* if it's brighter than the shadow
threshold and darker than the glint threshold. The proofs say which samples count and which bytes are
drawn. They don't say that a slope or a color is the true one: that's only tested.

Fitting:
- A pixel is unknown unless its slope rests on clearly lit samples from three independent directions.
  Scaling the directions to length 1, before they're compared, is only tested.
- The lamps of its clearly lit samples also have to be spread out. Measuring that is only tested.
- A pixel is fitted from its own usable samples, one for each lamp, and from nothing else. No lamp
  counts twice, and none is skipped. Which directions count as one lamp is only tested.
- If those samples all agree, and meet the first two rules, they're all used.
- If they disagree, the fit picks a slope, and the samples that don't match it add nothing to the
  result. The pixel is unknown unless more than half match, or over a quarter if the rest look like
  a sheen. Those that match also need three independent directions with any one of them left out.
  Picking the slope is only tested, and it isn't always the one that most samples match.
- A reported slope is finite, and at most 58 (89°) along each axis. A fitted wall of up to 88.8°
  isn't marked unknown for being steep, unless it's nearly black or over a thousand times as bright
  as white.
- The count of unknown pixels equals the number that are reported unknown.

The room picture:
- A sample is its photograph's light less the room picture's, at the same pixel and in the same
  channel, and is never negative. The shadow threshold applies to what's left, and the glint
  threshold to the photograph. Rounding what's left to levels is only tested.
- A sample isn't used if the room picture is as bright in every channel, or if it would be a shadow
  or a glint with no room picture. Noise can still make a shadow usable, by leaving the photograph a
  few levels brighter than the room picture.
- A pixel is unknown if no photograph is more than 4 levels above the room picture there, in any
  channel. So with two levels of noise in each, one that no lamp reaches is unknown in any room.
- Wherever the room picture is black, a pixel is exactly what it is with no room picture.
- The room picture can't be changed, since a fit only reads it, and the surface doesn't keep it.

Rendering with no view:
- An unknown pixel has no slope, and is painted in `unknown_color` whatever the light.
- A known pixel is painted from its own normal and color, the ambient light and every lamp, by the
  formula in `Shader.light_from`. Highlights fade as NOTES.md says, to within 0.0001.

Views:
- A frame pixel has the unknown color if `relight_Surface_pixel_under` reports an unknown pixel
  there, and the background color if it reports none.
- Neither color tints any other frame pixel. What color those do get is only tested.
- A touch never reports a pixel that's off the surface, and a touch off the frame reports none. That
  any other touch finds the right pixel is only tested.

Rendering, with or without a view:
- It changes no byte outside the frame's pixels, and none at all if it's refused.
- A pixel's fourth byte, if it has one, is 255.
- It can't reach the photographs, since a fit only reads them and the surface doesn't keep them.

Every call:
- A call is refused for these reasons, and no others. Which reason it gives is only tested.
  - A size, a stride or a threshold is wrong, or there are no photographs.
  - A direction is zero or isn't finite.
  - An amount of light or shine is negative or isn't finite.
  - A zoom isn't above 0, or a center, zoom or turn isn't finite.
- No call panics. How long one takes isn't proved.

The proofs rely on C passing true pointers and sizes. Three things abort the process, unless the
call is inside `relight_TRY`: running out of memory, passing a number that isn't a `relight_Format`,
and passing a frame whose bytes include another argument, such as the lamps. Nothing stops C from
passing a photograph's own memory as the frame.

## What's only tested
- The fit's arithmetic: how a tolerance in levels becomes a sample's weight, the least squares fit,
  the search for the slope that most samples agree on, the check for a rival slope, the lamps'
  spread, and telling a sheen from noise, from shadows and from a matte surface under high lamps.
- So it's only tested that slopes and colors are right, that soft shadows and faint glints are
  discarded, and that a well-lit pixel is known. On the made-up coin, 24 photographs give a mean error
  of 0.24°, or 1.1° if it has a broad sheen. No real photographs have been tried.
- That a lit room gives nearly the surface that a dark one does. With the room a quarter as bright as
  a lamp, the made-up coin's mean error is 0.33°, and the fit takes about as long.
- That the order of up to ten different lamps doesn't matter. Rounding can still decide an exact tie.
- That an arc of 48 lamps takes at most three times as long to fit as a dome, at wobbles up to 12°.
- Converting between sRGB levels and light. Rounding what's left of a sample is tried for every pair
  of levels.
- That the rendering formula matches what a camera would see, apart from cast shadows, which aren't
  drawn. Shiny pictures under several lamps are within a level of a plain model.
- A view's arithmetic: where the surface lies in the frame, the whole view, turning the lamps and
  taking the mean. Views at any turn, from zoom 1/32 to 16, are within a level of a plain model, and
  extreme ones are tried by example.
- That a centered, unturned view at zoom 1 gives the same bytes as `relight_Surface_render`.
- That a view takes no longer for the parts of the surface that it doesn't show.
- That several threads can render one surface at once, with or without a view, and get what one
  core would.

test/hosts.sh builds and runs the C callers. Of those, hosts/c/checks has the tests from C.
slow/arcs.sh times the arcs on a larger coin, which takes minutes.
