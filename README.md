# relight
A library for C that recovers a worn coin's relief from photographs, and renders it under any light.

You pass in photographs from one camera position, each with its light's direction. The library
discards shadows and glints, and fits each pixel's slope and color. A pixel that the photographs
don't settle is marked unknown. It then draws the coin into your frame buffer, under any number of
colored lamps, and at any zoom and turn. Loading pictures and reading the touch screen are up to you.

## Try it
    stet release relight.stet --lib c -o dist/c
    cc -O2 -Idist/c hosts/c/exhibit.c hosts/c/coin.c dist/c/librelight.a -pthread -lm -o dist/exhibit
    dist/exhibit > dist/coin.ppm

That photographs a made-up coin, and draws it with the lamp in three places, and then close up and
turned.

## Use it
```c
#include "relight.h"

// Draws a coin in a low light from the left. `screen` has the same size as the photographs.
bool show_coin(const relight_Photo *photos, size_t count, uint8_t *screen, int64_t stride) {
  relight_Thresholds thresholds = relight_default_thresholds();
  relight_SurfaceOrBadStack coin = relight_Surface_fit((relight_PhotoSlice){photos, count}, &thresholds);
  if (coin.kind != relight_SurfaceOrBadStack_ok) return false;  // coin.failed says why.

  // An exhibit keeps the surface, and does this part again for each touch.
  relight_Lamp lamp = {.direction = {-1, 0, 0.3f}, .color = {1, 1, 1}};
  relight_Lighting lighting = {.lamps = {&lamp, 1}, .shine = 2, .unknown_color = {24, 24, 32}};
  relight_Layout layout = {.width = relight_Surface_width(&coin.ok),
                           .height = relight_Surface_height(&coin.ok),
                           .stride = stride,
                           .format = relight_Format_bgra};
  relight_MutableBytes frame = {screen, layout.height * stride};
  relight_NothingOrBadRender drawn = relight_Surface_render(&coin.ok, &lighting, &layout, frame);

  relight_drop_Surface(&coin.ok);
  return drawn.kind == relight_NothingOrBadRender_ok;
}
```
`relight_Surface_pixel` gives one pixel's slopes and color, or says that it's unknown, and
`relight_Surface_unknown_count` counts those. dist/c/relight.h describes every type and call.

- **Directions** point toward the lamp, with x to the right, y *down* and z toward the camera. If
  your light positions have y up, as RTI's .lp files do, negate it.
- **Pictures** are 8-bit sRGB, as rgb, bgr, rgba or bgra, with any padding between rows.
  `relight_Surface_render` needs a frame of the photographs' size, and a view takes any. A frame can
  be a window in a larger screen, as in hosts/c/exhibit.c.
- **Take 12 or more photographs,** or 24 or more of a glossy coin, with the same exposure and lamp
  brightness, and the lamps at several heights. Three can fix a slope, but it takes at least five
  to tell which sample is a faint glint, and more if the lamps are unevenly spaced.
- **Move the lamp for each photograph.** Directions within about 3° count as one lamp, whose first
  usable sample is the only one that a pixel takes. To reduce noise, average such pictures first.
- **Set `thresholds.shadow` above the level of your shadows.** A few shadows that are brighter than
  that are still discarded. But a pixel that has them in more than half of its
  photographs can pass for a dark, flat spot. With fewer than ten photographs, two or three side by
  side can pass for a steeper slope.

These times are from hosts/c/timing.c, on four cores and with one lamp. `relight_limit_threads` sets
how many cores are used. A surface takes 25 bytes a pixel, and the photographs can be freed once
it's fitted.

| Photographs | Fit | Render |
|-|-|-|
| 24 of 1080 × 1080 | 0.4 s | 2 ms |
| 48 of 2048 × 2048 | 2.5 s | 6 ms |
| 48 of 4096 × 4096 | 9 s | 21 ms |

## Photographing in a lit room
If you can't darken the room, its light is in every photograph. The relief then comes out too flat
and the color too bright, and shadows aren't dark. So take one more picture, the **room picture**,
and the fit subtracts its light from each photograph. Drawing doesn't put that light back.
```c
// Fits a coin that was photographed in the gallery. `pixels` is the picture with the lamps off.
relight_SurfaceOrBadStack fit_in_gallery(const relight_Photo *photos, size_t count,
                                         relight_Bytes pixels, relight_Layout layout) {
  relight_Thresholds thresholds = relight_default_thresholds();
  relight_RoomPicture room = {.pixels = pixels, .layout = layout};
  return relight_Surface_fit_with_room((relight_PhotoSlice){photos, count}, &room, &thresholds);
}
```
- **Take one whenever the coin shows in a picture with all of the lamps off.** In a dark room, call
  `relight_Surface_fit`.
- **Turn all of the lamps off, and change nothing else.** Don't move the camera or the coin. Lock
  the exposure, ISO and white balance, or the camera will brighten this picture.
- **Take it just before or after the photographs,** and keep the room's light steady for them all.
  Daylight, flickering lights and people who walk past all change it.
- **Keep the room as dim as you can,** and expose for the lamp and the room together. A sample that
  reaches `thresholds.glint` in the photograph is a glint, however much of that is the room's.
- **In a bright room, raise `thresholds.shadow`.** It applies to what's left of a sample, where
  noise counts for more. Two levels of noise leave level 6 if the room picture is 40, 15 if it's 89,
  and 21 if it's 128. Averaging several room pictures helps too.
- **It needs the photographs' width and height,** but has its own format and padding. One that
  doesn't fit is refused as `relight_BadStack_bad_room`, and `failed.bad_room` says what's wrong.

It's only read, and can be freed once the fit is done. The fit takes about as long as without one:
0.4 s, 2.5 s and 10 s for the sizes above.

## Zoom, drag and turn
```c
// Draws the middle of a coin four times as large as fits the screen, and turned by 30 degrees.
bool show_close_up(const relight_Surface *coin, const relight_Lighting *lighting,
                   const relight_Layout *layout, relight_MutableBytes frame) {
  relight_Levels background = {0, 0, 0};
  relight_ViewOrBadRender whole = relight_Surface_whole_view(coin, layout->width, layout->height, &background);
  if (whole.kind != relight_ViewOrBadRender_ok) return false;

  relight_View view = whole.ok;  // To drag, move view.center_x and view.center_y.
  view.zoom *= 4;
  view.turn = 30;
  return relight_Surface_render_view(coin, &view, lighting, layout, frame).kind == relight_NothingOrBadRender_ok;
}
```
- **The center** is the point of the surface at the middle of the frame, in the photographs' pixels.
  **The zoom** is how many frame pixels one of those spans. **The turn** is in degrees, clockwise.
- **Lamps stay with the screen,** so a lamp on the left still shines from there when the coin turns.
- **Known pixels are averaged,** so a close view is smooth and a distant one doesn't sparkle. Unknown
  pixels and the background keep sharp edges. NOTES.md has the exact rules.
- **`relight_Surface_pixel_under`** gives the surface's pixel under a touch, if there is one.

A view's time goes by the frame and the part of the surface that's in view. These are for a
1920 × 1080 frame of a 4096 × 4096 surface, measured as above. While it draws, a view takes 4 bytes
for each of the frame's pixels, and about a megabyte for each core.

| View | Time |
|-|-|
| Whole | 30 ms |
| Whole, turned by 30° | 42 ms |
| Zoom 4 | 10 ms |
| Zoom 4, turned by 30° | 10 ms |

## Limits
The fit trusts you to follow the advice above. In these cases it can give wrong relief, with no
warning:
- **Many spoiled samples side by side.** Shadows on one side can pass for glints on the other. That
  mostly takes a quarter or more of a pixel's samples, though one soft shadow does it in 0.3% of
  cases among seven uneven lamps, and 0.05% among eight.
- **A sample that no other lamp can check.** Under randomly placed lamps, one soft shadow bends the
  slope in 21% of cases with four lamps, 6% with five and 0.2% with eight. The only lamp beside an
  arc is never checked, however long the arc is.
- **Shadows above `thresholds.shadow` in most of a pixel's photographs.** They pass for a dark, flat
  spot 58% of the time in 14 of 24, and over 90% in 16.
- **Room light that the room picture doesn't match,** or that has no room picture. What isn't taken
  out counts as the lamps' light, and if too much is, the relief comes out too steep.
- **Too few photographs of a glossy coin.** 24% of its pixels are over 10° off with 10, and 2% with 12.
- **A tight ring of lamps.** At 12° from the camera they all glint, and 26% of the made-up coin is
  over 10° off.

## What's proved
A *sample* is what one photograph shows at one pixel. It's *usable* if it's brighter than the shadow
threshold and darker than the glint threshold. The proofs say which samples count and which bytes are
drawn. They don't say that a slope or a color is the true one: that's only tested.

Fitting:
- A pixel is unknown unless it has usable samples from three independent directions. Scaling the
  directions to length 1, before they're compared, is only tested.
- A pixel is fitted from its own usable samples, one for each lamp, and from nothing else. No lamp
  counts twice, and none is skipped. Which directions count as one lamp is only tested.
- If those samples all agree, and three have independent directions, they're all used.
- If they disagree, the fit picks a slope, and the samples that don't match it add nothing to the
  result. The pixel is unknown unless more than half match, or over a quarter if the rest look like
  a sheen. Those that match also need three independent directions with any one of them left out.
  Picking the slope is only tested, and it isn't always the one that most samples match: a minority
  of shadows can win.
- A reported slope is finite, and at most 58 (89°) along each axis. A fitted wall of up to 88.8°
  isn't marked unknown for being steep, unless it's nearly black or over a thousand times as bright
  as white.
- The count of unknown pixels equals the number that are reported unknown.

The room picture:
- A sample is its photograph's light less the room picture's, at the same pixel and in the same
  channel, and is never negative. The shadow threshold applies to what's left, and the glint
  threshold to the photograph. Rounding what's left to levels is only tested.
- A sample isn't used if the room picture is as bright in every channel, or if it would be a shadow
  or a glint with no room picture. Noise can still make a shadow usable, by leaving the photograph a
  few levels brighter than the room picture.
- Wherever the room picture is black, a pixel is exactly what it is with no room picture.
- The room picture can't be changed, since a fit only reads it, and the surface doesn't keep it.

Rendering with no view:
- An unknown pixel has no slope, and is painted in `unknown_color` whatever the light.
- A known pixel is painted from its own normal and color, the ambient light and every lamp, by the
  formula in `Shader.light_from`. Highlights fade as NOTES.md says, to within 0.0001.

Views:
- A frame pixel has the unknown color if `relight_Surface_pixel_under` reports an unknown pixel
  there, and the background color if it reports none.
- Neither color tints any other frame pixel. What color those do get is only tested.
- A touch never reports a pixel that's off the surface, and a touch off the frame reports none. That
  any other touch finds the right pixel is only tested.

Rendering, with or without a view:
- It changes no byte outside the frame's pixels, and none at all if it's refused.
- A pixel's fourth byte, if it has one, is 255.
- It can't reach the photographs, since a fit only reads them and the surface doesn't keep them.

Every call:
- A call is refused for these reasons, and no others. Which reason it gives is only tested.
  - A size, a stride or a threshold is wrong, or there are no photographs.
  - A direction is zero or isn't finite.
  - An amount of light or shine is negative or isn't finite.
  - A zoom isn't above 0, or a center, zoom or turn isn't finite.
- No call panics. How long one takes isn't proved.

The proofs rely on C passing true pointers and sizes. Three things abort the process, unless the
call is inside `relight_TRY`: running out of memory, passing a number that isn't a `relight_Format`,
and passing a frame whose bytes include another argument, such as the lamps. Nothing stops C from
passing a photograph's own memory as the frame.

## What's only tested
- The fit's arithmetic: how a tolerance in levels becomes a sample's weight, the least squares fit,
  the search for the slope that most samples agree on, the check for a rival slope, and telling a
  sheen from noise.
- So it's only tested that slopes and colors are right, that soft shadows and faint glints are
  discarded, and that a well-lit pixel is known. On the made-up coin, 24 photographs give a mean error
  of 0.24°, or 1.1° if it has a broad sheen. No real photographs have been tried.
- That a lit room gives nearly the surface that a dark one does. With the room a quarter as bright as
  a lamp, the made-up coin's mean error is 0.33°, and the fit takes about as long.
- That the order of up to ten different lamps doesn't matter. Rounding can still decide an exact tie.
- That lamps along an arc take about as long to fit as a dome does.
- Converting between sRGB levels and light. Rounding what's left of a sample is tried for every pair
  of levels.
- That the rendering formula matches what a camera would see, apart from cast shadows, which aren't
  drawn. Shiny pictures under several lamps are within a level of a plain model.
- A view's arithmetic: where the surface lies in the frame, the whole view, turning the lamps and
  taking the mean. Views at any turn, from zoom 1/32 to 16, are within a level of a plain model, and
  extreme ones are tried by example.
- That a centered, unturned view at zoom 1 gives the same bytes as `relight_Surface_render`.
- That a view takes no longer for the parts of the surface that it doesn't show.
- That several threads can render one surface at once, with or without a view, and get what one
  core would.

test/hosts.sh builds and runs the C callers. Of those, hosts/c/checks.c has the tests from C.
