// A small exhibit. It photographs a made-up coin, and draws it with the lamp at three places where a
// visitor might touch the screen. The three views go side by side in one frame buffer, which is
// written to standard output as a PPM picture.
#include <math.h>
#include <stdio.h>
#include <stdlib.h>
#include "coin.h"

enum { SIZE = 512, PHOTO_COUNT = 24, VIEW_COUNT = 3, STRIDE = VIEW_COUNT * SIZE * 3 };

static uint8_t screen[SIZE * STRIDE];

// A touch is from -1 to 1 each way. The lamp is overhead at the middle, and grazes at the edge.
static relight_Lamp lamp_at_touch(float x, float y) {
  float z = sqrtf(fmaxf(1 - x * x - y * y, 0.02f));
  float brightness = 0.7f / sqrtf(z);  // A low lamp is turned up, so that the coin stays visible.
  return (relight_Lamp){.direction = {x, y, z}, .color = {brightness, brightness, brightness}};
}

static bool draw_view(const relight_Surface *surface, int view, relight_Lamp lamp) {
  relight_Lighting lighting = {
      .lamps = {&lamp, 1},
      .ambient = {0.02f, 0.02f, 0.03f},
      .shine = 2,
      .unknown_color = {24, 24, 32},
  };

  // To this view, the other views are just padding between its rows.
  size_t start = (size_t)view * SIZE * 3;
  relight_Layout layout = {.width = SIZE, .height = SIZE, .stride = STRIDE, .format = relight_Format_rgb};
  relight_MutableBytes window = {screen + start, sizeof screen - start};
  return relight_Surface_render(surface, &lighting, &layout, window).kind == relight_NothingOrBadRender_ok;
}

int main(void) {
  Coin coin = coin_strike(SIZE);
  relight_Photo *photos = coin_photograph(&coin, PHOTO_COUNT);
  relight_Thresholds thresholds = relight_default_thresholds();
  relight_SurfaceOrBadStack fitted = relight_Surface_fit((relight_PhotoSlice){photos, PHOTO_COUNT}, &thresholds);
  photos_free(photos, PHOTO_COUNT);
  coin_free(&coin);
  if (fitted.kind != relight_SurfaceOrBadStack_ok) {
    fprintf(stderr, "The photographs were refused, for reason %d.\n", fitted.failed.kind);
    return 1;
  }

  fprintf(stderr, "%lld of %d pixels are unknown.\n", (long long)relight_Surface_unknown_count(&fitted.ok), SIZE * SIZE);
  bool is_drawn = draw_view(&fitted.ok, 0, lamp_at_touch(-0.45f, -0.45f)) &&
                  draw_view(&fitted.ok, 1, lamp_at_touch(0.97f, -0.1f)) &&
                  draw_view(&fitted.ok, 2, lamp_at_touch(-0.2f, 0.85f));
  relight_drop_Surface(&fitted.ok);
  if (!is_drawn) {
    fputs("A view was refused.\n", stderr);
    return 1;
  }

  printf("P6\n%d %d\n255\n", VIEW_COUNT * SIZE, SIZE);
  return fwrite(screen, sizeof screen, 1, stdout) == 1 && fflush(stdout) == 0 ? 0 : 1;
}
