// Times a fit and a render: timing SIZE PHOTO_COUNT
#include <math.h>
#include <stdio.h>
#include <stdlib.h>
#include <time.h>
#include "coin.h"

enum { FRAME_COUNT = 100 };

static double milliseconds(void) {
  struct timespec now;
  clock_gettime(CLOCK_MONOTONIC, &now);
  return now.tv_sec * 1e3 + now.tv_nsec / 1e6;
}

int main(int argc, char **argv) {
  int size = argc == 3 ? atoi(argv[1]) : 0, count = argc == 3 ? atoi(argv[2]) : 0;
  if (size < 1 || count < 1) {
    fputs("usage: timing SIZE PHOTO_COUNT\n", stderr);
    return 2;
  }

  Coin coin = coin_strike(size);
  relight_Photo *photos = coin_photograph(&coin, count);
  coin_free(&coin);

  relight_Thresholds thresholds = relight_default_thresholds();
  double start = milliseconds();
  relight_SurfaceOrBadStack fitted = relight_Surface_fit((relight_PhotoSlice){photos, count}, &thresholds);
  if (fitted.kind != relight_SurfaceOrBadStack_ok) return 1;
  printf("fit: %.0f ms\n", milliseconds() - start);
  photos_free(photos, count);

  relight_Layout layout = {.width = size, .height = size, .stride = 4 * (int64_t)size, .format = relight_Format_bgra};
  relight_MutableBytes frame = {allocate(size, layout.stride), size * layout.stride};
  start = milliseconds();
  for (int i = 0; i < FRAME_COUNT; i++) {
    relight_Lamp lamp = {.direction = {cosf(i / 10.0f), sinf(i / 10.0f), 0.5f}, .color = {1, 1, 1}};
    relight_Lighting lighting = {.lamps = {&lamp, 1}, .shine = 2};
    if (relight_Surface_render(&fitted.ok, &lighting, &layout, frame).kind != relight_NothingOrBadRender_ok) return 1;
  }
  printf("render: %.2f ms a frame\n", (milliseconds() - start) / FRAME_COUNT);
  free(frame.data);
  relight_drop_Surface(&fitted.ok);
}
