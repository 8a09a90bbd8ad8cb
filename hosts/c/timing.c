// Times a fit with and without a room picture, a render and some views: timing SIZE PHOTO_COUNT
#include <math.h>
#include <stdio.h>
#include <stdlib.h>
#include <time.h>
#include "coin.h"

enum { FRAME_COUNT = 100, SCREEN_WIDTH = 1920, SCREEN_HEIGHT = 1080 };

static double milliseconds(void) {
  struct timespec now;
  clock_gettime(CLOCK_MONOTONIC, &now);
  return now.tv_sec * 1e3 + now.tv_nsec / 1e6;
}

static relight_Lamp lamp_for_frame(int i) {
  return (relight_Lamp){.direction = {cosf(i / 10.0f), sinf(i / 10.0f), 0.5f}, .color = {1, 1, 1}};
}

static void time_view(const relight_Surface *surface, const char *name, relight_View view) {
  static uint8_t screen[SCREEN_WIDTH * SCREEN_HEIGHT * 4];
  relight_Layout layout = {.width = SCREEN_WIDTH, .height = SCREEN_HEIGHT, .stride = 4 * SCREEN_WIDTH, .format = relight_Format_bgra};
  relight_MutableBytes frame = {screen, sizeof screen};
  double start = milliseconds();
  for (int i = 0; i < FRAME_COUNT; i++) {
    relight_Lamp lamp = lamp_for_frame(i);
    relight_Lighting lighting = {.lamps = {&lamp, 1}, .shine = 2};
    if (relight_Surface_render_view(surface, &view, &lighting, &layout, frame).kind != relight_NothingOrBadRender_ok) exit(1);
  }
  printf("%s: %.2f ms a frame\n", name, (milliseconds() - start) / FRAME_COUNT);
}

static void time_views(const relight_Surface *surface) {
  relight_ViewOrBadRender whole = relight_Surface_whole_view(surface, SCREEN_WIDTH, SCREEN_HEIGHT, &(relight_Levels){0});
  if (whole.kind != relight_ViewOrBadRender_ok) exit(1);

  relight_View view = whole.ok;
  time_view(surface, "whole view", view);
  view.turn = 30;
  time_view(surface, "whole view, turned by 30", view);
  view.zoom = 4, view.turn = 0;
  time_view(surface, "zoom 4", view);
  view.turn = 30;
  time_view(surface, "zoom 4, turned by 30", view);
}

static void time_fit_with_room(Coin coin, int count) {
  coin.room_light = 0.25f;
  relight_Photo *photos = coin_photograph(&coin, count);
  relight_RoomPicture room = coin_photograph_room(&coin);
  relight_Thresholds thresholds = relight_default_thresholds();
  double start = milliseconds();
  relight_SurfaceOrBadStack fitted = relight_Surface_fit_with_room((relight_PhotoSlice){photos, count}, &room, &thresholds);
  if (fitted.kind != relight_SurfaceOrBadStack_ok) exit(1);
  printf("fit with a room picture: %.0f ms\n", milliseconds() - start);
  photos_free(photos, count);
  free((void *)room.pixels.data);
  relight_drop_Surface(&fitted.ok);
}

int main(int argc, char **argv) {
  int size = argc == 3 ? atoi(argv[1]) : 0, count = argc == 3 ? atoi(argv[2]) : 0;
  if (size < 1 || count < 1) {
    fputs("usage: timing SIZE PHOTO_COUNT\n", stderr);
    return 2;
  }

  Coin coin = coin_strike(size);
  time_fit_with_room(coin, count);
  relight_Photo *photos = coin_photograph(&coin, count);
  coin_free(&coin);

  relight_Thresholds thresholds = relight_default_thresholds();
  double start = milliseconds();
  relight_SurfaceOrBadStack fitted = relight_Surface_fit((relight_PhotoSlice){photos, count}, &thresholds);
  if (fitted.kind != relight_SurfaceOrBadStack_ok) return 1;
  printf("fit: %.0f ms\n", milliseconds() - start);
  photos_free(photos, count);

  relight_Layout layout = {.width = size, .height = size, .stride = 4 * (int64_t)size, .format = relight_Format_bgra};
  relight_MutableBytes frame = {allocate(size, layout.stride), size * layout.stride};
  start = milliseconds();
  for (int i = 0; i < FRAME_COUNT; i++) {
    relight_Lamp lamp = lamp_for_frame(i);
    relight_Lighting lighting = {.lamps = {&lamp, 1}, .shine = 2};
    if (relight_Surface_render(&fitted.ok, &lighting, &layout, frame).kind != relight_NothingOrBadRender_ok) return 1;
  }
  printf("render: %.2f ms a frame\n", (milliseconds() - start) / FRAME_COUNT);
  free(frame.data);
  time_views(&fitted.ok);
  relight_drop_Surface(&fitted.ok);
}
