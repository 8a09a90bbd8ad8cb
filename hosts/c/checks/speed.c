// Compares the times of fits and of views. arcs.c does that for rigs of lamps.
#include <math.h>
#include <string.h>
#include <time.h>
#include "harness.h"

// A fit in a lit room takes about as much processor time as one in a dark room, at best of a few.
static void check_time_with_room(void) {
  Coin in_dark = coin_strike(SIZE), on_show = in_dark;
  on_show.room_light = 0.25f;
  relight_Photo *dark_photos = coin_photograph(&in_dark, PHOTO_COUNT), *lit_photos = coin_photograph(&on_show, PHOTO_COUNT);
  relight_RoomPicture room = coin_photograph_room(&on_show);
  coin_free(&in_dark);

  double with = INFINITY, without = INFINITY;
  for (int i = 0; i < 7; i++) {
    without = fmin(without, seconds_to_fit(dark_photos, PHOTO_COUNT, NULL));
    with = fmin(with, seconds_to_fit(lit_photos, PHOTO_COUNT, &room));
  }
  CHECK(with <= 1.6 * without);
  photos_free(dark_photos, PHOTO_COUNT);
  photos_free(lit_photos, PHOTO_COUNT);
  free((void *)room.pixels.data);
}

// A flat gray surface, every pixel of which is alike.
static relight_Surface fit_gray(int width, int height) {
  size_t size = 3 * (size_t)width * height;
  uint8_t *pixels = memset(allocate(size, 1), 180, size);
  relight_Layout layout = {.width = width, .height = height, .stride = 3 * width, .format = relight_Format_rgb};
  relight_Photo photos[3];
  for (int i = 0; i < 3; i++) photos[i] = (relight_Photo){.pixels = {pixels, size}, .layout = layout, .light = lamp_at(2.1f * i, 45)};
  relight_Surface surface = fit(photos, 3, NULL);
  free(pixels);
  return surface;
}

// The least processor time of a few drawings of a gray surface, which has to come out evenly gray.
static double seconds_to_view(const relight_Surface *gray, double zoom, double turn, int width, int height) {
  static uint8_t frame[FRAME_SIZE];
  relight_View view = {relight_Surface_width(gray) / 2.0, relight_Surface_height(gray) / 2.0, .zoom = zoom, .turn = turn};
  relight_Lighting lighting = {.ambient = {M_SQRT1_2, M_SQRT1_2, M_SQRT1_2}};
  relight_Layout layout = {.width = width, .height = height, .stride = 3 * width, .format = relight_Format_rgb};
  relight_MutableBytes bytes = {frame, FRAME_SIZE};
  double least = INFINITY;
  for (int i = 0; i < 9; i++) {
    clock_t start = clock();
    CHECK(relight_Surface_render_view(gray, &view, &lighting, &layout, bytes).kind == relight_NothingOrBadRender_ok);
    least = fmin(least, (double)(clock() - start) / CLOCKS_PER_SEC);
  }
  for (int at = 0; at < 3 * width * height; at++) CHECK(frame[at] == 180);
  return least;
}

// A view takes no longer for the parts of the surface that it doesn't show.
static void check_time_of_views(void) {
  relight_Surface small = fit_gray(64, 64), large = fit_gray(2048, 2048);
  CHECK(seconds_to_view(&large, 4, 30, 128, 128) <= 4 * seconds_to_view(&small, 4, 30, 128, 128));

  // One pixel that covers it all has to shade it all. A thin frame from corner to corner doesn't.
  double all = seconds_to_view(&large, 1e-30, 0, 1, 1);
  CHECK(seconds_to_view(&large, 1, 45, 2800, 1) <= all / 8);
  relight_drop_Surface(&small);
  relight_drop_Surface(&large);
}

int main(void) {
  relight_limit_threads(1);
  check_time_with_room();
  check_time_of_views();
}
