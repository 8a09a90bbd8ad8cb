// Tests the built library as the exhibit uses it, on photographs with shadows, glints and noise.
#include <math.h>
#include <pthread.h>
#include <stdio.h>
#include <stdlib.h>
#include <string.h>
#include <sys/mman.h>
#include <time.h>
#include <unistd.h>
#include "coin.h"

#define CHECK(condition) \
  ((condition) ? (void)0 : (fprintf(stderr, "checks.c:%d: %s\n", __LINE__, #condition), exit(1)))

enum { SIZE = 301, ROW_SIZE = SIZE * 4, STRIDE = ROW_SIZE + 13, FRAME_SIZE = (SIZE - 1) * STRIDE + ROW_SIZE };
enum { UNTOUCHED = 0xA5, VISITOR_COUNT = 4 };

static const relight_Layout FRAME = {.width = SIZE, .height = SIZE, .stride = STRIDE, .format = relight_Format_bgra};

static relight_SurfaceOrBadStack try_fit(const relight_Photo *photos, int count) {
  relight_Thresholds thresholds = relight_default_thresholds();
  return relight_Surface_fit((relight_PhotoSlice){photos, count}, &thresholds);
}

static relight_Surface fit(const relight_Photo *photos, int count) {
  relight_SurfaceOrBadStack fitted = try_fit(photos, count);
  CHECK(fitted.kind == relight_SurfaceOrBadStack_ok);
  return fitted.ok;
}

static relight_SurfaceOrBadStack try_fit_with_room(const relight_Photo *photos, int count, relight_RoomPicture room) {
  relight_Thresholds thresholds = relight_default_thresholds();
  return relight_Surface_fit_with_room((relight_PhotoSlice){photos, count}, &room, &thresholds);
}

static relight_Surface fit_with_room(const relight_Photo *photos, int count, relight_RoomPicture room) {
  relight_SurfaceOrBadStack fitted = try_fit_with_room(photos, count, room);
  CHECK(fitted.kind == relight_SurfaceOrBadStack_ok);
  return fitted.ok;
}

static void render(const relight_Surface *surface, float lamp_x, uint8_t *frame) {
  relight_Lamp lamp = {.direction = {lamp_x, 0.3f, 0.5f}, .color = {1, 1, 1}};
  relight_Lighting lighting = {.lamps = {&lamp, 1}, .shine = 2, .unknown_color = {1, 2, 3}};
  memset(frame, UNTOUCHED, FRAME_SIZE);
  relight_MutableBytes bytes = {frame, FRAME_SIZE};
  CHECK(relight_Surface_render(surface, &lighting, &FRAME, bytes).kind == relight_NothingOrBadRender_ok);
}

static relight_NothingOrBadRender try_view(const relight_Surface *surface, relight_View view, float lamp_x, uint8_t *frame) {
  relight_Lamp lamp = {.direction = {lamp_x, 0.3f, 0.5f}, .color = {1, 1, 1}};
  relight_Lighting lighting = {.lamps = {&lamp, 1}, .shine = 2, .unknown_color = {1, 2, 3}};
  memset(frame, UNTOUCHED, FRAME_SIZE);
  return relight_Surface_render_view(surface, &view, &lighting, &FRAME, (relight_MutableBytes){frame, FRAME_SIZE});
}

static double degrees_between(relight_Relief a, relight_Relief b) {
  double dot = 1.0 + (double)a.slope_x * b.slope_x + (double)a.slope_y * b.slope_y;
  double lengths = hypot(1, hypot(a.slope_x, a.slope_y)) * hypot(1, hypot(b.slope_x, b.slope_y));
  return acos(fmin(dot / lengths, 1)) * 180 / M_PI;
}

typedef struct {
  double degrees, color;  // The mean errors of the known pixels.
  double unknown, wrong;  // The shares of the metal that are unknown, and over 10 degrees off.
  int dark_count;         // How many pixels get under a quarter of their true red.
} Errors;

// Photographs and fits the coin, and compares the surface with the truth.
static Errors errors_under(const Coin *coin, const char *name, Rig rig) {
  int size = coin->size, count = rig.count;
  relight_Photo *photos = coin_photograph_under(coin, &rig);
  relight_RoomPicture room = coin_photograph_room(coin);
  relight_Surface surface = coin->room_light > 0 ? fit_with_room(photos, count, room) : fit(photos, count);
  photos_free(photos, count);
  free((void *)room.pixels.data);

  int dark_count = 0;
  double cloth = 0, known = 0, unknown = 0, wrong = 0, degrees = 0, color_error = 0;
  for (int at = 0; at < size * size; at++) {
    relight_Pixel pixel = relight_Surface_pixel(&surface, at % size, at / size);
    if (!coin->is_metal[at]) {
      CHECK(pixel.kind == relight_Pixel_unknown);
      cloth++;
    } else if (pixel.kind == relight_Pixel_unknown) {
      unknown++;
    } else {
      relight_Color found = pixel.known.color, truth = coin->relief[at].color;
      double error = degrees_between(pixel.known, coin->relief[at]);
      known++, degrees += error, wrong += error > 10, dark_count += found.red < truth.red / 4;
      color_error += fabs(found.red - truth.red) + fabs(found.green - truth.green) + fabs(found.blue - truth.blue);
    }
  }

  CHECK(relight_Surface_unknown_count(&surface) == cloth + unknown);
  relight_drop_Surface(&surface);

  double metal = known + unknown;
  Errors errors = {degrees / known, color_error / known / 3, unknown / metal, wrong / metal, dark_count};
  printf("%s, %d photographs, room light %.2f: mean error %.2f degrees, %.2f%% unknown, %.3f%% wrong, color error %.4f, %d dark\n",
         name, count, coin->room_light, errors.degrees, 100 * errors.unknown, 100 * errors.wrong, errors.color, dark_count);
  return errors;
}

static void check_recovery(const Coin *coin, int count, Errors limits) {
  Errors errors = errors_under(coin, "dome", dome_of(count));
  CHECK(errors.degrees <= limits.degrees && errors.unknown <= limits.unknown && errors.wrong <= limits.wrong);
  CHECK(errors.color <= limits.color);
}

// Its sheen is so broad that it touches most of a pixel's samples.
static Coin satin_of(Coin coin) {
  coin.glint_strength = 0.4f;
  coin.glint_sharpness = 20;
  return coin;
}

// Where awkward lamps can't settle a pixel, it's unknown and not wrong. README.md quotes these figures.
static void check_awkward_rigs(void) {
  Coin coin = coin_strike(400), satin = satin_of(coin);
  CHECK(errors_under(&coin, "dome", dome_of(24)).unknown <= 0.005);
  CHECK(errors_under(&satin, "satin, dome", dome_of(24)).unknown <= 0.005);
  CHECK(errors_under(&satin, "satin, dome and high spiral", with_spiral(dome_of(24), 24, 70, 85)).wrong < 0.15);
  CHECK(errors_under(&satin, "satin, dome and high ring", with_ring(dome_of(12), 12, 80)).wrong < 0.15);

  Errors low = errors_under(&coin, "low rings", with_ring(with_ring(with_ring(NO_LAMPS, 12, 10), 8, 35), 4, 60));
  CHECK(low.unknown <= 0.01 && low.dark_count <= 20);

  CHECK(errors_under(&coin, "arc, wobble 1.3", with_arc(NO_LAMPS, 48, 1.3f)).wrong < 0.01);
  CHECK(errors_under(&coin, "arc, wobble 2", with_arc(NO_LAMPS, 48, 2)).wrong < 0.01);
  Errors wide = errors_under(&coin, "arc, wobble 8", with_arc(NO_LAMPS, 48, 8));
  CHECK(wide.unknown <= 0.01 && wide.wrong < 0.001);
  coin_free(&coin);
}

// Copies bytes to memory that ends at a page which can't be touched, so that an overrun crashes.
static uint8_t *fenced_copy(const uint8_t *bytes, size_t size, int protection) {
  size_t page = sysconf(_SC_PAGESIZE), room = (size + page - 1) / page * page;
  uint8_t *start = mmap(NULL, room + page, PROT_READ | PROT_WRITE, MAP_PRIVATE | MAP_ANONYMOUS, -1, 0);
  CHECK(start != MAP_FAILED);
  memcpy(start + room - size, bytes, size);
  CHECK(mprotect(start, room, protection) == 0 && mprotect(start + room, page, PROT_NONE) == 0);
  return start + room - size;
}

static void check_only_pixels_are_written(const relight_Photo *photos, int count) {
  relight_Photo *locked = allocate(count, sizeof *locked);
  for (int i = 0; i < count; i++) {
    locked[i] = photos[i];
    locked[i].pixels.size = (SIZE - 1) * photos[i].layout.stride + SIZE * 3;
    locked[i].pixels.data = fenced_copy(photos[i].pixels.data, locked[i].pixels.size, PROT_READ);
  }

  static const uint8_t blank[FRAME_SIZE];
  uint8_t *frame = fenced_copy(blank, FRAME_SIZE, PROT_READ | PROT_WRITE);
  relight_Surface surface = fit(locked, count);
  for (int lamp_x = -1; lamp_x <= 1; lamp_x++) {
    render(&surface, lamp_x, frame);
    for (int at = 0; at < FRAME_SIZE; at++) {
      relight_Pixel pixel = relight_Surface_pixel(&surface, at % STRIDE / 4, at / STRIDE);
      int channel = at % STRIDE % 4;
      if (at % STRIDE >= ROW_SIZE) CHECK(frame[at] == UNTOUCHED);
      else if (channel == 3) CHECK(frame[at] == 255);
      else if (pixel.kind == relight_Pixel_unknown) CHECK(frame[at] == 3 - channel);
    }
  }
  relight_drop_Surface(&surface);
  free(locked);
}

// An all-black room picture changes nothing. This one can't be written during the fit, or read after.
static void check_black_room(const relight_Photo *photos, int count) {
  static const uint8_t black[FRAME_SIZE];
  uint8_t *pixels = fenced_copy(black, FRAME_SIZE, PROT_READ);
  relight_Surface with = fit_with_room(photos, count, (relight_RoomPicture){.pixels = {pixels, FRAME_SIZE}, .layout = FRAME});
  size_t lead = (uintptr_t)pixels % sysconf(_SC_PAGESIZE);
  CHECK(mprotect(pixels - lead, lead + FRAME_SIZE, PROT_NONE) == 0);

  relight_Surface without = fit(photos, count);
  CHECK(relight_Surface_unknown_count(&with) == relight_Surface_unknown_count(&without));
  for (int at = 0; at < SIZE * SIZE; at++) {
    relight_Pixel a = relight_Surface_pixel(&with, at % SIZE, at / SIZE), b = relight_Surface_pixel(&without, at % SIZE, at / SIZE);
    CHECK(a.kind == b.kind);
    if (a.kind == relight_Pixel_known) CHECK(memcmp(&a.known, &b.known, sizeof a.known) == 0);
  }

  static uint8_t drawn_with[FRAME_SIZE], drawn_without[FRAME_SIZE];
  render(&with, -1, drawn_with);
  render(&without, -1, drawn_without);
  CHECK(memcmp(drawn_with, drawn_without, FRAME_SIZE) == 0);
  relight_drop_Surface(&with);
  relight_drop_Surface(&without);
}

// The frame ends at a page that can't be touched, and has padding between its rows.
static void check_views(const relight_Photo *photos, int count) {
  static uint8_t direct[FRAME_SIZE];
  uint8_t *frame = fenced_copy(direct, FRAME_SIZE, PROT_READ | PROT_WRITE);
  relight_Surface surface = fit(photos, count);
  relight_ViewOrBadRender whole = relight_Surface_whole_view(&surface, SIZE, SIZE, &(relight_Levels){4, 5, 6});
  CHECK(whole.kind == relight_ViewOrBadRender_ok && whole.ok.zoom == 1);
  render(&surface, -1, direct);
  CHECK(try_view(&surface, whole.ok, -1, frame).kind == relight_NothingOrBadRender_ok);
  CHECK(memcmp(frame, direct, FRAME_SIZE) == 0);

  const double zooms[] = {5e-324, 0.01, 0.15, 0.7, 4, 1e308};
  for (int i = 0; i < 6 * 4; i++) {
    relight_View view = {.center_x = 100, .center_y = 77.7, .zoom = zooms[i / 4], .turn = i % 4 * 45, .background = {4, 5, 6}};
    CHECK(try_view(&surface, view, -1, frame).kind == relight_NothingOrBadRender_ok);
    for (int at = 0; at < FRAME_SIZE; at++) {
      relight_PositionOrNone under = relight_Surface_pixel_under(&surface, &view, SIZE, SIZE, at % STRIDE / 4, at / STRIDE).ok;
      int channel = at % STRIDE % 4;
      if (at % STRIDE >= ROW_SIZE) CHECK(frame[at] == UNTOUCHED);
      else if (channel == 3) CHECK(frame[at] == 255);
      else if (!under.is_some) CHECK(frame[at] == 6 - channel);
      else if (relight_Surface_pixel(&surface, under.value.x, under.value.y).kind == relight_Pixel_unknown) CHECK(frame[at] == 3 - channel);
    }
  }

  relight_NothingOrBadRender drawn = try_view(&surface, (relight_View){.zoom = NAN}, -1, frame);
  CHECK(drawn.kind == relight_NothingOrBadRender_failed && drawn.failed.kind == relight_BadRender_bad_view);
  CHECK(drawn.failed.bad_view == relight_BadView_bad_zoom);
  for (int at = 0; at < FRAME_SIZE; at++) CHECK(frame[at] == UNTOUCHED);
  relight_drop_Surface(&surface);
}

typedef struct {
  const relight_Surface *surface;
  float lamp_x;
  relight_View view;
  uint8_t expected[FRAME_SIZE], expected_view[FRAME_SIZE], frame[FRAME_SIZE];
} Visitor;

static void *visit(void *argument) {
  Visitor *visitor = argument;
  for (int i = 0; i < 20; i++) {
    render(visitor->surface, visitor->lamp_x, visitor->frame);
    CHECK(memcmp(visitor->frame, visitor->expected, FRAME_SIZE) == 0);
    try_view(visitor->surface, visitor->view, visitor->lamp_x, visitor->frame);
    CHECK(memcmp(visitor->frame, visitor->expected_view, FRAME_SIZE) == 0);
  }
  return NULL;
}

// Visitors who share a surface each get the picture that a fit and a render on one core give.
static void check_threads(const relight_Photo *photos, int count) {
  static Visitor visitors[VISITOR_COUNT];
  relight_Surface shared = fit(photos, count);
  relight_limit_threads(1);
  relight_Surface alone = fit(photos, count);
  for (int i = 0; i < VISITOR_COUNT; i++) {
    visitors[i].surface = &shared;
    visitors[i].lamp_x = i - 1.5f;
    render(&alone, visitors[i].lamp_x, visitors[i].expected);
    visitors[i].view = (relight_View){.center_x = 150, .center_y = 120, .zoom = 0.1 + i * i * 0.5, .turn = 40 * i};
    CHECK(try_view(&alone, visitors[i].view, visitors[i].lamp_x, visitors[i].expected_view).kind == relight_NothingOrBadRender_ok);
  }

  relight_limit_threads(4);
  pthread_t threads[VISITOR_COUNT];
  for (int i = 0; i < VISITOR_COUNT; i++) CHECK(pthread_create(&threads[i], NULL, visit, &visitors[i]) == 0);
  for (int i = 0; i < VISITOR_COUNT; i++) CHECK(pthread_join(threads[i], NULL) == 0);
  relight_drop_Surface(&shared);
  relight_drop_Surface(&alone);
}

static void check_refusals(const relight_Photo *good) {
  CHECK(try_fit(NULL, 0).failed.kind == relight_BadStack_no_photos);

  relight_Photo photos[3] = {good[0], good[1], good[2]};
  photos[2].layout.stride = INT64_MAX;
  relight_SurfaceOrBadStack fitted = try_fit(photos, 3);
  CHECK(fitted.kind == relight_SurfaceOrBadStack_failed && fitted.failed.kind == relight_BadStack_bad_photo);
  CHECK(fitted.failed.bad_photo.index == 2 && fitted.failed.bad_photo.problem == relight_BadLayout_buffer_too_small);

  photos[1].light.y = NAN;
  fitted = try_fit(photos, 3);
  CHECK(fitted.kind == relight_SurfaceOrBadStack_failed && fitted.failed.kind == relight_BadStack_bad_light);
  CHECK(fitted.failed.bad_light == 1);

  fitted = try_fit_with_room(good, 3, (relight_RoomPicture){.pixels = {NULL, 0}, .layout = FRAME});
  CHECK(fitted.kind == relight_SurfaceOrBadStack_failed && fitted.failed.kind == relight_BadStack_bad_room);
  CHECK(fitted.failed.bad_room == relight_BadLayout_buffer_too_small);

  relight_Surface surface = fit(good, 3);
  relight_Lighting dark = {0};
  relight_NothingOrBadRender drawn = relight_Surface_render(&surface, &dark, &FRAME, (relight_MutableBytes){NULL, 0});
  CHECK(drawn.kind == relight_NothingOrBadRender_failed && drawn.failed.kind == relight_BadRender_bad_frame);
  relight_drop_Surface(&surface);
}

// A fit in a lit room takes about as much processor time as one in a dark room, at best of a few.
static void check_time_with_room(const Coin *in_dark, const Coin *on_show, int count) {
  relight_limit_threads(1);
  relight_Photo *dark_photos = coin_photograph(in_dark, count), *lit_photos = coin_photograph(on_show, count);
  relight_RoomPicture room = coin_photograph_room(on_show);
  double with = INFINITY, without = INFINITY;
  for (int i = 0; i < 7; i++) {
    clock_t start = clock();
    relight_Surface dark = fit(dark_photos, count);
    clock_t middle = clock();
    relight_Surface lit = fit_with_room(lit_photos, count, room);
    with = fmin(with, clock() - middle), without = fmin(without, middle - start);
    relight_drop_Surface(&dark);
    relight_drop_Surface(&lit);
  }
  CHECK(with <= 1.6 * without);
  photos_free(dark_photos, count);
  photos_free(lit_photos, count);
  free((void *)room.pixels.data);
}

// A flat gray surface, every pixel of which is alike.
static relight_Surface fit_gray(int width, int height) {
  size_t size = 3 * (size_t)width * height;
  uint8_t *pixels = memset(allocate(size, 1), 180, size);
  relight_Layout layout = {.width = width, .height = height, .stride = 3 * width, .format = relight_Format_rgb};
  relight_Photo photos[3];
  for (int i = 0; i < 3; i++) photos[i] = (relight_Photo){.pixels = {pixels, size}, .layout = layout, .light = lamp_at(2.1f * i, 45)};
  relight_Surface surface = fit(photos, 3);
  free(pixels);
  return surface;
}

// The least processor time of a few drawings of a gray surface, which has to come out evenly gray.
static double seconds_to_view(const relight_Surface *gray, double zoom, double turn, int width, int height) {
  static uint8_t frame[FRAME_SIZE];
  relight_View view = {relight_Surface_width(gray) / 2.0, relight_Surface_height(gray) / 2.0, .zoom = zoom, .turn = turn};
  relight_Lighting lighting = {.ambient = {M_SQRT1_2, M_SQRT1_2, M_SQRT1_2}};
  relight_Layout layout = {.width = width, .height = height, .stride = 3 * width, .format = relight_Format_rgb};
  relight_MutableBytes bytes = {frame, FRAME_SIZE};
  double least = INFINITY;
  for (int i = 0; i < 9; i++) {
    clock_t start = clock();
    CHECK(relight_Surface_render_view(gray, &view, &lighting, &layout, bytes).kind == relight_NothingOrBadRender_ok);
    least = fmin(least, (double)(clock() - start) / CLOCKS_PER_SEC);
  }
  for (int at = 0; at < 3 * width * height; at++) CHECK(frame[at] == 180);
  return least;
}

// A view takes no longer for the parts of the surface that it doesn't show.
static void check_time_of_views(void) {
  relight_limit_threads(1);
  relight_Surface small = fit_gray(64, 64), large = fit_gray(2048, 2048);
  CHECK(seconds_to_view(&large, 4, 30, 128, 128) <= 4 * seconds_to_view(&small, 4, 30, 128, 128));

  // One pixel that covers it all has to shade it all. A thin frame from corner to corner doesn't.
  double all = seconds_to_view(&large, 1e-30, 0, 1, 1);
  CHECK(seconds_to_view(&large, 1, 45, 2800, 1) <= all / 8);
  relight_drop_Surface(&small);
  relight_drop_Surface(&large);
}

int main(void) {
  Coin coin = coin_strike(SIZE);
  check_recovery(&coin, 8, (Errors){.degrees = 0.7, .color = 0.005, .unknown = 0.001, .wrong = 0.0005});
  check_recovery(&coin, 12, (Errors){.degrees = 0.5, .color = 0.005, .unknown = 0.0001});
  check_recovery(&coin, 24, (Errors){.degrees = 0.3, .color = 0.005});
  check_recovery(&coin, 100, (Errors){.degrees = 0.2, .color = 0.005});

  Coin satin = satin_of(coin);
  check_recovery(&satin, 24, (Errors){.degrees = 1.2, .color = 0.04, .unknown = 0.001, .wrong = 0.002});

  Coin on_show = coin;  // It's in a gallery that's a quarter as bright as a lamp.
  on_show.room_light = 0.25f;
  check_recovery(&on_show, 12, (Errors){.degrees = 0.6, .color = 0.005, .unknown = 0.0001});
  check_recovery(&on_show, 24, (Errors){.degrees = 0.4, .color = 0.005});

  relight_Photo *photos = coin_photograph(&coin, 12);
  check_black_room(photos, 12);
  check_only_pixels_are_written(photos, 12);
  check_views(photos, 12);
  check_threads(photos, 12);
  check_refusals(photos);
  photos_free(photos, 12);
  check_time_with_room(&coin, &on_show, 12);
  coin_free(&coin);
  check_awkward_rigs();
  check_time_of_views();
}
