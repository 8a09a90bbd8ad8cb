// Checks which of its caller's bytes the library reads and writes.
#include <math.h>
#include <string.h>
#include <sys/mman.h>
#include <unistd.h>
#include "harness.h"

// Copies bytes to memory that ends at a page which can't be touched, so that an overrun crashes.
static uint8_t *fenced_copy(const uint8_t *bytes, size_t size, int protection) {
  size_t page = sysconf(_SC_PAGESIZE), room = (size + page - 1) / page * page;
  uint8_t *start = mmap(NULL, room + page, PROT_READ | PROT_WRITE, MAP_PRIVATE | MAP_ANONYMOUS, -1, 0);
  CHECK(start != MAP_FAILED);
  memcpy(start + room - size, bytes, size);
  CHECK(mprotect(start, room, protection) == 0 && mprotect(start + room, page, PROT_NONE) == 0);
  return start + room - size;
}

static bool shows(const uint8_t *bgra, relight_Levels color) {
  return bgra[0] == color.blue && bgra[1] == color.green && bgra[2] == color.red;
}

// Checks a frame's padding, its fourth bytes and its flat colors. `view` is NULL if it was drawn with none.
static void check_bytes(const relight_Surface *surface, const relight_View *view, const uint8_t *frame) {
  for (int at = 0; at < FRAME_SIZE; at++) CHECK(at % STRIDE < ROW_SIZE || frame[at] == UNTOUCHED);

  for (int at = 0; at < SIZE * SIZE; at++) {
    int x = at % SIZE, y = at / SIZE;
    const uint8_t *pixel = frame + y * STRIDE + 4 * x;
    relight_PositionOrNone under = {.is_some = true, .value = {x, y}};
    if (view) under = relight_Surface_pixel_under(surface, view, SIZE, SIZE, x, y).ok;

    CHECK(pixel[3] == 255);
    if (!under.is_some) {
      CHECK(shows(pixel, view->background));
    } else if (relight_Surface_pixel(surface, under.value.x, under.value.y).kind == relight_Pixel_unknown) {
      CHECK(shows(pixel, UNKNOWN_COLOR));
    }
  }
}

static void check_only_pixels_are_written(const relight_Photo *photos) {
  relight_Photo *locked = allocate(PHOTO_COUNT, sizeof *locked);
  for (int i = 0; i < PHOTO_COUNT; i++) {
    locked[i] = photos[i];
    locked[i].pixels.size = (SIZE - 1) * photos[i].layout.stride + SIZE * 3;
    locked[i].pixels.data = fenced_copy(photos[i].pixels.data, locked[i].pixels.size, PROT_READ);
  }

  static const uint8_t blank[FRAME_SIZE];
  uint8_t *frame = fenced_copy(blank, FRAME_SIZE, PROT_READ | PROT_WRITE);
  relight_Surface surface = fit(locked, PHOTO_COUNT, NULL);
  for (int lamp_x = -1; lamp_x <= 1; lamp_x++) {
    draw(&surface, NULL, lamp_x, frame);
    check_bytes(&surface, NULL, frame);
  }
  relight_drop_Surface(&surface);
  free(locked);
}

// An all-black room picture changes nothing. This one can't be written during the fit, or read after.
static void check_black_room(const relight_Photo *photos) {
  static const uint8_t black[FRAME_SIZE];
  uint8_t *pixels = fenced_copy(black, FRAME_SIZE, PROT_READ);
  relight_Surface with = fit(photos, PHOTO_COUNT, &(relight_RoomPicture){.pixels = {pixels, FRAME_SIZE}, .layout = FRAME});
  size_t lead = (uintptr_t)pixels % sysconf(_SC_PAGESIZE);
  CHECK(mprotect(pixels - lead, lead + FRAME_SIZE, PROT_NONE) == 0);

  relight_Surface without = fit(photos, PHOTO_COUNT, NULL);
  CHECK(relight_Surface_unknown_count(&with) == relight_Surface_unknown_count(&without));
  for (int at = 0; at < SIZE * SIZE; at++) {
    relight_Pixel a = relight_Surface_pixel(&with, at % SIZE, at / SIZE), b = relight_Surface_pixel(&without, at % SIZE, at / SIZE);
    CHECK(a.kind == b.kind);
    if (a.kind == relight_Pixel_known) CHECK(memcmp(&a.known, &b.known, sizeof a.known) == 0);
  }

  static uint8_t drawn_with[FRAME_SIZE], drawn_without[FRAME_SIZE];
  draw(&with, NULL, -1, drawn_with);
  draw(&without, NULL, -1, drawn_without);
  CHECK(memcmp(drawn_with, drawn_without, FRAME_SIZE) == 0);
  relight_drop_Surface(&with);
  relight_drop_Surface(&without);
}

// The frame ends at a page that can't be touched, and has padding between its rows.
static void check_views(const relight_Photo *photos) {
  static uint8_t direct[FRAME_SIZE];
  uint8_t *frame = fenced_copy(direct, FRAME_SIZE, PROT_READ | PROT_WRITE);
  relight_Surface surface = fit(photos, PHOTO_COUNT, NULL);
  relight_ViewOrBadRender whole = relight_Surface_whole_view(&surface, SIZE, SIZE, &(relight_Levels){4, 5, 6});
  CHECK(whole.kind == relight_ViewOrBadRender_ok && whole.ok.zoom == 1);
  draw(&surface, NULL, -1, direct);
  draw(&surface, &whole.ok, -1, frame);
  CHECK(memcmp(frame, direct, FRAME_SIZE) == 0);

  const double zooms[] = {5e-324, 0.01, 0.15, 0.7, 4, 1e308};
  for (int i = 0; i < 6 * 4; i++) {
    relight_View view = {.center_x = 100, .center_y = 77.7, .zoom = zooms[i / 4], .turn = i % 4 * 45, .background = {4, 5, 6}};
    draw(&surface, &view, -1, frame);
    check_bytes(&surface, &view, frame);
  }

  relight_NothingOrBadRender drawn = try_draw(&surface, &(relight_View){.zoom = NAN}, -1, frame);
  CHECK(drawn.kind == relight_NothingOrBadRender_failed && drawn.failed.kind == relight_BadRender_bad_view);
  CHECK(drawn.failed.bad_view == relight_BadView_bad_zoom);
  for (int at = 0; at < FRAME_SIZE; at++) CHECK(frame[at] == UNTOUCHED);
  relight_drop_Surface(&surface);
}

int main(void) {
  relight_Photo *photos = photograph_usual_coin();
  check_black_room(photos);
  check_only_pixels_are_written(photos);
  check_views(photos);
  photos_free(photos, PHOTO_COUNT);
}
