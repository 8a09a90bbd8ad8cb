#include "harness.h"
#include <string.h>
#include <time.h>

const relight_Layout FRAME = {.width = SIZE, .height = SIZE, .stride = STRIDE, .format = relight_Format_bgra};
const relight_Levels UNKNOWN_COLOR = {1, 2, 3};

relight_Photo *photograph_usual_coin(void) {
  Coin coin = coin_strike(SIZE);
  relight_Photo *photos = coin_photograph(&coin, PHOTO_COUNT);
  coin_free(&coin);
  return photos;
}

relight_SurfaceOrBadStack try_fit(const relight_Photo *photos, int count, const relight_RoomPicture *room) {
  relight_Thresholds thresholds = relight_default_thresholds();
  relight_PhotoSlice stack = {photos, count};
  return room ? relight_Surface_fit_with_room(stack, room, &thresholds) : relight_Surface_fit(stack, &thresholds);
}

relight_Surface fit(const relight_Photo *photos, int count, const relight_RoomPicture *room) {
  relight_SurfaceOrBadStack fitted = try_fit(photos, count, room);
  CHECK(fitted.kind == relight_SurfaceOrBadStack_ok);
  return fitted.ok;
}

double seconds_to_fit(const relight_Photo *photos, int count, const relight_RoomPicture *room) {
  clock_t start = clock();
  relight_Surface surface = fit(photos, count, room);
  double seconds = (double)(clock() - start) / CLOCKS_PER_SEC;
  relight_drop_Surface(&surface);
  return seconds;
}

relight_NothingOrBadRender try_draw(const relight_Surface *surface, const relight_View *view, float lamp_x, uint8_t *frame) {
  relight_Lamp lamp = {.direction = {lamp_x, 0.3f, 0.5f}, .color = {1, 1, 1}};
  relight_Lighting lighting = {.lamps = {&lamp, 1}, .shine = 2, .unknown_color = UNKNOWN_COLOR};
  relight_MutableBytes bytes = {memset(frame, UNTOUCHED, FRAME_SIZE), FRAME_SIZE};
  return view ? relight_Surface_render_view(surface, view, &lighting, &FRAME, bytes)
              : relight_Surface_render(surface, &lighting, &FRAME, bytes);
}

void draw(const relight_Surface *surface, const relight_View *view, float lamp_x, uint8_t *frame) {
  CHECK(try_draw(surface, view, lamp_x, frame).kind == relight_NothingOrBadRender_ok);
}
