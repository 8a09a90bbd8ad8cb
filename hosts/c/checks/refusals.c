// Checks that a C caller is told why a call was refused.
#include <math.h>
#include "harness.h"

static void check_refusals(const relight_Photo *good) {
  CHECK(try_fit(NULL, 0, NULL).failed.kind == relight_BadStack_no_photos);

  relight_Photo photos[3] = {good[0], good[1], good[2]};
  photos[2].layout.stride = INT64_MAX;
  relight_SurfaceOrBadStack fitted = try_fit(photos, 3, NULL);
  CHECK(fitted.kind == relight_SurfaceOrBadStack_failed && fitted.failed.kind == relight_BadStack_bad_photo);
  CHECK(fitted.failed.bad_photo.index == 2 && fitted.failed.bad_photo.problem == relight_BadLayout_buffer_too_small);

  photos[1].light.y = NAN;
  fitted = try_fit(photos, 3, NULL);
  CHECK(fitted.kind == relight_SurfaceOrBadStack_failed && fitted.failed.kind == relight_BadStack_bad_light);
  CHECK(fitted.failed.bad_light == 1);

  fitted = try_fit(good, 3, &(relight_RoomPicture){.pixels = {NULL, 0}, .layout = FRAME});
  CHECK(fitted.kind == relight_SurfaceOrBadStack_failed && fitted.failed.kind == relight_BadStack_bad_room);
  CHECK(fitted.failed.bad_room == relight_BadLayout_buffer_too_small);

  relight_Surface surface = fit(good, 3, NULL);
  relight_Lighting dark = {0};
  relight_NothingOrBadRender drawn = relight_Surface_render(&surface, &dark, &FRAME, (relight_MutableBytes){NULL, 0});
  CHECK(drawn.kind == relight_NothingOrBadRender_failed && drawn.failed.kind == relight_BadRender_bad_frame);
  relight_drop_Surface(&surface);
}

int main(void) {
  relight_Photo *photos = photograph_usual_coin();
  check_refusals(photos);
  photos_free(photos, PHOTO_COUNT);
}
