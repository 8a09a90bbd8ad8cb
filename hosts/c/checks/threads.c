// Checks that several threads can draw one surface at once.
#include <pthread.h>
#include <string.h>
#include "harness.h"

enum { VISITOR_COUNT = 4 };

typedef struct {
  const relight_Surface *surface;
  float lamp_x;
  relight_View view;
  uint8_t expected[FRAME_SIZE], expected_view[FRAME_SIZE], frame[FRAME_SIZE];
} Visitor;

static void *visit(void *argument) {
  Visitor *visitor = argument;
  for (int i = 0; i < 20; i++) {
    draw(visitor->surface, NULL, visitor->lamp_x, visitor->frame);
    CHECK(memcmp(visitor->frame, visitor->expected, FRAME_SIZE) == 0);
    draw(visitor->surface, &visitor->view, visitor->lamp_x, visitor->frame);
    CHECK(memcmp(visitor->frame, visitor->expected_view, FRAME_SIZE) == 0);
  }
  return NULL;
}

// Visitors who share a surface each get the picture that a fit and a render on one core give.
static void check_threads(const relight_Photo *photos) {
  static Visitor visitors[VISITOR_COUNT];
  relight_Surface shared = fit(photos, PHOTO_COUNT, NULL);
  relight_limit_threads(1);
  relight_Surface alone = fit(photos, PHOTO_COUNT, NULL);
  for (int i = 0; i < VISITOR_COUNT; i++) {
    visitors[i].surface = &shared;
    visitors[i].lamp_x = i - 1.5f;
    draw(&alone, NULL, visitors[i].lamp_x, visitors[i].expected);
    visitors[i].view = (relight_View){.center_x = 150, .center_y = 120, .zoom = 0.1 + i * i * 0.5, .turn = 40 * i};
    draw(&alone, &visitors[i].view, visitors[i].lamp_x, visitors[i].expected_view);
  }

  relight_limit_threads(4);
  pthread_t threads[VISITOR_COUNT];
  for (int i = 0; i < VISITOR_COUNT; i++) CHECK(pthread_create(&threads[i], NULL, visit, &visitors[i]) == 0);
  for (int i = 0; i < VISITOR_COUNT; i++) CHECK(pthread_join(threads[i], NULL) == 0);
  relight_drop_Surface(&shared);
  relight_drop_Surface(&alone);
}

int main(void) {
  relight_Photo *photos = photograph_usual_coin();
  check_threads(photos);
  photos_free(photos, PHOTO_COUNT);
}
