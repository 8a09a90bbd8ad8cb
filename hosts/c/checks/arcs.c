// Checks that an arc of lamps takes at most three times as long to fit as a dome: arcs SIZE
#include <math.h>
#include <string.h>
#include "harness.h"

enum { LAMP_COUNT = 48, PATCH_SIZE = 96, MOST_TIMES_AS_LONG = 3 };

// Compares the least processor time of a few fits, and frees the arc's photographs. The fits take
// turns, in case the machine is busy.
static double times_as_long(relight_Photo *arc_photos, const relight_Photo *dome_photos) {
  double least = INFINITY, dome_least = INFINITY;
  for (int i = 0; i < 5; i++) {
    least = fmin(least, seconds_to_fit(arc_photos, LAMP_COUNT, NULL));
    dome_least = fmin(dome_least, seconds_to_fit(dome_photos, LAMP_COUNT, NULL));
  }
  photos_free(arc_photos, LAMP_COUNT);
  return least / dome_least;
}

// Moves one of an arc's lamps to stand beside it. The fit then also has to ask whether the arc would
// do without that lamp.
static Rig with_lamp_aside(Rig arc, int index) {
  arc.lamps[index] = lamp_at(1.5f, 40);
  return arc;
}

// Times the coin under an arc at each wobble, and returns the worst.
static double time_wobbly_arcs(int size) {
  Coin coin = coin_strike(size);
  relight_Photo *dome_photos = coin_photograph(&coin, LAMP_COUNT);
  const float wobbles[] = {0, 1, 1.3f, 1.5f, 2, 2.5f, 3, 3.5f, 4, 4.5f, 5, 6, 8, 12};
  double worst = 0;
  for (size_t i = 0; i < sizeof wobbles / sizeof *wobbles; i++) {
    Rig arc = with_arc(NO_LAMPS, LAMP_COUNT, wobbles[i]), aided = with_lamp_aside(arc, LAMP_COUNT - 1);
    double alone = times_as_long(coin_photograph_under(&coin, &arc), dome_photos);
    double beside = times_as_long(coin_photograph_under(&coin, &aided), dome_photos);
    printf("wobble %.1f: %.1f times as long as a dome, or %.1f with a lamp beside it\n", wobbles[i], alone, beside);
    worst = fmax(worst, fmax(alone, beside));
  }
  photos_free(dome_photos, LAMP_COUNT);
  coin_free(&coin);
  return worst;
}

// Turns a rig around the coin by some radians.
static Rig turned(Rig rig, float turn) {
  for (int i = 0; i < rig.count; i++) {
    relight_Direction lamp = rig.lamps[i];
    rig.lamps[i].x = lamp.x * cosf(turn) - lamp.y * sinf(turn);
    rig.lamps[i].y = lamp.x * sinf(turn) + lamp.y * cosf(turn);
  }
  return rig;
}

// One lamp's light is multiplied by a factor, as a shadow or a glint would.
typedef struct {
  int lamp;
  float factor;
} Spoiling;

// Photographs a flat gray patch, so that the spoiled lamp is spoiled at every pixel.
static relight_Photo *photograph_patch(Rig rig, Spoiling spoiled) {
  relight_Layout layout = {.width = PATCH_SIZE, .height = PATCH_SIZE, .stride = PATCH_SIZE * 3, .format = relight_Format_rgb};
  size_t size = PATCH_SIZE * layout.stride;
  relight_Photo *photos = allocate(rig.count, sizeof *photos);
  for (int i = 0; i < rig.count; i++) {
    float light = 0.35f * rig.lamps[i].z * (i == spoiled.lamp ? spoiled.factor : 1);
    uint8_t *pixels = memset(allocate(size, 1), lroundf(255 * powf(light, 1 / 2.2f)), size);
    photos[i] = (relight_Photo){.pixels = {pixels, size}, .layout = layout, .light = rig.lamps[i]};
  }
  return photos;
}

// Times arcs that are turned each way, with a lamp beside them at each place in the stack, and with
// that lamp or another spoiled. Returns the worst.
static double time_spoiled_arcs(void) {
  relight_Photo *dome_photos = photograph_patch(dome_of(LAMP_COUNT), (Spoiling){7, 1.9f});
  double worst = 0;
  for (int i = 0; i < 6; i++) {
    int aside = (LAMP_COUNT - 1) * i / 5;
    Rig arc = turned(with_lamp_aside(with_arc(NO_LAMPS, LAMP_COUNT, 0.2f * i), aside), 0.7f * i);
    const Spoiling spoilings[] = {{aside, 0}, {aside, 1.9f}, {13, 0.3f}, {13, 1.9f}};
    for (size_t k = 0; k < sizeof spoilings / sizeof *spoilings; k++) {
      worst = fmax(worst, times_as_long(photograph_patch(arc, spoilings[k]), dome_photos));
    }
  }
  printf("turned and spoiled: up to %.1f times as long as a dome\n", worst);
  photos_free(dome_photos, LAMP_COUNT);
  return worst;
}

int main(int argc, char **argv) {
  int size = argc == 2 ? atoi(argv[1]) : 0;
  if (size < 1) {
    fputs("usage: arcs SIZE\n", stderr);
    return 2;
  }

  double wobbly = time_wobbly_arcs(size), spoiled = time_spoiled_arcs();
  return fmax(wobbly, spoiled) <= MOST_TIMES_AS_LONG ? 0 : 1;
}
