// Checks that an arc of lamps takes at most three times as long to fit as a dome: arcs SIZE
#include <math.h>
#include <stdio.h>
#include <stdlib.h>
#include <time.h>
#include "coin.h"

enum { LAMP_COUNT = 48 };

static double seconds_to_fit(const relight_Photo *photos, int count) {
  relight_Thresholds thresholds = relight_default_thresholds();
  clock_t start = clock();
  relight_SurfaceOrBadStack fitted = relight_Surface_fit((relight_PhotoSlice){photos, count}, &thresholds);
  double seconds = (double)(clock() - start) / CLOCKS_PER_SEC;
  if (fitted.kind != relight_SurfaceOrBadStack_ok) exit(1);
  relight_drop_Surface(&fitted.ok);
  return seconds;
}

// Compares the least processor time of a few fits. They take turns, in case the machine is busy.
static double times_as_long(const Coin *coin, Rig rig, const relight_Photo *dome_photos) {
  relight_Photo *photos = coin_photograph_under(coin, &rig);
  double least = INFINITY, dome_least = INFINITY;
  for (int i = 0; i < 5; i++) {
    least = fmin(least, seconds_to_fit(photos, rig.count));
    dome_least = fmin(dome_least, seconds_to_fit(dome_photos, LAMP_COUNT));
  }
  photos_free(photos, rig.count);
  return least / dome_least;
}

int main(int argc, char **argv) {
  int size = argc == 2 ? atoi(argv[1]) : 0;
  if (size < 1) {
    fputs("usage: arcs SIZE\n", stderr);
    return 2;
  }

  Coin coin = coin_strike(size);
  relight_Photo *dome_photos = coin_photograph(&coin, LAMP_COUNT);
  double worst = times_as_long(&coin, with_arc(NO_LAMPS, LAMP_COUNT, 1.3f), dome_photos);
  printf("wobble 1.3: %.1f times as long as a dome\n", worst);
  photos_free(dome_photos, LAMP_COUNT);
  coin_free(&coin);
  return worst <= 3 ? 0 : 1;
}
