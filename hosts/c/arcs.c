// Checks that an arc of lamps takes at most three times as long to fit as a dome: arcs SIZE
#include <math.h>
#include <stdio.h>
#include <stdlib.h>
#include <time.h>
#include "coin.h"

enum { LAMP_COUNT = 48 };

static double seconds_to_fit(const relight_Photo *photos, int count) {
  relight_Thresholds thresholds = relight_default_thresholds();
  clock_t start = clock();
  relight_SurfaceOrBadStack fitted = relight_Surface_fit((relight_PhotoSlice){photos, count}, &thresholds);
  double seconds = (double)(clock() - start) / CLOCKS_PER_SEC;
  if (fitted.kind != relight_SurfaceOrBadStack_ok) exit(1);
  relight_drop_Surface(&fitted.ok);
  return seconds;
}

// Compares the least processor time of a few fits. They take turns, in case the machine is busy.
static double times_as_long(const Coin *coin, Rig rig, const relight_Photo *dome_photos) {
  relight_Photo *photos = coin_photograph_under(coin, &rig);
  double least = INFINITY, dome_least = INFINITY;
  for (int i = 0; i < 5; i++) {
    least = fmin(least, seconds_to_fit(photos, rig.count));
    dome_least = fmin(dome_least, seconds_to_fit(dome_photos, LAMP_COUNT));
  }
  photos_free(photos, rig.count);
  return least / dome_least;
}

int main(int argc, char **argv) {
  int size = argc == 2 ? atoi(argv[1]) : 0;
  if (size < 1) {
    fputs("usage: arcs SIZE\n", stderr);
    return 2;
  }

  Coin coin = coin_strike(size);
  relight_Photo *dome_photos = coin_photograph(&coin, LAMP_COUNT);
  const float wobbles[] = {0, 1, 1.3f, 1.5f, 2, 2.5f, 3, 3.5f, 4, 4.5f, 5, 6, 8, 12};
  double worst = 0;
  for (size_t i = 0; i < sizeof wobbles / sizeof *wobbles; i++) {
    Rig arc = with_arc(NO_LAMPS, LAMP_COUNT, wobbles[i]);
    double alone = times_as_long(&coin, arc, dome_photos);

    // With a lamp beside the arc, the fit also has to ask whether the arc would do without it.
    arc.lamps[LAMP_COUNT - 1] = lamp_at(1.5f, 40);
    double beside = times_as_long(&coin, arc, dome_photos);
    printf("wobble %.1f: %.1f times as long as a dome, or %.1f with a lamp beside it\n", wobbles[i], alone, beside);
    worst = fmax(worst, fmax(alone, beside));
  }
  photos_free(dome_photos, LAMP_COUNT);
  coin_free(&coin);
  return worst <= 3 ? 0 : 1;
}
