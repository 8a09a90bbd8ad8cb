// Compares the fit with the truth, on photographs with shadows, glints and noise.
#include <math.h>
#include "harness.h"

static double degrees_between(relight_Relief a, relight_Relief b) {
  double dot = 1.0 + (double)a.slope_x * b.slope_x + (double)a.slope_y * b.slope_y;
  double lengths = hypot(1, hypot(a.slope_x, a.slope_y)) * hypot(1, hypot(b.slope_x, b.slope_y));
  return acos(fmin(dot / lengths, 1)) * 180 / M_PI;
}

typedef struct {
  double degrees, color;  // The mean errors of the known pixels.
  double unknown, wrong;  // The shares of the metal that are unknown, and over 10 degrees off.
  int dark_count;         // How many pixels get under a quarter of their true red.
} Errors;

// Photographs and fits the coin, and compares the surface with the truth.
static Errors errors_under(const Coin *coin, const char *name, Rig rig) {
  int size = coin->size, count = rig.count;
  relight_Photo *photos = coin_photograph_under(coin, &rig);
  relight_RoomPicture room = coin_photograph_room(coin);
  relight_Surface surface = fit(photos, count, coin->room_light > 0 ? &room : NULL);
  photos_free(photos, count);
  free((void *)room.pixels.data);

  int dark_count = 0;
  double cloth = 0, known = 0, unknown = 0, wrong = 0, degrees = 0, color_error = 0;
  for (int at = 0; at < size * size; at++) {
    relight_Pixel pixel = relight_Surface_pixel(&surface, at % size, at / size);
    if (!coin->is_metal[at]) {
      CHECK(pixel.kind == relight_Pixel_unknown);
      cloth++;
    } else if (pixel.kind == relight_Pixel_unknown) {
      unknown++;
    } else {
      relight_Color found = pixel.known.color, truth = coin->relief[at].color;
      double error = degrees_between(pixel.known, coin->relief[at]);
      known++, degrees += error, wrong += error > 10, dark_count += found.red < truth.red / 4;
      color_error += fabs(found.red - truth.red) + fabs(found.green - truth.green) + fabs(found.blue - truth.blue);
    }
  }

  CHECK(relight_Surface_unknown_count(&surface) == cloth + unknown);
  relight_drop_Surface(&surface);

  double metal = known + unknown;
  Errors errors = {degrees / known, color_error / known / 3, unknown / metal, wrong / metal, dark_count};
  printf("%s, %d photographs, room light %.2f: mean error %.2f degrees, %.2f%% unknown, %.3f%% wrong, color error %.4f, %d dark\n",
         name, count, coin->room_light, errors.degrees, 100 * errors.unknown, 100 * errors.wrong, errors.color, dark_count);
  return errors;
}

static void check_recovery(const Coin *coin, int count, Errors limits) {
  Errors errors = errors_under(coin, "dome", dome_of(count));
  CHECK(errors.degrees <= limits.degrees && errors.unknown <= limits.unknown && errors.wrong <= limits.wrong);
  CHECK(errors.color <= limits.color);
}

// Its sheen is so broad that it touches most of a pixel's samples.
static Coin satin_of(Coin coin) {
  coin.glint_strength = 0.4f;
  coin.glint_sharpness = 20;
  return coin;
}

// Where awkward lamps can't settle a pixel, it's unknown and not wrong. README.md quotes these figures.
static void check_awkward_rigs(void) {
  Coin coin = coin_strike(400), satin = satin_of(coin);
  CHECK(errors_under(&coin, "dome", dome_of(24)).unknown <= 0.005);
  CHECK(errors_under(&satin, "satin, dome", dome_of(24)).unknown <= 0.005);
  CHECK(errors_under(&satin, "satin, dome and high spiral", with_spiral(dome_of(24), 24, 70, 85)).wrong < 0.15);
  CHECK(errors_under(&satin, "satin, dome and high ring", with_ring(dome_of(12), 12, 80)).wrong < 0.15);

  Errors low = errors_under(&coin, "low rings", with_ring(with_ring(with_ring(NO_LAMPS, 12, 10), 8, 35), 4, 60));
  CHECK(low.unknown <= 0.01 && low.dark_count <= 20);

  CHECK(errors_under(&coin, "arc, wobble 1.3", with_arc(NO_LAMPS, 48, 1.3f)).wrong < 0.01);
  CHECK(errors_under(&coin, "arc, wobble 2", with_arc(NO_LAMPS, 48, 2)).wrong < 0.01);
  Errors wide = errors_under(&coin, "arc, wobble 8", with_arc(NO_LAMPS, 48, 8));
  CHECK(wide.unknown <= 0.01 && wide.wrong < 0.001);
  coin_free(&coin);
}

int main(void) {
  Coin coin = coin_strike(SIZE);
  check_recovery(&coin, 8, (Errors){.degrees = 0.7, .color = 0.005, .unknown = 0.001, .wrong = 0.0005});
  check_recovery(&coin, 12, (Errors){.degrees = 0.5, .color = 0.005, .unknown = 0.0001});
  check_recovery(&coin, 24, (Errors){.degrees = 0.3, .color = 0.005});
  check_recovery(&coin, 100, (Errors){.degrees = 0.2, .color = 0.005});

  Coin satin = satin_of(coin);
  check_recovery(&satin, 24, (Errors){.degrees = 1.2, .color = 0.04, .unknown = 0.001, .wrong = 0.002});

  Coin on_show = coin;  // It's in a gallery that's a quarter as bright as a lamp.
  on_show.room_light = 0.25f;
  check_recovery(&on_show, 12, (Errors){.degrees = 0.6, .color = 0.005, .unknown = 0.0001});
  check_recovery(&on_show, 24, (Errors){.degrees = 0.4, .color = 0.005});
  coin_free(&coin);

  check_awkward_rigs();
}
