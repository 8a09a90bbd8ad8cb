// A made-up coin and a camera, which stand in for the museum's photographs.
#ifndef COIN_H
#define COIN_H
#include "relight.h"

// A worn bronze coin with a hole in it, on black cloth. Each array has size * size items.
typedef struct {
  int size;
  float *height;           // In pixels, toward the camera.
  relight_Relief *relief;  // The truth that a fit should find.
  bool *is_metal;
  float glint_strength, glint_sharpness;
} Coin;

Coin coin_strike(int size);
void coin_free(Coin *coin);

// Photographs the coin under a dome of lamps, with cast shadows, glints, stray light and noise.
relight_Photo *coin_photograph(const Coin *coin, int count);
void photos_free(relight_Photo *photos, int count);

// Allocates zeroed memory, or ends the program.
void *allocate(size_t count, size_t size);

#endif
