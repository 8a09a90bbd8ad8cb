// A made-up coin and a camera, which stand in for the museum's photographs.
#ifndef COIN_H
#define COIN_H
#include "relight.h"

// A worn bronze coin with a hole in it, on black cloth. Each array has size * size items.
typedef struct {
  int size;
  float *height;           // In pixels, toward the camera.
  relight_Relief *relief;  // The truth that a fit should find.
  bool *is_metal;
  float glint_strength, glint_sharpness;
  float room_light;  // How bright the room is, as a share of a lamp. It's dark at first.
} Coin;

Coin coin_strike(int size);
void coin_free(Coin *coin);

// Some lamps, one for each photograph. Their heights are in degrees above the table.
typedef struct {
  int count;
  relight_Direction lamps[1000];
} Rig;

relight_Direction lamp_at(float turn, float degrees_up);

// Each of these returns a rig with more lamps at its end. NO_LAMPS is the one to start from.
#define NO_LAMPS ((Rig){0})
Rig with_spiral(Rig rig, int count, float lowest, float highest);
Rig with_ring(Rig rig, int count, float height);
// A lamp that's moved over the coin by hand, up to `wobble` degrees out of one plane.
Rig with_arc(Rig rig, int count, float wobble);

// The usual rig, which is a spiral from 15 to 70 degrees.
Rig dome_of(int count);

// Photographs the coin with cast shadows, glints, stray light and noise.
relight_Photo *coin_photograph_under(const Coin *coin, const Rig *rig);
relight_Photo *coin_photograph(const Coin *coin, int count);  // Under a dome.
void photos_free(relight_Photo *photos, int count);

// Takes a picture of the coin with all of the lamps off. The caller frees its pixels.
relight_RoomPicture coin_photograph_room(const Coin *coin);

// Allocates zeroed memory, or ends the program.
void *allocate(size_t count, size_t size);

#endif
