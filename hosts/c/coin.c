#include "coin.h"
#include <math.h>
#include <stdio.h>
#include <stdlib.h>

static const float PI = 3.14159265f;
static const float RADIUS = 0.94f;    // The picture runs from -1 to 1.
static const float TALLEST = 0.045f;  // Nothing on the coin is higher than this.

void *allocate(size_t count, size_t size) {
  void *memory = calloc(count, size);
  if (!memory) {
    fputs("out of memory\n", stderr);
    exit(1);
  }
  return memory;
}

// Rises smoothly from 0 to 1 as `inside` goes from 0 to `width`.
static float ramp(float inside, float width) {
  float t = fminf(fmaxf(inside / width, 0), 1);
  return t * t * (3 - 2 * t);
}

static float hole_distance(float x, float y) { return hypotf(x, y + 0.64f) - 0.06f; }

// A sun with sixteen rays, in a ring of beads and a rim. It's worn flatter toward the lower right.
static float height_at(float x, float y) {
  float radius = hypotf(x, y), turn = atan2f(y, x);
  float rim = 0.03f * ramp(radius - 0.83f, 0.05f) * ramp(RADIUS + 0.03f - radius, 0.07f);
  float beads = 0.016f * ramp(0.04f - hypotf(radius - 0.77f, 0.77f * remainderf(turn, PI / 24)), 0.035f);
  float ray_width = 0.075f * ramp(radius - 0.12f, 0.14f) * (0.68f - radius) / 0.42f;
  float rays = 0.022f * ramp(ray_width - radius * fabsf(remainderf(turn - PI / 16, PI / 8)), 0.05f);
  float boss = 0.04f * ramp(0.17f - radius, 0.12f);
  float dents = 0.0005f * sinf(31 * x + 3 * sinf(17 * y)) * sinf(27 * y + 3 * sinf(13 * x));
  float wear = 1 - 0.8f * ramp(x + y + 0.2f, 1.1f);
  return (rim + wear * (beads + rays + boss) + dents) * ramp(hole_distance(x, y) + 0.02f, 0.06f);
}

// Bronze, with green patina in the low places.
static relight_Color color_at(float x, float y, float height) {
  float blotches = sinf(5 * x + 2 * sinf(9 * y)) * sinf(6 * y + 2 * sinf(7 * x));
  float patina = ramp(blotches + 0.2f, 1.2f) * ramp(0.008f - height, 0.008f);
  return (relight_Color){0.48f - 0.33f * patina, 0.27f - 0.03f * patina, 0.10f + 0.07f * patina};
}

Coin coin_strike(int size) {
  size_t area = (size_t)size * size;
  Coin coin = {size, allocate(area, sizeof(float)), allocate(area, sizeof(relight_Relief)),
               allocate(area, sizeof(bool)), .glint_strength = 1.2f, .glint_sharpness = 120};
  for (size_t at = 0; at < area; at++) {
    float x = (at % size + 0.5f) * 2 / size - 1, y = (at / size + 0.5f) * 2 / size - 1;
    if (hypotf(x, y) > RADIUS || hole_distance(x, y) < 0) continue;

    float height = height_at(x, y), step = 0.001f;
    coin.is_metal[at] = true;
    coin.height[at] = height * size / 2;
    coin.relief[at] = (relight_Relief){
        .slope_x = (height_at(x + step, y) - height_at(x - step, y)) / (2 * step),
        .slope_y = (height_at(x, y + step) - height_at(x, y - step)) / (2 * step),
        .color = color_at(x, y, height),
    };
  }
  return coin;
}

void coin_free(Coin *coin) {
  free(coin->height);
  free(coin->relief);
  free(coin->is_metal);
}

// Walks from a pixel toward the lamp, to see whether some relief is in the way.
static bool is_shadowed(const Coin *coin, int column, int row, relight_Direction lamp) {
  float step = coin->size / 128.0f, margin = coin->size / 1000.0f + 0.5f;
  float x = column + 0.5f, y = row + 0.5f, z = coin->height[(size_t)row * coin->size + column];
  while (z < TALLEST * coin->size / 2) {
    x += lamp.x * step, y += lamp.y * step, z += lamp.z * step;
    if (x < 0 || y < 0 || x >= coin->size || y >= coin->size) break;
    if (coin->height[(size_t)y * coin->size + (size_t)x] > z + margin) return true;
  }
  return false;
}

// Turns light into an sRGB level, with up to two levels of noise.
static uint8_t expose(float light, uint32_t *noise) {
  *noise = *noise * 1664525 + 1013904223;
  float coded = light <= 0.0031308f ? 12.92f * light : 1.055f * powf(light, 1 / 2.4f) - 0.055f;
  return (uint8_t)fminf(fmaxf(255 * coded + (*noise >> 16) / 16384.0f - 1.5f, 0), 255);
}

static relight_Photo take_photo(const Coin *coin, relight_Direction lamp, uint32_t noise) {
  size_t stride = 3 * (size_t)coin->size + 5, size = stride * coin->size;
  uint8_t *pixels = allocate(size, 1);
  for (int row = 0; row < coin->size; row++) {
    for (int column = 0; column < coin->size; column++) {
      size_t at = (size_t)row * coin->size + column;
      relight_Relief relief = coin->relief[at];
      float length = sqrtf(1 + relief.slope_x * relief.slope_x + relief.slope_y * relief.slope_y);
      float facing = (lamp.z - relief.slope_x * lamp.x - relief.slope_y * lamp.y) / length;
      float matte = 0.02f * length, glint = 0;  // Stray light keeps the shadows from being black.
      if (coin->is_metal[at] && facing > 0 && !is_shadowed(coin, column, row, lamp)) {
        matte = facing;
        glint = coin->glint_strength * powf((facing + 1 / length) / sqrtf(2 + 2 * lamp.z), coin->glint_sharpness);
      }

      matte += coin->room_light;
      uint8_t *pixel = pixels + row * stride + 3 * column;
      pixel[0] = expose(relief.color.red * matte + glint, &noise);
      pixel[1] = expose(relief.color.green * matte + glint, &noise);
      pixel[2] = expose(relief.color.blue * matte + glint, &noise);
    }
  }

  relight_Layout layout = {.width = coin->size, .height = coin->size, .stride = stride, .format = relight_Format_rgb};
  return (relight_Photo){.pixels = {pixels, size}, .layout = layout, .light = lamp};
}

relight_Direction lamp_at(float turn, float degrees_up) {
  float up = degrees_up * PI / 180;
  return (relight_Direction){cosf(up) * cosf(turn), cosf(up) * sinf(turn), sinf(up)};
}

static void add_lamp(Rig *rig, relight_Direction lamp) {
  if (rig->count == sizeof rig->lamps / sizeof lamp) {
    fputs("too many lamps\n", stderr);
    exit(1);
  }
  rig->lamps[rig->count++] = lamp;
}

Rig with_spiral(Rig rig, int count, float lowest, float highest) {
  for (int i = 0; i < count; i++) add_lamp(&rig, lamp_at(2.4f * i, lowest + (highest - lowest) * (i + 0.5f) / count));
  return rig;
}

Rig with_ring(Rig rig, int count, float height) {
  for (int i = 0; i < count; i++) add_lamp(&rig, lamp_at(2 * PI * i / count, height));
  return rig;
}

Rig with_arc(Rig rig, int count, float wobble) {
  for (int i = 0; i < count; i++) {
    float along = (17 + 148.8f * i / count) * PI / 180, aside = wobble * sinf(i * i) * PI / 180;
    add_lamp(&rig, (relight_Direction){cosf(along) * cosf(aside), sinf(aside), sinf(along) * cosf(aside)});
  }
  return rig;
}

Rig dome_of(int count) { return with_spiral(NO_LAMPS, count, 15, 70); }

relight_Photo *coin_photograph_under(const Coin *coin, const Rig *rig) {
  relight_Photo *photos = allocate(rig->count, sizeof *photos);
  for (int i = 0; i < rig->count; i++) photos[i] = take_photo(coin, rig->lamps[i], i);
  return photos;
}

relight_Photo *coin_photograph(const Coin *coin, int count) {
  Rig dome = dome_of(count);
  return coin_photograph_under(coin, &dome);
}

relight_RoomPicture coin_photograph_room(const Coin *coin) {
  size_t area = (size_t)coin->size * coin->size;
  uint8_t *pixels = allocate(area, 4);
  uint32_t noise = UINT32_MAX;
  for (size_t at = 0; at < area; at++) {
    relight_Color color = coin->relief[at].color;
    pixels[4 * at] = expose(color.blue * coin->room_light, &noise);
    pixels[4 * at + 1] = expose(color.green * coin->room_light, &noise);
    pixels[4 * at + 2] = expose(color.red * coin->room_light, &noise);
    pixels[4 * at + 3] = 255;
  }

  relight_Layout layout = {.width = coin->size, .height = coin->size, .stride = 4 * coin->size, .format = relight_Format_bgra};
  return (relight_RoomPicture){.pixels = {pixels, 4 * area}, .layout = layout};
}

void photos_free(relight_Photo *photos, int count) {
  for (int i = 0; i < count; i++) free((void *)photos[i].pixels.data);
  free(photos);
}
