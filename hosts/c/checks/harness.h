// What the checks of the built library share. Each of the other files here is a program of checks.
#ifndef HARNESS_H
#define HARNESS_H
#include <stdio.h>
#include <stdlib.h>
#include "../coin.h"

#define CHECK(condition) \
  ((condition) ? (void)0 : (fprintf(stderr, "%s:%d: %s\n", __FILE__, __LINE__, #condition), exit(1)))

// The usual coin is SIZE pixels across, and is drawn into a FRAME that has padding between its rows.
enum { SIZE = 301, PHOTO_COUNT = 12 };
enum { ROW_SIZE = SIZE * 4, STRIDE = ROW_SIZE + 13, FRAME_SIZE = (SIZE - 1) * STRIDE + ROW_SIZE };
extern const relight_Layout FRAME;

// Takes PHOTO_COUNT photographs of the usual coin.
relight_Photo *photograph_usual_coin(void);

// These fit at the default thresholds. `room` is NULL if there's no room picture.
relight_SurfaceOrBadStack try_fit(const relight_Photo *photos, int count, const relight_RoomPicture *room);
relight_Surface fit(const relight_Photo *photos, int count, const relight_RoomPicture *room);
double seconds_to_fit(const relight_Photo *photos, int count, const relight_RoomPicture *room);  // Of processor time.

// These fill a FRAME with UNTOUCHED, and draw into it under one lamp. `view` is NULL for none.
enum { UNTOUCHED = 0xA5 };
extern const relight_Levels UNKNOWN_COLOR;
relight_NothingOrBadRender try_draw(const relight_Surface *surface, const relight_View *view, float lamp_x, uint8_t *frame);
void draw(const relight_Surface *surface, const relight_View *view, float lamp_x, uint8_t *frame);

#endif
