// A small exhibit. It photographs a made-up coin, and draws it with the lamp at three places where a
// visitor might touch the screen, and then close up and turned. The four panels go side by side in
// one frame buffer, which is written to standard output as a PPM picture.
#include <math.h>
#include <stdio.h>
#include <stdlib.h>
#include "coin.h"

enum { SIZE = 512, PHOTO_COUNT = 24, PANEL_COUNT = 4, STRIDE = PANEL_COUNT * SIZE * 3 };

static uint8_t screen[SIZE * STRIDE];
static const relight_Layout PANEL = {.width = SIZE, .height = SIZE, .stride = STRIDE, .format = relight_Format_rgb};

// A touch is from -1 to 1 each way. The lamp is overhead at the middle, and grazes at the edge.
static relight_Lamp lamp_at_touch(float x, float y) {
  float z = sqrtf(fmaxf(1 - x * x - y * y, 0.02f));
  float brightness = 0.7f / sqrtf(z);  // A low lamp is turned up, so that the coin stays visible.
  return (relight_Lamp){.direction = {x, y, z}, .color = {brightness, brightness, brightness}};
}

// With no view, this draws the coin at the photographs' own size.
static bool draw_panel(const relight_Surface *surface, int panel, relight_Lamp lamp, const relight_View *view) {
  relight_Lighting lighting = {
      .lamps = {&lamp, 1},
      .ambient = {0.02f, 0.02f, 0.03f},
      .shine = 2,
      .unknown_color = {24, 24, 32},
  };

  // To this panel, the other panels are just padding between its rows.
  size_t start = (size_t)panel * SIZE * 3;
  relight_MutableBytes window = {screen + start, sizeof screen - start};
  relight_NothingOrBadRender drawn = view ? relight_Surface_render_view(surface, view, &lighting, &PANEL, window)
                                          : relight_Surface_render(surface, &lighting, &PANEL, window);
  return drawn.kind == relight_NothingOrBadRender_ok;
}

// A visitor taps the whole coin near its hole, then zooms in on that spot and turns it.
static bool draw_close_up(const relight_Surface *surface, int panel, relight_Lamp lamp) {
  relight_ViewOrBadRender whole = relight_Surface_whole_view(surface, PANEL.width, PANEL.height, &(relight_Levels){0, 0, 0});
  if (whole.kind != relight_ViewOrBadRender_ok) return false;

  relight_View view = whole.ok;
  relight_PositionOrNoneOrBadRender tapped = relight_Surface_pixel_under(surface, &view, PANEL.width, PANEL.height, 256, 80);
  if (tapped.kind != relight_PositionOrNoneOrBadRender_ok || !tapped.ok.is_some) return false;

  view.center_x = tapped.ok.value.x + 0.5;
  view.center_y = tapped.ok.value.y + 0.5;
  view.zoom *= 3;
  view.turn = 30;
  return draw_panel(surface, panel, lamp, &view);
}

int main(void) {
  Coin coin = coin_strike(SIZE);
  relight_Photo *photos = coin_photograph(&coin, PHOTO_COUNT);
  relight_Thresholds thresholds = relight_default_thresholds();
  relight_SurfaceOrBadStack fitted = relight_Surface_fit((relight_PhotoSlice){photos, PHOTO_COUNT}, &thresholds);
  photos_free(photos, PHOTO_COUNT);
  coin_free(&coin);
  if (fitted.kind != relight_SurfaceOrBadStack_ok) {
    fprintf(stderr, "The photographs were refused, for reason %d.\n", fitted.failed.kind);
    return 1;
  }

  fprintf(stderr, "%lld of %d pixels are unknown.\n", (long long)relight_Surface_unknown_count(&fitted.ok), SIZE * SIZE);
  bool is_drawn = draw_panel(&fitted.ok, 0, lamp_at_touch(-0.45f, -0.45f), NULL) &&
                  draw_panel(&fitted.ok, 1, lamp_at_touch(0.97f, -0.1f), NULL) &&
                  draw_panel(&fitted.ok, 2, lamp_at_touch(-0.2f, 0.85f), NULL) &&
                  draw_close_up(&fitted.ok, 3, lamp_at_touch(-0.45f, -0.45f));
  relight_drop_Surface(&fitted.ok);
  if (!is_drawn) {
    fputs("A panel couldn't be drawn.\n", stderr);
    return 1;
  }

  printf("P6\n%d %d\n255\n", PANEL_COUNT * SIZE, SIZE);
  return fwrite(screen, sizeof screen, 1, stdout) == 1 && fflush(stdout) == 0 ? 0 : 1;
}
