// Plays shows that are cut into a shot or a move for every frame, and prints how long they took.
#include <cmath>
#include <cstdio>
#include <ctime>

#include "expect.hpp"
#include "studio.hpp"

using namespace studio;

// Returns the processor's time, which doesn't count waiting on a busy machine.
static double seconds_since(std::clock_t started) { return double(std::clock() - started) / CLOCKS_PER_SEC; }

// Camera 1 rests in front of camera 0.
static Plan two_at_rest() {
  Plan plan{14000, 10000, 25};
  plan.cameras = {{{2000, 5000}, 400, {{0, 5000}, 12000}}, {{8000, 5000}, 400, {{14000, 5000}, 12000}}};
  return plan;
}

static Shot eastward(int64_t from, int64_t until) { return {0, from, until, {9000, 5000}, 40, 9000}; }

static Plan a_shot_in_every_frame(int64_t frames) {
  Plan plan = two_at_rest();
  for (int64_t n = 0; n < frames; n++) plan.shots.push_back(eastward(n, n + 1));
  return plan;
}

static void three_hours_of_shots_take_seconds() {
  std::clock_t started = std::clock();
  Rehearsal rehearsal(a_shot_in_every_frame(270000));
  rehearsal.play_to_end();
  std::printf("270,000 shots: %.1f s\n", seconds_since(started));
  EXPECT(seconds_since(started) < 5);

  std::vector<Warning> warnings = rehearsal.warnings();
  const Warning &seen = warnings.at(0);
  EXPECT(warnings.size() == 1 && seen.camera == 0 && seen.first_frame == 0 && seen.last_frame == 269999);
  EXPECT(seen.concern.kind == studio_Concern_sees && seen.concern.sees.kind == studio_Thing_camera);
  EXPECT(seen.concern.sees.camera == 1);
}

int main() {
  three_hours_of_shots_take_seconds();
}
