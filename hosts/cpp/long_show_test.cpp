// Plays three hours in which four cameras never stop, and prints how long that took.
#include <chrono>
#include <cstdio>

#include "expect.hpp"
#include "morning_show.hpp"

using morning_show::second;

constexpr int64_t last_frame = 3 * 60 * 60 * second, move_frames = 4 * second;

// Each camera goes around its own triangle, on a cable that's only just long enough. There's a cut
// with every move.
static studio::Plan long_show() {
  studio::Plan plan = morning_show::first_draft();
  plan.scenery.pop_back();
  plan.cameras.clear();
  plan.shots.clear();
  for (int64_t left : {1000, 4300, 7600, 10900}) {
    studio::Point marks[] = {{left, 4000}, {left + 1000, 6500}, {left + 2000, 4000}};
    studio::Camera camera{marks[0], 400, {{left + 1000, 0}, 6600}};
    for (int64_t start = 0, mark = 1; start < last_frame; start += move_frames, mark++) {
      camera.moves.push_back({start, start + move_frames, 700, {marks[mark % 3]}});
    }
    plan.cameras.push_back(camera);
  }

  for (int64_t from = 0, cut = 0; from < last_frame; from += move_frames, cut++) {
    plan.shots.push_back({cut % 4, from, from + move_frames, {7000, 7000}, 60, 9000, 2000});
  }
  return plan;
}

static studio::Warning last_warning(const char *title, const studio::Plan &plan, size_t arrivals) {
  auto started = std::chrono::steady_clock::now();
  studio::Rehearsal rehearsal(plan);
  rehearsal.play_to_end();
  std::chrono::duration<double> taken = std::chrono::steady_clock::now() - started;
  std::printf("%s: %.1f s\n", title, taken.count());

  EXPECT(rehearsal.current_frame() == last_frame);
  for (const studio::CameraState &state : rehearsal.cameras()) {
    EXPECT(state.arrivals.size() == arrivals && state.coiled >= 0 && state.cable.size() < 50);
  }
  return rehearsal.warnings().back();
}

int main() {
  studio::Plan plan = long_show();
  studio::Warning last = last_warning("rolling", plan, last_frame / move_frames);
  EXPECT(last.concern.kind == studio_Concern_sees);

  // Every camera is then stuck in its first move, and late for more and more of them.
  for (studio::Camera &camera : plan.cameras) camera.cable.length = 6000;
  last = last_warning("stuck", plan, 0);
  EXPECT(last.concern.kind == studio_Concern_late && last.first_frame == last_frame);
}
