// Plays shows that are cut into a shot or a move for every frame, and prints how long they took.
#include <algorithm>
#include <cmath>
#include <cstdio>

#include "expect.hpp"
#include "stopwatch.hpp"
#include "studio.hpp"

using namespace studio;

// Camera 1 rests in front of camera 0.
static Plan two_at_rest() {
  Plan plan{14000, 10000, 25};
  plan.cameras = {{{2000, 5000}, 400, {{0, 5000}, 12000}}, {{8000, 5000}, 400, {{14000, 5000}, 12000}}};
  return plan;
}

static Shot eastward(int64_t from, int64_t until) { return {0, from, until, {9000, 5000}, 40, 9000}; }

static Plan a_shot_in_every_frame(int64_t frames) {
  Plan plan = two_at_rest();
  for (int64_t n = 0; n < frames; n++) plan.shots.push_back(eastward(n, n + 1));
  return plan;
}

static void three_hours_of_shots_take_seconds() {
  Stopwatch watch;
  Rehearsal rehearsal(a_shot_in_every_frame(270000));
  rehearsal.play_to_end();
  watch.print("270,000 shots");
  EXPECT(watch.seconds() < 5);

  std::vector<Warning> warnings = rehearsal.warnings();
  const Warning &seen = warnings.at(0);
  EXPECT(warnings.size() == 1 && seen.camera == 0 && seen.first_frame == 0 && seen.last_frame == 269999);
  EXPECT(seen.concern.kind == studio_Concern_sees && seen.concern.sees.kind == studio_Thing_camera);
  EXPECT(seen.concern.sees.camera == 1);
}

// The camera speeds up and slows down between x = 2000 and x = 8000.
static Point swing(int64_t n) { return {5000 - std::lround(3000 * std::cos((n + 1) / 100.0)), 5000}; }

static Plan a_move_in_every_frame(int64_t frames, int64_t cable_length) {
  Plan plan{14000, 10000, 50};
  plan.cameras = {{{2000, 5000}, 400, {{0, 5000}, cable_length}}};
  for (int64_t n = 0; n < frames; n++) plan.cameras[0].moves.push_back({n, n + 1, 2000, {swing(n)}});
  return plan;
}

static void three_hours_of_moves_take_seconds_if_the_camera_is_stuck() {
  Stopwatch watch;
  Rehearsal rehearsal(a_move_in_every_frame(540000, 3000));
  rehearsal.play_to_end();
  watch.print("540,000 moves, stuck");
  EXPECT(watch.seconds() < 5);

  Point position = rehearsal.cameras().at(0).position;
  EXPECT(rehearsal.current_frame() == 540000 && position.x == 3000 && position.y == 5000);

  std::vector<Warning> warnings = rehearsal.warnings();
  EXPECT(warnings.size() == 539917);
  EXPECT(warnings[0].concern.kind == studio_Concern_out_of_cable && warnings[0].first_frame == 85);
  for (size_t i = 1; i < warnings.size(); i++) {
    EXPECT(warnings[i].concern.kind == studio_Concern_late && warnings[i].concern.late == 83 + int64_t(i));
  }
}

// Each shot has its own warning, and frames that can be skipped.
static Plan shots_with_breaks(int64_t frames) {
  Plan plan = two_at_rest();
  for (int64_t n = 0; n + 4 <= frames; n += 4) plan.shots.push_back(eastward(n + 2, n + 4));
  return plan;
}

// The pan is listed from its end, and another shot is on air throughout.
static Plan a_pan_in_a_split_screen(int64_t frames) {
  Plan plan = two_at_rest();
  plan.shots.push_back({1, 0, frames, {0, 5000}, 40, 9000});
  for (int64_t n = frames - 1; n >= 0; n--) plan.shots.push_back({0, n, n + 1, {9000, n % 50 * 200}, 40, 9000});
  return plan;
}

static Plan rolling_moves(int64_t frames) { return a_move_in_every_frame(frames, 12000); }
static Plan stuck_moves(int64_t frames) { return a_move_in_every_frame(frames, 3000); }

// It's one move, whose route has a point for every frame.
static Plan a_finely_drawn_route(int64_t frames) {
  Plan plan = a_move_in_every_frame(0, 12000);
  Move move{0, frames, 1000, {}};
  for (int64_t n = 0; n < frames; n++) move.route.push_back(swing(n));
  plan.cameras[0].moves = {move};
  return plan;
}

// Each move is held up by its own flat, and so has a warning and frames that can be skipped.
static Plan moves_that_wait(int64_t frames) {
  Plan plan = a_move_in_every_frame(0, 12000);
  for (int64_t n = 0; n + 8 <= frames; n += 8) {
    plan.cameras[0].moves.push_back({n, n + 8, 2000, {{2010, 5000}, {2000, 5000}}});
    plan.scenery_frames[plan.scenery.size()] = {n, n + 6};
    plan.scenery.push_back({{2400, 5100}, {2600, 5100}, {2600, 5300}});
  }
  return plan;
}

// Returns the least of three times, which leaves out most of the noise.
static double seconds_to_rehearse(const Plan &plan, bool is_stepped) {
  double least = INFINITY;
  for (int run = 0; run < 3; run++) {
    Stopwatch watch;
    Rehearsal rehearsal(plan);
    while (is_stepped && !rehearsal.is_over()) rehearsal.play_to(rehearsal.current_frame() + 1);
    rehearsal.play_to_end();
    rehearsal.warnings();
    least = std::min(least, watch.seconds());
  }
  return least;
}

// A show that's 8 times as long should take about 8 times the time. It's nearer 64 if each frame
// looks through the whole plan, or through all that has happened.
static bool keeps_pace(const char *title, Plan (*show)(int64_t frames)) {
  bool has_kept_pace = true;
  for (bool is_stepped : {false, true}) {
    double brief = seconds_to_rehearse(show(10000), is_stepped), longer = seconds_to_rehearse(show(80000), is_stepped);
    std::printf("%s, %s: %.0f times the time\n", title, is_stepped ? "stepped" : "to the end", longer / brief);
    has_kept_pace &= longer < 24 * brief;
  }
  return has_kept_pace;
}

static void time_grows_with_the_length_of_a_show_however_it_is_cut() {
  bool all_keep_pace = keeps_pace("a shot in every frame", a_shot_in_every_frame);
  all_keep_pace &= keeps_pace("shots with breaks", shots_with_breaks);
  all_keep_pace &= keeps_pace("a pan in a split screen", a_pan_in_a_split_screen);
  all_keep_pace &= keeps_pace("a move in every frame", rolling_moves);
  all_keep_pace &= keeps_pace("the same, stuck", stuck_moves);
  all_keep_pace &= keeps_pace("a finely drawn route", a_finely_drawn_route);
  all_keep_pace &= keeps_pace("moves that wait", moves_that_wait);
  EXPECT(all_keep_pace);
}

int main() {
  time_grows_with_the_length_of_a_show_however_it_is_cut();
  three_hours_of_shots_take_seconds();
  three_hours_of_moves_take_seconds_if_the_camera_is_stuck();
}
