// Plays very long or very full shows, and prints how long most of them took. First come three hours
// of cameras that roll, rest or are stuck, and of very many duties and scene changes. Then come a
// bundle of cables with very many bends, and crews that stand idle for a trillion frames.
#include <cmath>
#include <cstdio>

#include "expect.hpp"
#include "morning_show.hpp"
#include "stopwatch.hpp"

using morning_show::second;

constexpr int64_t last_frame = 3 * 60 * 60 * second, move_frames = 4 * second;
constexpr size_t moves_each = last_frame / move_frames;

// Each camera goes around its own triangle, on a cable that's only just long enough. There's a cut
// with every move.
static studio::Plan long_show() {
  studio::Plan plan = morning_show::first_draft();
  plan.scenery.pop_back();
  plan.cameras.clear();
  plan.shots.clear();
  for (int64_t left : {1000, 4300, 7600, 10900}) {
    studio::Point marks[] = {{left, 4000}, {left + 1000, 6500}, {left + 2000, 4000}};
    studio::Camera camera{marks[0], 400, {{left + 1000, 0}, 6600}};
    for (int64_t start = 0, mark = 1; start < last_frame; start += move_frames, mark++) {
      camera.moves.push_back({start, start + move_frames, 700, {marks[mark % 3]}});
    }
    plan.cameras.push_back(camera);
  }

  for (int64_t from = 0, cut = 0; from < last_frame; from += move_frames, cut++) {
    plan.shots.push_back({cut % 4, from, from + move_frames, {7000, 7000}, 60, 9000, 2000});
  }
  return plan;
}

// The show has run for its three hours, each camera has this many arrivals, and no cable has gathered bends.
static void expect_tidy_end(const studio::Rehearsal &rehearsal, size_t arrivals) {
  EXPECT(rehearsal.current_frame() == last_frame);
  for (const studio::CameraState &state : rehearsal.cameras()) {
    EXPECT(state.arrivals.size() == arrivals && state.coiled >= 0 && state.cable.size() < 50);
  }
}

static void rolling_cameras_make_every_move() {
  studio::Plan plan = long_show();

  Stopwatch watch;
  studio::Rehearsal rehearsal(plan);
  rehearsal.play_to_end();
  watch.print("rolling");

  expect_tidy_end(rehearsal, moves_each);
  EXPECT(rehearsal.warnings().back().concern.kind == studio_Concern_sees);
}

// Every camera is stuck in its first move, and late for more and more of them.
static void stuck_cameras_are_late_to_the_end() {
  studio::Plan plan = long_show();
  for (studio::Camera &camera : plan.cameras) camera.cable.length = 6000;

  Stopwatch watch;
  studio::Rehearsal rehearsal(plan);
  rehearsal.play_to_end();
  watch.print("stuck");

  expect_tidy_end(rehearsal, 0);
  studio::Warning last = rehearsal.warnings().back();
  EXPECT(last.concern.kind == studio_Concern_late && last.first_frame == last_frame);
}

// Camera 0 drags its cable on and off a loop of each of the others, which shuffle to and fro. So
// crossings, warnings and arrivals all pile up.
static studio::Plan sweeping_show() {
  studio::Plan plan{14000, 10000, second};
  plan.cameras = {{{12000, 5000}, 400, {{0, 5000}, 12700}}};
  for (int64_t left : {3000, 5500, 8000}) {
    plan.cameras.push_back({{left + 1000, 500}, 400, {{left, 0}, 9500, {{left + 500, 4400}}}});
  }

  for (int64_t start = 0, count = 0; start < last_frame; start += move_frames, count++) {
    int64_t due = start + move_frames, way = count % 2 == 0 ? -1 : 1;
    plan.cameras[0].moves.push_back({start, due, 2100, {{12000, 5000 + 4000 * way}}});
    for (size_t index = 1; index < 4; index++) {
      studio::Camera &camera = plan.cameras[index];
      camera.moves.push_back({start, due, 50, {{camera.position.x + 100 * way, 500}}});
    }
    plan.shots.push_back({1 + count % 3, start, due, {7000, 7000}, 60, 9000, 2000});
  }
  return plan;
}

static double seconds_to_play(studio::Rehearsal &rehearsal, int64_t frame) {
  Stopwatch watch;
  rehearsal.play_to(frame);
  return watch.seconds();
}

static void a_frame_takes_no_longer_late_in_the_show() {
  studio::Rehearsal rehearsal(sweeping_show());
  int64_t quarter_hour = 15 * 60 * second;
  double first = seconds_to_play(rehearsal, quarter_hour);
  double middle = seconds_to_play(rehearsal, last_frame - quarter_hour);
  double last = seconds_to_play(rehearsal, last_frame);
  std::printf("sweeping: %.1f s, with %.2f s for the first quarter hour and %.2f s for the last\n",
              first + middle + last, first, last);

  EXPECT(rehearsal.crossings().size() > 5000 && rehearsal.warnings().size() > 2000);
  EXPECT(last < 4 * first);
}

// An editor plays a frame at a time, and asks each time whether the rehearsal is over.
static double seconds_to_step_through(const studio::Plan &plan) {
  studio::Rehearsal rehearsal(plan);
  Stopwatch watch;
  while (!rehearsal.is_over()) rehearsal.play_to(rehearsal.current_frame() + 1);
  EXPECT(rehearsal.current_frame() == last_frame);
  return watch.seconds();
}

static void resting_takes_no_longer_than_rolling() {
  studio::Plan hurried = long_show();
  for (studio::Camera &camera : hurried.cameras) {
    for (studio::Move &move : camera.moves) move.speed *= 4;
  }

  double rolling = seconds_to_step_through(long_show()), resting = seconds_to_step_through(hurried);
  std::printf("a frame at a time: %.1f s rolling, and %.1f s mostly at rest\n", rolling, resting);
  EXPECT(resting < 3 * rolling);
}

// Four assistants change cameras in every frame, which is over a million duties, latest first.
static void a_crew_can_have_any_number_of_duties() {
  studio::Plan plan = long_show();
  for (int64_t who = 0; who < 4; who++) {
    plan.assistants.push_back({1000});
    for (int64_t frame = last_frame - 1; frame >= 0; frame--) {
      plan.assistants.back().duties.push_back({(who + frame) % 4, frame, frame + 1});
    }
  }

  Stopwatch watch;
  studio::Rehearsal rehearsal(plan);
  rehearsal.play_to_end();
  watch.print("a million duties");

  expect_tidy_end(rehearsal, moves_each);
}

// In every frame one flat is struck and another is set, which is over a quarter of a million pieces.
static void a_show_can_have_any_number_of_scene_changes() {
  studio::Plan plan = long_show();
  for (int64_t frame = last_frame - 1; frame >= 0; frame--) {
    plan.scenery_frames[plan.scenery.size()] = {frame, frame + 1};
    plan.scenery.push_back(morning_show::box(6000, 9000, 8000, 9200));
  }

  Stopwatch watch;
  studio::Rehearsal rehearsal(plan);
  rehearsal.play_to_end();
  watch.print("a change in every frame");

  expect_tidy_end(rehearsal, moves_each);
}

// Four cables share 2,000 bends from one box, and then fan out. There's a finely drawn table too.
static void a_long_bundle_stays_side_by_side() {
  studio::Plan plan{30000, 30000, second, {{}}};
  for (int i = 0; i < 10000; i++) {
    double angle = 2 * M_PI * i / 10000;
    plan.scenery[0].push_back({25000 + std::lround(2000 * std::cos(angle)), 3000 + std::lround(2000 * std::sin(angle))});
  }

  studio::Cable cable{{0, 1000}, 100000};
  for (int i = 1; i <= 2000; i++) {
    cable.route.push_back({7 * i, 1000 + std::lround(3000 * std::sin(M_PI * i / 2000))});
  }
  for (int64_t x : {10000, 22000, 4000, 16000}) {
    plan.cameras.push_back({{x, 20000}, 400, cable, {{0, 100, 1000, {{x, 24000}}}}});
  }

  studio::Rehearsal rehearsal(plan);
  std::printf("a long bundle: %.1f s\n", seconds_to_play(rehearsal, 100));
  EXPECT(rehearsal.crossings().empty() && rehearsal.warnings().empty());
}

// One cable goes tight, and the other is pinned.
static void an_idle_crew_takes_no_time() {
  int64_t until = 1000000000000;
  studio::Plan plan{14000, 10000, second};
  plan.cameras = {{{8000, 4000}, 400, {{1000, 4000}, 20000, {{1000, 1000}, {8000, 1000}}}},
                  {{4000, 8000}, 400, {{4000, 0}, 9000, {{4000, 6000}, {4500, 7000}}}}};
  plan.assistants = {{1, {{0, 0, until}}}, {1000, {{1, 0, until}}}};

  studio::Rehearsal rehearsal(plan);
  EXPECT(seconds_to_play(rehearsal, until) < 0.5 && rehearsal.is_over());
  studio::Warning trapped = rehearsal.warnings().at(0);
  EXPECT(trapped.concern.kind == studio_Concern_trapped_slack && trapped.last_frame == until - 1);
}

// One flat is set far off, and the other waits all that time for a cable that never moves.
static void idle_stagehands_take_no_time() {
  int64_t far = 1000000000000;
  studio::Plan plan{14000, 10000, second};
  plan.cameras = {{{4000, 3000}, 400, {{0, 0}, 10000, {{3000, 1000}}}}};
  plan.scenery = {morning_show::box(5000, 3000, 5200, 7000), morning_show::box(1000, 0, 1200, 4000)};
  plan.scenery_frames = {{0, {far}}, {1, {1}}};

  studio::Rehearsal rehearsal(plan);
  Stopwatch watch;
  rehearsal.play_to_end();
  EXPECT(watch.seconds() < 0.5 && rehearsal.current_frame() == far);
  EXPECT(rehearsal.scenery() == std::vector<int64_t>{0} && rehearsal.delays().at(0).last_frame == far);
}

int main() {
  rolling_cameras_make_every_move();
  stuck_cameras_are_late_to_the_end();
  a_frame_takes_no_longer_late_in_the_show();
  resting_takes_no_longer_than_rolling();
  a_crew_can_have_any_number_of_duties();
  a_show_can_have_any_number_of_scene_changes();

  a_long_bundle_stays_side_by_side();
  an_idle_crew_takes_no_time();
  idle_stagehands_take_no_time();
}
