// Checks that plans, results and errors cross between C++ and the library unharmed.
#include "studio.hpp"

#include "expect.hpp"

using namespace studio;

// Camera 0 drags its cable over a loop of camera 1's, which pins that. Camera 1 watches it go.
static Plan sweep() {
  Plan plan{10000, 10000, 25};
  plan.scenery = {{{8000, 8000}, {9000, 8000}, {9000, 9000}}};
  plan.cameras = {
      {{6000, 5000}, 400, {{0, 5000}, 7300}, {{0, 100, 1000, {{6000, 1000}}}}},
      {{3000, 500}, 400, {{1000, 0}, 7800, {{2000, 4000}}}, {{100, 150, 1000, {{5000, 500}}}}},
  };
  plan.shots = {{1, 10, 20, {3000, 9000}, 10, 9000, 2000}};
  return plan;
}

// Returns the exception that `action` throws.
template <class Error, class Action>
static Error thrown_by(Action action) {
  try {
    action();
  } catch (const Error &error) {
    return error;
  }
  std::fputs("failed: nothing was thrown\n", stderr);
  std::exit(1);
}

static void positions_come_back() {
  Rehearsal rehearsal(sweep());  // The plan is a temporary, so the rehearsal has to have its own.
  rehearsal.play_to(30);
  CameraState state = rehearsal.cameras().at(0);
  EXPECT(rehearsal.current_frame() == 30 && !rehearsal.is_over());
  EXPECT(state.position.x == 6000 && state.position.y == 3800 && state.coiled == 100);
  EXPECT(state.cable.size() == 3 && state.cable[1].x == 6000 && state.cable[1].y == 5000);

  rehearsal.play_to_end();
  EXPECT(rehearsal.is_over() && rehearsal.cameras().at(0).arrivals == std::vector<int64_t>{100});
}

static void crossings_and_warnings_come_back() {
  Rehearsal rehearsal(sweep());
  rehearsal.play_to_end();
  std::vector<Warning> warnings = rehearsal.warnings();
  EXPECT(warnings.size() == 3);

  const Warning &seen = warnings[0], &pinned = warnings[1], &late = warnings[2];
  EXPECT(seen.camera == 1 && seen.first_frame == 10 && seen.last_frame == 19);
  EXPECT(seen.concern.kind == studio_Concern_sees);
  EXPECT(seen.concern.sees.kind == studio_Thing_cable && seen.concern.sees.cable == 0);
  EXPECT(late.concern.kind == studio_Concern_late && late.concern.late == 0 && late.first_frame == 150);

  EXPECT(pinned.concern.kind == studio_Concern_pinned);
  Crossing pin = rehearsal.crossings().at(pinned.concern.pinned);
  EXPECT(pin.upper.camera == 0 && pin.lower.camera == 1 && !pin.cleared.is_some);
}

static void the_assistant_on_duty_comes_back() {
  Plan plan = sweep();
  plan.assistants = {{1000}, {1000, {{1, 0, 10}}}};
  std::vector<CameraState> states = Rehearsal(plan).cameras();
  EXPECT(!states.at(0).assistant && states.at(1).assistant == 1);
}

static void scenery_is_set_and_struck() {
  Plan plan = sweep();
  plan.scenery.resize(4, plan.scenery[0]);
  plan.scenery_frames[0].set = 20;
  plan.scenery_frames[1].struck = 10;
  plan.scenery_frames[3] = {10, 20};

  Rehearsal rehearsal(plan);
  EXPECT(rehearsal.scenery() == std::vector<int64_t>{1, 2});
  rehearsal.play_to(10);
  EXPECT(rehearsal.scenery() == std::vector<int64_t>{2, 3});
  rehearsal.play_to(20);
  EXPECT(rehearsal.scenery() == std::vector<int64_t>{0, 2} && rehearsal.delays().empty());
}

static void a_delay_comes_back() {
  Plan plan = sweep();
  plan.scenery.push_back({{5900, 4900}, {6100, 4900}, {6000, 5100}});
  plan.scenery_frames[1] = {5, 20};

  Rehearsal rehearsal(plan);
  rehearsal.play_to_end();
  Delay delay = rehearsal.delays().at(0);
  EXPECT(delay.piece == 1 && delay.first_frame == 5 && delay.last_frame == 19);
  EXPECT(delay.obstacle.kind == studio_Thing_cable && delay.obstacle.cable == 0);
}

static void bad_scenery_frames_are_refused() {
  Plan plan = sweep();
  plan.scenery_frames = {{0, {50, 49}}};
  BadPlan error = thrown_by<BadPlan>([&] { Rehearsal{plan}; });
  EXPECT(error.problem.kind == studio_BadPlan_scenery_backward && error.problem.scenery_backward == 0);
  EXPECT(std::string(error.what()) == "scenery[0] is struck before it's set");

  plan.scenery_frames = {{1, {50, 60}}};
  thrown_by<std::invalid_argument>([&] { Rehearsal{plan}; });
  for (SceneryFrames frames : {SceneryFrames{-1, {}}, {{}, -1}, {0, INT64_MAX}}) {
    plan.scenery_frames = {{0, frames}};
    thrown_by<Stopped>([&] { Rehearsal{plan}; });
  }
}

static void layers_decide_what_starts_on_top() {
  Plan plan = sweep();
  plan.cameras[1].cable = {{1000, 10000}, 20000};
  EXPECT(Rehearsal(plan).crossings().at(0).upper.camera == 1);
  plan.cameras[0].cable.layer = 1;
  EXPECT(Rehearsal(plan).crossings().at(0).upper.camera == 0);
}

static void a_bad_plan_says_which_part() {
  Plan plan = sweep();
  plan.cameras[1].cable.length = 5000;
  BadPlan error = thrown_by<BadPlan>([&] { Rehearsal{plan}; });
  EXPECT(error.problem.kind == studio_BadPlan_cable_too_short && error.problem.cable_too_short == 1);
  EXPECT(std::string(error.what()) == "cameras[1].cable is shorter than its route");
}

static void a_bad_plan_says_which_duties_clash() {
  Plan plan = sweep();
  plan.assistants = {{1000, {{1, 0, 50}, {0, 99, 200}}}, {1000, {{0, 0, 100}}}};
  BadPlan error = thrown_by<BadPlan>([&] { Rehearsal{plan}; });
  EXPECT(error.problem.kind == studio_BadPlan_duties_clash);
  EXPECT(error.problem.duties_clash.first.duty == 1 && error.problem.duties_clash.second.assistant == 1);
  EXPECT(std::string(error.what()) == "assistants[0].duties[1] shares a frame with assistants[1].duties[0]");
}

static void a_number_out_of_range_harms_nothing_else() {
  Rehearsal other(sweep());
  Plan still = sweep(), far = sweep(), wide = sweep();
  still.cameras[0].moves[0].speed = 0;
  far.cameras[0].moves[0].route[0].x = INT64_MAX;
  wide.shots[0].angle = 180;
  for (const Plan &plan : {still, far, wide}) thrown_by<Stopped>([&] { Rehearsal{plan}; });

  thrown_by<std::invalid_argument>([&] { other.play_to(-1); });
  other.play_to_end();
  EXPECT(other.warnings().size() == 3);
}

// Camera 0 is on air in frames 0 to 99, and has camera 1 in front of it.
static Plan floor_in_shot(int64_t floor_from) {
  Plan plan{14000, 10000, 25};
  plan.cameras = {{{2000, 5000}, 400, {{0, 5000}, 12000}}, {{8000, 5000}, 400, {{14000, 5000}, 12000}}};
  plan.shots = {{0, 0, 100, {9000, 5000}, 40, 9000, floor_from}};
  return plan;
}

static void expect_to_see_the_other_camera_and_its_cable(Rehearsal &rehearsal) {
  rehearsal.play_to_end();
  std::vector<Warning> warnings = rehearsal.warnings();
  EXPECT(warnings.size() == 2);
  for (const Warning &each : warnings) {
    EXPECT(each.camera == 0 && each.concern.kind == studio_Concern_sees && each.first_frame == 0 && each.last_frame == 99);
  }

  Thing first = warnings[0].concern.sees, second = warnings[1].concern.sees;
  EXPECT(first.kind == studio_Thing_camera && first.camera == 1);
  EXPECT(second.kind == studio_Thing_cable && second.cable == 1);
}

static void the_floor_may_come_into_a_shot_at_once() {
  Rehearsal rehearsal(floor_in_shot(0));
  expect_to_see_the_other_camera_and_its_cable(rehearsal);
}

static void the_largest_frame_is_refused() {
  Rehearsal rehearsal(floor_in_shot(0));
  thrown_by<std::invalid_argument>([&] { rehearsal.play_to(INT64_MAX); });
  EXPECT(rehearsal.current_frame() == 0);
  expect_to_see_the_other_camera_and_its_cable(rehearsal);
}

// Tries the numbers on each side of every power of two, and of its negative.
static void no_frame_loses_the_rehearsal() {
  for (int bits = 0; bits < 64; bits++) {
    uint64_t power = uint64_t(1) << bits;
    for (uint64_t number : {power - 1, power, power + 1, -power}) {
      int64_t frame = int64_t(number);
      Rehearsal rehearsal(sweep());
      if (0 <= frame && frame <= int64_t(1) << 56) {
        rehearsal.play_to(frame);
        EXPECT(rehearsal.current_frame() == frame);
      } else {
        thrown_by<std::invalid_argument>([&] { rehearsal.play_to(frame); });
        EXPECT(rehearsal.current_frame() == 0);
      }
      rehearsal.play_to_end();
      EXPECT(rehearsal.warnings().size() == 3);
    }
  }
}

int main() {
  positions_come_back();
  crossings_and_warnings_come_back();
  the_assistant_on_duty_comes_back();
  scenery_is_set_and_struck();
  a_delay_comes_back();
  bad_scenery_frames_are_refused();
  layers_decide_what_starts_on_top();
  a_bad_plan_says_which_part();
  a_bad_plan_says_which_duties_clash();
  a_number_out_of_range_harms_nothing_else();
  no_frame_loses_the_rehearsal();
  the_floor_may_come_into_a_shot_at_once();
  the_largest_frame_is_refused();
}
