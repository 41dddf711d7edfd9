// A morning show, whose four cameras roll from the sofa to the kitchen in a 15-second break.
#pragma once

#include "studio.hpp"

namespace morning_show {

constexpr int64_t second = 25;  // Frames.
constexpr int64_t break_begins = 4 * second, break_ends = 19 * second, show_ends = 30 * second;

constexpr const char *scenery_names[] = {"the sofa", "the kitchen island", "the pillar"};

inline std::vector<studio::Point> box(int64_t left, int64_t bottom, int64_t right, int64_t top) {
  return {{left, bottom}, {right, bottom}, {right, top}, {left, top}};
}

inline studio::Move in_the_break(studio::Point mark) { return {break_begins, break_ends, 900, {mark}}; }

// Everyone sets off at once, straight for their mark.
inline studio::Plan first_draft() {
  studio::Plan plan{14000, 10000, second};
  plan.scenery = {box(1500, 8200, 4500, 9200), box(9500, 8000, 12500, 9000), box(9800, 1800, 10300, 2300)};
  plan.cameras = {
      {{1500, 6000}, 400, {{4000, 0}, 8000, {{1000, 3000}}}, {in_the_break({8500, 6200})}},
      {{3000, 5000}, 400, {{6000, 0}, 7500}, {in_the_break({10000, 5200})}},
      {{4700, 4600}, 400, {{7000, 0}, 8000}, {in_the_break({11400, 4600})}},
      {{6300, 5000}, 400, {{8000, 0}, 9000}, {in_the_break({13000, 3800})}},
  };

  studio::Point sofa = {3000, 8700}, kitchen = {11000, 8500};
  plan.shots = {
      {1, 0, break_begins, sofa, 40, 5000},
      {2, break_ends, 24 * second, kitchen, 70, 6000, 2500},
      {0, 24 * second, show_ends, kitchen, 30, 5000},
  };
  return plan;
}

// The camera nearest the kitchen goes first, and each waits for the cable ahead to be dragged clear.
inline studio::Plan second_draft() {
  studio::Plan plan = first_draft();
  plan.cameras[2].moves[0].start += 4 * second;
  plan.cameras[1].moves[0].start += 6 * second;
  plan.cameras[0].moves[0].start += 7 * second;
  return plan;
}

// Everyone sets off at once again, on 30 m cables. Three assistants keep the leading cables out of
// the way. Nobody follows the camera at the back, so it can leave a trail.
inline studio::Plan third_draft() {
  studio::Plan plan = first_draft();
  for (studio::Camera &camera : plan.cameras) camera.cable.length = 30000;
  for (int64_t camera : {1, 2, 3}) plan.assistants.push_back({1000, {{camera, break_begins, break_ends}}});
  return plan;
}

}  // namespace morning_show
