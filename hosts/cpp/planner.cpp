// Rehearses three drafts of the morning show's move, and prints what the crew needs to know.
#include <iomanip>
#include <iostream>
#include <sstream>

#include "morning_show.hpp"

// The library numbers cameras from 0, and the crew from 1.
static std::string camera(int64_t index) { return "camera " + std::to_string(index + 1); }
static std::string cable(int64_t index) { return "cable " + std::to_string(index + 1); }

static std::string decimal(double number) {
  std::ostringstream text;
  text << std::fixed << std::setprecision(2) << number;
  return text.str();
}

static std::string seconds(int64_t frame) { return decimal(double(frame) / morning_show::second); }

static std::string meters(studio::Point point) {
  return "(" + decimal(point.x / 1000.0) + ", " + decimal(point.y / 1000.0) + ")";
}

static std::string name(const studio::Thing &thing) {
  switch (thing.kind) {
    case studio_Thing_camera: return camera(thing.camera);
    case studio_Thing_cable: return cable(thing.cable);
    case studio_Thing_scenery: return morning_show::scenery_names[thing.scenery];
    case studio_Thing_wall: return "a wall";
  }
  throw std::logic_error("unknown kind of thing");
}

static std::string describe(const studio_Concern &concern, const std::vector<studio::Crossing> &crossings) {
  switch (concern.kind) {
    case studio_Concern_blocked: return "waits for " + name(concern.blocked);
    case studio_Concern_out_of_cable: return "is out of cable";
    case studio_Concern_pinned: return "is pinned under " + cable(crossings.at(concern.pinned).upper.camera);
    case studio_Concern_snagged: return "has snagged its cable on " + name(concern.snagged);
    case studio_Concern_late: return "is late for move " + std::to_string(concern.late + 1);
    case studio_Concern_sees: return "has " + name(concern.sees) + " in shot";
    case studio_Concern_trapped_slack:
      return "has slack trapped under " + cable(crossings.at(concern.trapped_slack).upper.camera);
  }
  throw std::logic_error("unknown kind of warning");
}

static void report(const char *title, const studio::Plan &plan) {
  studio::Rehearsal rehearsal(plan);
  rehearsal.play_to_end();
  std::cout << title << "\n";

  int64_t index = 0;
  for (const studio::CameraState &state : rehearsal.cameras()) {
    std::cout << "  " << camera(index++) << (state.arrivals.empty() ? " is stuck at " : " reaches ")
              << meters(state.position) << "\n";
  }

  std::vector<studio::Crossing> crossings = rehearsal.crossings();
  for (const studio::Crossing &crossing : crossings) {
    if (crossing.cleared.is_some) continue;
    std::cout << "  " << cable(crossing.upper.camera) << " lies over " << cable(crossing.lower.camera)
              << " at " << meters(crossing.at) << "\n";
  }

  std::vector<studio::Warning> warnings = rehearsal.warnings();
  if (warnings.empty()) std::cout << "  no warnings\n";
  for (const studio::Warning &warning : warnings) {
    std::cout << "  ! " << seconds(warning.first_frame) << " to " << seconds(warning.last_frame) << " s: "
              << camera(warning.camera) << " " << describe(warning.concern, crossings) << "\n";
  }
}

int main() {
  report("Everyone at once", morning_show::first_draft());
  report("One after another", morning_show::second_draft());
  report("Everyone at once, with long cables and three assistants", morning_show::third_draft());
}
