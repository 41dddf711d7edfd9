// A C++17 face for the library's C header, with vectors, exceptions and a destructor.
// Lengths are in millimeters and times are in frames. studio.h describes each field.
#pragma once

#include <map>
#include <optional>
#include <stdexcept>
#include <string>
#include <type_traits>
#include <vector>

// Otherwise the C types have hidden visibility, and g++ warns of every class that holds one.
#ifndef STET_HIDES_NOTHING
#define STET_HIDES_NOTHING
#endif
#include "studio.h"

namespace studio {

using Point = studio_Point;
using Duty = studio_Duty;
using Thing = studio_Thing;
using Crossing = studio_Crossing;
using Warning = studio_Warning;
using Delay = studio_Delay;

// When a piece of scenery is set and struck. Left out, it's there from frame 0, or stays for good.
struct SceneryFrames {
  std::optional<int64_t> set = {}, struck = {};
};

struct Cable {
  Point outlet;
  int64_t length;
  std::vector<Point> route = {};
  int64_t layer = 0;
};

struct Move {
  int64_t start, due, speed;
  std::vector<Point> route;
};

struct Camera {
  Point position;
  int64_t radius;
  Cable cable;
  std::vector<Move> moves = {};
};

struct Shot {
  int64_t camera, from, until;
  Point subject;
  int64_t angle, depth;
  std::optional<int64_t> floor_from = {};
};

struct Assistant {
  int64_t speed;
  std::vector<Duty> duties = {};
};

struct Plan {
  int64_t width, depth, frames_per_second;
  std::vector<std::vector<Point>> scenery = {};
  std::vector<Camera> cameras = {};
  std::vector<Shot> shots = {};
  std::vector<Assistant> assistants = {};
  std::map<size_t, SceneryFrames> scenery_frames = {};  // Each key is a place in `scenery`.
};

struct CameraState {
  Point position;
  std::vector<Point> cable;
  int64_t coiled;
  std::vector<int64_t> arrivals;
  std::optional<int64_t> assistant = {};
};

// The library stopped a call, because a number was out of range, it ran out of memory, or one of
// its checks on itself failed. The rehearsal can't be used again.
struct Stopped : std::runtime_error {
  using std::runtime_error::runtime_error;
};

// The plan can't be laid out. `problem` says which part, so that an editor can point to it.
struct BadPlan : std::invalid_argument {
  BadPlan(const std::string &message, studio_BadPlan why) : invalid_argument(message), problem(why) {}
  studio_BadPlan problem;
};

// Use each rehearsal from one thread at a time. It keeps its own copy of the plan.
class Rehearsal {
 public:
  explicit Rehearsal(const Plan &plan) {
    std::vector<studio_Scenery> scenery;
    for (const auto &outline : plan.scenery) scenery.push_back({lend<studio_PointList>(outline), 0, {}});
    for (const auto &[piece, frames] : plan.scenery_frames) {
      if (piece >= scenery.size()) throw std::invalid_argument("scenery_frames names a piece that isn't in the plan");
      scenery[piece].set = frames.set.value_or(0);
      scenery[piece].struck = to_c(frames.struck);
    }

    std::vector<std::vector<studio_Move>> moves(plan.cameras.size());
    std::vector<studio_Camera> cameras;
    for (const Camera &camera : plan.cameras) {
      auto &own = moves[cameras.size()];
      for (const Move &move : camera.moves) own.push_back(to_c(move));
      cameras.push_back({camera.position, camera.radius, to_c(camera.cable), lend<studio_MoveList>(own)});
    }

    std::vector<studio_Shot> shots;
    for (const Shot &shot : plan.shots) shots.push_back(to_c(shot));

    std::vector<studio_Assistant> assistants;
    for (const Assistant &assistant : plan.assistants) {
      assistants.push_back({assistant.speed, lend<studio_DutyList>(assistant.duties)});
    }

    studio_Plan lent = {plan.width, plan.depth, plan.frames_per_second, lend<studio_SceneryList>(scenery),
                        lend<studio_CameraList>(cameras), lend<studio_ShotList>(shots),
                        lend<studio_AssistantList>(assistants)};
    studio_RehearsalOrBadPlan made;
    call(studio_try_Rehearsal_new, lent, &made);
    if (made.kind == studio_RehearsalOrBadPlan_failed) {
      studio_Text message;
      call(studio_try_explain, &made.failed, &message);
      throw BadPlan({message.data, message.size}, made.failed);
    }
    handle_ = made.ok;
  }

  void play_to(int64_t frame) {
    // The library would refuse these too, but only by stopping.
    if (frame < 0) throw std::invalid_argument("a frame can't be negative");
    if (frame > studio_max_frame) throw std::invalid_argument("a frame can't be later than 2^56");
    call(studio_try_Rehearsal_play_to, &handle_, frame);
  }

  void play_to_end() { call(studio_try_Rehearsal_play_to_end, &handle_); }
  bool is_over() const { return ask(studio_try_Rehearsal_is_over); }
  int64_t current_frame() const { return ask(studio_try_Rehearsal_current_frame); }

  // The numbers of the pieces that are on the floor now, in order.
  std::vector<int64_t> scenery() const {
    studio_IntList list = ask(studio_try_Rehearsal_scenery);
    std::vector<int64_t> copied = items(list);
    call(studio_try_drop_IntList, &list);
    return copied;
  }

  std::vector<Delay> delays() const {
    studio_DelayList list = ask(studio_try_Rehearsal_delays);
    std::vector<Delay> copied = items(list);
    call(studio_try_drop_DelayList, &list);
    return copied;
  }

  std::vector<CameraState> cameras() const {
    studio_CameraStateList list = ask(studio_try_Rehearsal_cameras);
    std::vector<CameraState> states;
    for (const studio_CameraState &state : items(list)) {
      states.push_back({state.position, items(state.cable), state.coiled, items(state.arrivals)});
      if (state.assistant.is_some) states.back().assistant = state.assistant.value;
    }
    call(studio_try_drop_CameraStateList, &list);
    return states;
  }

  std::vector<Crossing> crossings() const {
    studio_CrossingList list = ask(studio_try_Rehearsal_crossings);
    std::vector<Crossing> copied = items(list);
    call(studio_try_drop_CrossingList, &list);
    return copied;
  }

  std::vector<Warning> warnings() const {
    studio_WarningList list = ask(studio_try_Rehearsal_warnings);
    std::vector<Warning> copied = items(list);
    call(studio_try_drop_WarningList, &list);
    return copied;
  }

 private:
  // All that the library allocates for this rehearsal is in its heap, and is freed with it.
  struct Heap {
    Heap() = default;
    Heap(const Heap &) = delete;
    Heap &operator=(const Heap &) = delete;
    ~Heap() { studio_free_heap(&blocks); }
    studio_Heap blocks = {};
  };

  template <class Function, class... Arguments>
  void call(Function function, Arguments... arguments) const {
    studio_TryStatus status = function(&heap_.blocks, arguments...);
    if (status == studio_HEAP_LOST) throw Stopped("an earlier call on this rehearsal was stopped");
    if (status != studio_RETURNED) throw Stopped(studio_stopped());
  }

  template <class Result>
  Result ask(studio_TryStatus (*function)(studio_Heap *, const studio_Rehearsal *, Result *)) const {
    Result result;
    call(function, &handle_, &result);
    return result;
  }

  // A list with no capacity is only read, whatever its pointer's type says.
  template <class List, class Item>
  static List lend(const std::vector<Item> &source) {
    return {const_cast<Item *>(source.data()), source.size(), 0};
  }

  template <class List>
  static std::vector<std::remove_pointer_t<decltype(List::data)>> items(const List &list) {
    return {list.data, list.data + list.size};
  }

  static studio_IntOrNone to_c(const std::optional<int64_t> &number) {
    return {number.has_value(), number.value_or(0)};
  }

  static studio_Move to_c(const Move &move) {
    return {move.start, move.due, move.speed, lend<studio_PointList>(move.route)};
  }

  static studio_Cable to_c(const Cable &cable) {
    return {cable.outlet, cable.length, lend<studio_PointList>(cable.route), cable.layer};
  }

  static studio_Shot to_c(const Shot &shot) {
    return {shot.camera, shot.from, shot.until, shot.subject, shot.angle, shot.depth, to_c(shot.floor_from)};
  }

  mutable Heap heap_;
  studio_Rehearsal handle_;
};

}  // namespace studio
