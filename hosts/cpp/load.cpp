// Times the library on views and commands that are far larger than an architect's.
#undef NDEBUG
#include "prompter.hpp"

#include <cassert>
#include <chrono>
#include <cmath>
#include <cstdio>

using namespace drafting;

static const Tool chain{"Polyligne", {{"De"}, {"À"}}, true, prompter_Output_edit_per_leg};

template <class Work> static void timed(const char *name, Work work) {
  auto start = std::chrono::steady_clock::now();
  work();
  std::chrono::duration<double, std::milli> taken = std::chrono::steady_clock::now() - start;
  printf("%9.2f ms  %s\n", taken.count(), name);
}

// Every shape is within reach of the pointer, as when the view is zoomed far out.
template <class Make> static void hover(const char *name, int count, prompter_SnapKind kind, Make make) {
  std::vector<prompter_Nearby> nearby;
  for (int i = 0; i < count; i++) nearby.push_back(make(i));
  Prompter prompter(prompter_Unit_meters);
  prompter.start(chain);
  timed(name, [&] {
    assert(!prompter.move_pointer({300, 400}, 1e8, nearby));
    assert(prompter.view()->snap.value.kind == kind);
  });
}

// Every wall is in reach, and has a foot that's off the step's rays.
static void hover_under_angle_step(const char *name, int count) {
  std::vector<prompter_Nearby> nearby{dot(0, {5e6, 0})};
  for (int i = 1; i <= count; i++) {
    nearby.push_back(segment(i, {4.98e6 + i * 100, -1e6}, {5.06e6 + i * 100, 3e6}));
  }
  Prompter prompter(prompter_Unit_meters);
  prompter.start(chain);
  assert(!prompter.set_text("0;0") && !prompter.enter().refusal);
  assert(!prompter.set_angle_step(90 * degree));
  timed(name, [&] {
    assert(!prompter.move_pointer({5e6, 0}, 1e8, nearby));
    assert(prompter.view()->snap.value.kind == prompter_SnapKind_endpoint);
  });
}

// The ray crosses every wall, and each ends at the corner that the pointer snaps to.
static void hover_beside_corner(const char *name, int count) {
  std::vector<prompter_Nearby> nearby;
  for (int i = 1; i <= count; i++) nearby.push_back(segment(i, {5e6, 5e4}, {5e6 + i * 1e3, -3e6}));
  const prompter_SnapKind kinds[] = {prompter_SnapKind_endpoint, prompter_SnapKind_edge};
  Prompter prompter(prompter_Unit_meters);
  prompter.set_snaps(kinds);
  prompter.start(chain);
  assert(!prompter.set_text("0;0") && !prompter.enter().refusal && !prompter.lock_angle(0));
  timed(name, [&] {
    assert(!prompter.move_pointer({5e6, 5e4}, 1e7, nearby));
    assert(prompter.view()->snap.value.kind == prompter_SnapKind_edge);
  });
}

// Endpoint snaps are off, and each partition stops a micrometer short of one long wall.
static void hover_over_junctions(const char *name, int count) {
  std::vector<prompter_Nearby> nearby{segment(0, {-1e9, 0}, {2e9, 0})};
  for (int i = 1; i <= count; i++) nearby.push_back(segment(i, {i * 500.0, 1}, {i * 500.0, 3e6}));
  const prompter_SnapKind kinds[] = {prompter_SnapKind_intersection, prompter_SnapKind_edge};
  Prompter prompter(prompter_Unit_meters);
  prompter.set_snaps(kinds);
  prompter.start(chain);
  timed(name, [&] {
    assert(!prompter.move_pointer({300, 400}, 1e8, nearby));
    assert(prompter.view()->snap.value.kind == prompter_SnapKind_intersection);
  });
}

// Each helper is finished by the result of the one inside it.
static void hand_down(const char *name, int count) {
  const Tool from{"Depuis", chain.steps, false, prompter_Output_no_edits, prompter_Helper_last_point};
  Prompter prompter(prompter_Unit_meters);
  prompter.start({"Poteau", {{"Centre"}}});
  timed(name, [&] {
    for (int i = 0; i < count; i++) {
      assert(!prompter.start(from) && !prompter.set_text("0;0") && !prompter.enter().refusal);
    }
    assert(!prompter.move_pointer({3e6, 4e6}, 1e5) && prompter.view()->result.is_some);
    UndoGroup group = prompter.click().finished;
    assert(group && items(group->answers)[0].point.at.y == 4 * meter && prompter.depth() == 0);
  });
}

int main() {
  auto mesh = [](int i) {
    double at = i / 2 * 1e3;
    return i % 2 ? segment(i, {at, -1e9}, {at, 2e9}) : segment(i, {-1e9, at}, {2e9, at});
  };
  hover("a move over 100 crossing lines", 100, prompter_SnapKind_intersection, mesh);
  hover("a move over 100,000 crossing lines", 100'000, prompter_SnapKind_intersection, mesh);
  hover("a move over 5,000 lines of hatching", 5'000, prompter_SnapKind_edge,
        [](int i) { return segment(i, {-1e9, i * 1e3}, {2e9, i * 1e3}); });
  hover("a move over 1,000 lines through one point", 1'000, prompter_SnapKind_intersection, [](int i) {
    double x = std::round(1e9 * cos(i * 0.003)), y = std::round(1e9 * sin(i * 0.003));
    return segment(i, {-x, -y}, {2 * x, 2 * y});
  });
  hover_under_angle_step("a move over 100,000 walls, under an angle step", 100'000);
  hover_beside_corner("a held move beside the corner of 100,000 walls", 100'000);
  hover_over_junctions("a move over 100,000 junctions", 100'000);
  hand_down("100,000 helpers, finished by one click", 100'000);

  Prompter prompter(prompter_Unit_meters);
  prompter.start(chain);
  timed("2,000 clicks in one command", [&] {
    for (int i = 0; i < 2'000; i++) {
      assert(!prompter.move_pointer({i * 1e6, i % 2 * 1e6}, 1e5) && !prompter.click().refusal);
    }
  });
  timed("10,000 interruptions, one inside another", [&] {
    for (int i = 0; i < 10'000; i++) prompter.start(chain);
    assert(prompter.view()->waiting.size == 10'000);
    for (int i = 0; i < 10'000; i++) prompter.cancel();
  });
  timed("a megabyte of typed digits", [&] {
    assert(!prompter.set_text(std::string(1'000'000, '0') + "5;0") && !prompter.enter().refusal);
  });
  assert(prompter.enter().finished->edits.size == 2'000);

  prompter.start(chain);
  timed("a megabyte on each side of a slash", [&] {
    std::string zeros(1'000'000, '0');
    assert(!prompter.set_text(zeros + "9/" + zeros + "2;0"));
    assert(prompter.view()->proposal.answer.point.at.x == 4'500'000 && !prompter.enter().refusal);
  });
}
