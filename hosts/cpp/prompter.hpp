// The prompter for C++20. This only converts arguments and owns memory. The rules are all in the
// library, and prompter.h documents each call and each record that comes back.
#pragma once

// Otherwise prompter.h's types are hidden, and GCC warns about every class that holds one.
#ifndef STET_HIDES_NOTHING
#define STET_HIDES_NOTHING
#endif
#include "prompter.h"

#include <memory>
#include <optional>
#include <span>
#include <stdexcept>
#include <string>
#include <string_view>
#include <vector>

namespace drafting {

// Lengths are in micrometers, and angles are in millionths of a degree.
constexpr int64_t millimeter = 1'000, meter = 1'000'000, degree = 1'000'000;

// These own their memory, and can outlive the Prompter.
using UndoGroup = std::shared_ptr<const prompter_UndoGroup>;
using View = std::shared_ptr<const prompter_View>;

// It's empty if the input was accepted.
using Refusal = std::optional<prompter_Refusal>;

// What came of a click or Enter. With neither of these, the command goes on.
struct [[nodiscard]] Outcome {
  Refusal refusal;
  UndoGroup finished;
};

// These two borrow from the group or the view that their argument is in.
template <class List> auto items(const List &list) {
  return std::span<const std::remove_pointer_t<decltype(list.data)>>(list.data, list.size);
}

template <class Text> std::string_view text(const Text &bytes) {
  return {reinterpret_cast<const char *>(bytes.data), bytes.size};
}

struct Step {
  std::string prompt;
  uint8_t asks = prompter_Question_point;
  prompter_Limits limits{1, INT64_MAX};  // for a length
  std::vector<std::string> options{};    // for a choice
  std::string default_text{};
  prompter_Anchor anchor = prompter_Anchor_last_point;
  prompter_Guide guide = prompter_Guide_line;
};

struct Tool {
  std::string name;
  std::vector<Step> steps;
  bool repeats_last_step = false;
  prompter_Output output = prompter_Output_one_edit;
  std::optional<uint8_t> helper{};  // a helper's result, such as prompter_Helper_middle
  int64_t turn = 0;                 // for prompter_Helper_leg_angle
};

struct BadTool : std::invalid_argument {
  prompter_BadTool reason;
  BadTool(const std::string &name, prompter_BadTool why)
      : std::invalid_argument("the tool " + name + " is badly described"), reason(why) {}
};

inline prompter_Nearby dot(uint64_t object, prompter_Position at) {
  return {object, {.kind = prompter_NearbyShape_dot, .dot = at}};
}

inline prompter_Nearby segment(uint64_t object, prompter_Position from, prompter_Position to) {
  return {object, {.kind = prompter_NearbyShape_segment, .segment = {from, to}}};
}

inline prompter_Nearby arc(uint64_t object, prompter_Position center, double radius,
                           double start = 0, double sweep = 360 * degree) {
  return {object, {.kind = prompter_NearbyShape_arc, .arc = {center, radius, start, sweep}}};
}

namespace detail {

template <class T> std::shared_ptr<const T> own(T value, void (*drop)(T *)) {
  return {new T(value), [drop](T *owned) { drop(owned), delete owned; }};
}

inline std::string string(prompter_Text made) {
  return std::string(text(*own(made, prompter_drop_Text)));
}

inline prompter_Bytes bytes(std::string_view from) {
  return {reinterpret_cast<const uint8_t *>(from.data()), from.size()};
}

inline prompter_Text lend(const std::string &from) {
  if (!prompter_is_utf8(bytes(from))) throw std::invalid_argument("a tool's text isn't UTF-8");
  return {from.data(), from.size(), 0};
}

inline prompter_IntOrNone optional(std::optional<int64_t> number) {
  return {number.has_value(), number.value_or(0)};
}

inline Refusal refusal(prompter_NothingOrRefusal result) {
  if (result.kind == prompter_NothingOrRefusal_ok) return std::nullopt;
  return result.failed;
}

inline Outcome outcome(prompter_UndoGroupOrNoneOrRefusal result) {
  if (result.kind == prompter_UndoGroupOrNoneOrRefusal_failed) return {result.failed, nullptr};
  if (!result.ok.is_some) return {};
  return {std::nullopt, own(result.ok.value, prompter_drop_UndoGroup)};
}

}  // namespace detail

inline std::string length_text(int64_t length, prompter_Unit unit) {
  return detail::string(prompter_length_text(length, unit));
}

inline std::string angle_text(int64_t angle) { return detail::string(prompter_angle_text(angle)); }

// Use one from a single thread at a time.
class Prompter {
 public:
  explicit Prompter(prompter_Unit unit) { prompter_Prompter_new(unit, &handle); }
  ~Prompter() { prompter_drop_Prompter(&handle); }
  Prompter(const Prompter &) = delete;
  Prompter &operator=(const Prompter &) = delete;

  void set_snaps(std::span<const prompter_SnapKind> kinds) {
    prompter_Prompter_set_snaps(&handle, {kinds.data(), kinds.size()});
  }

  Refusal set_grid(std::optional<int64_t> spacing) {
    return detail::refusal(prompter_Prompter_set_grid(&handle, detail::optional(spacing)));
  }

  Refusal set_angle_step(std::optional<int64_t> step) {
    return detail::refusal(prompter_Prompter_set_angle_step(&handle, detail::optional(step)));
  }

  // Throws std::invalid_argument, or the BadTool that derives from it, and then starts nothing.
  // Only a helper can be refused.
  Refusal start(const Tool &tool) {
    std::vector<prompter_Step> steps;
    std::vector<std::vector<prompter_Text>> options(tool.steps.size());
    for (const Step &step : tool.steps) {
      auto &lent = options[steps.size()];
      for (const std::string &option : step.options) lent.push_back(detail::lend(option));
      prompter_Question asks{.kind = step.asks, .length = step.limits};
      if (step.asks == prompter_Question_choice) asks.choice = {lent.data(), lent.size(), 0};
      steps.push_back({.prompt = detail::lend(step.prompt),
                       .asks = asks,
                       .default_text = detail::lend(step.default_text),
                       .anchor = step.anchor,
                       .guide = step.guide});
    }

    prompter_Helper helper{.kind = tool.helper.value_or(0), .leg_angle = tool.turn};
    prompter_Tool lent{.name = detail::lend(tool.name),
                       .steps = {steps.data(), steps.size(), 0},
                       .repeats_last_step = tool.repeats_last_step,
                       .output = tool.output,
                       .helper = {tool.helper.has_value(), helper}};
    auto result = prompter_Prompter_start(&handle, &lent);
    if (result.kind == prompter_NothingOrBadToolOrRefusal_ok) return std::nullopt;
    if (result.failed.kind == prompter_BadToolOrRefusal_Refusal) return result.failed.Refusal;
    throw BadTool(tool.name, result.failed.BadTool);
  }

  Refusal move_pointer(prompter_Position at, double reach,
                       std::span<const prompter_Nearby> nearby = {}) {
    return detail::refusal(
        prompter_Prompter_move_pointer(&handle, &at, reach, {nearby.data(), nearby.size()}));
  }

  void forget_pointer() { prompter_Prompter_forget_pointer(&handle); }

  Refusal set_text(std::string_view typed) {
    return detail::refusal(prompter_Prompter_set_text(&handle, detail::bytes(typed)));
  }

  Refusal lock_angle(std::optional<int64_t> angle) {
    return detail::refusal(prompter_Prompter_lock_angle(&handle, detail::optional(angle)));
  }

  Outcome click() { return detail::outcome(prompter_Prompter_click(&handle)); }
  Outcome enter() { return detail::outcome(prompter_Prompter_enter(&handle)); }
  Refusal take_back() { return detail::refusal(prompter_Prompter_take_back(&handle)); }
  void cancel() { prompter_Prompter_cancel(&handle); }
  void cancel_all() { prompter_Prompter_cancel_all(&handle); }
  size_t depth() const { return size_t(prompter_Prompter_depth(&handle)); }

  // It's null if no command is running.
  View view() const {
    auto result = prompter_Prompter_view(&handle);
    return result.is_some ? detail::own(result.value, prompter_drop_View) : nullptr;
  }

 private:
  prompter_Prompter handle;
};

}  // namespace drafting
