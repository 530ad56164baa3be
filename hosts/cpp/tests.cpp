// Tests the library as a C++ editor sees it. test/hosts.sh runs this with sanitizers, which also
// catch a leak or a stale borrow in prompter.hpp.
#undef NDEBUG
#include "prompter.hpp"

#include <cassert>
#include <cmath>
#include <cstdio>

using namespace drafting;

static const Tool wall{
    .name = "Mur",
    .steps = {{.prompt = "Épaisseur", .asks = prompter_Question_length, .default_text = "20 cm"},
              {.prompt = "Départ"},
              {.prompt = "Point suivant"}},
    .repeats_last_step = true,
    .output = prompter_Output_edit_per_leg};

static const Tool measure{
    .name = "Mesure", .steps = {{"De"}, {"À"}}, .output = prompter_Output_no_edits};

static const Tool middle{.name = "Milieu",
                         .steps = measure.steps,
                         .output = prompter_Output_no_edits,
                         .helper = prompter_Helper_middle};

static const Tool square{.name = "Équerre",
                         .steps = measure.steps,
                         .output = prompter_Output_no_edits,
                         .helper = prompter_Helper_leg_angle,
                         .turn = 90 * degree};

static Outcome type(Prompter &prompter, std::string_view typed) {
  assert(!prompter.set_text(typed));
  return prompter.enter();
}

static bool goes_on(const Outcome &outcome) { return !outcome.refusal && !outcome.finished; }

static bool is_at(const prompter_Answer &answer, int64_t x, int64_t y) {
  return answer.kind == prompter_Answer_point && answer.point.at.x == x && answer.point.at.y == y;
}

static void draws_a_wall_around_a_measurement() {
  Prompter prompter(prompter_Unit_meters);
  const prompter_Nearby nearby[] = {segment(7, {0, 0}, {0, 9e6}), arc(8, {4.19e6, 0}, 3e5)};
  prompter.start(wall);
  assert(goes_on(prompter.enter()));
  assert(!prompter.move_pointer({3e4, -2e4}, 1e5, nearby));
  assert(prompter.view()->snap.value.kind == prompter_SnapKind_endpoint);
  assert(goes_on(prompter.click()));
  assert(!prompter.set_text("4,2"));

  prompter.start(measure);
  assert(prompter.depth() == 2 && text(items(prompter.view()->waiting)[0].tool) == "Mur");
  assert(goes_on(prompter.click()));
  assert(!prompter.move_pointer({4.2e6, 1e4}, 1e5, nearby));
  UndoGroup measured = prompter.click().finished;
  assert(measured && measured->edits.size == 0);
  int64_t length = items(measured->answers)[1].point.leg.value.length;
  assert(length_text(length, prompter_Unit_meters) == "4,19 m");

  // The pointer is still snapped to the column's center, a centimeter short of what was typed.
  assert(text(prompter.view()->draft) == "4,2");
  assert(goes_on(prompter.click()));
  assert(goes_on(type(prompter, "@0;2,5")));
  UndoGroup walls = prompter.enter().finished;
  assert(walls && text(walls->tool) == "Mur" && walls->edits.size == 2);
  auto first = items(items(walls->edits)[0].answers), second = items(items(walls->edits)[1].answers);
  assert(first[0].length == 200 * millimeter && first[1].point.source.snapped.on.value.object.value == 7);
  assert(is_at(first[1], 0, 0) && is_at(first[2], 4'200'000, 0));
  assert(is_at(second[1], 4'200'000, 0) && is_at(second[2], 4'200'000, 2'500'000));
  assert(!prompter.view() && prompter.enter().refusal == prompter_Refusal_no_command);
}

static void passes_settings_and_locks() {
  Prompter prompter(prompter_Unit_centimeters);
  const prompter_SnapKind only_grid[] = {prompter_SnapKind_grid};
  const prompter_Nearby nearby[] = {dot(1, {3.1e6, 1.2e6})};
  prompter.set_snaps(only_grid);
  assert(!prompter.set_grid(meter) && !prompter.set_angle_step(90 * degree));
  prompter.start(measure);
  assert(goes_on(type(prompter, "900;900")) && !prompter.take_back());
  assert(goes_on(type(prompter, "100;0")));
  assert(!prompter.move_pointer({3.1e6, 1.2e6}, 1e5, nearby));
  assert(is_at(prompter.view()->proposal.answer, 3 * meter, 0));
  assert(!prompter.lock_angle(90 * degree));
  assert(is_at(prompter.view()->proposal.answer, meter, meter));
  assert(angle_text(prompter.view()->lock.value) == "90°");
  prompter.forget_pointer();
  assert(prompter.click().refusal == prompter_Refusal_no_pointer);
}

static void keeps_nothing_of_the_callers_and_results_outlive_it() {
  UndoGroup group;
  View view;
  {
    Prompter prompter(prompter_Unit_meters);
    prompter.start({"Pièce",
                    {{.prompt = "Usage", .asks = prompter_Question_choice, .options = {"Séjour", "WC"}},
                     {.prompt = "Nom", .asks = prompter_Question_text}}});
    view = prompter.view();
    assert(goes_on(type(prompter, "wc")));
    group = type(prompter, std::string("Côté jardin, au rez-de-chaussée")).finished;
    prompter.start(wall);
  }
  assert(text(items(view->step.asks.choice)[0]) == "Séjour");
  assert(items(group->answers)[0].choice == 1);
  assert(text(items(group->answers)[1].text) == "Côté jardin, au rez-de-chaussée");
}

static void survives_bad_input() {
  Prompter prompter(prompter_Unit_meters);
  prompter.start(wall);
  assert(prompter.move_pointer({NAN, 1e300}, 1) == prompter_Refusal_out_of_range);
  assert(prompter.set_grid(0) == prompter_Refusal_out_of_range);
  assert(type(prompter, "\xe9").refusal == prompter_Refusal_unreadable);
  try {
    prompter.start({"Vide", {}});
    assert(false);
  } catch (const BadTool &error) {
    assert(error.reason.kind == prompter_BadTool_no_steps);
  }
  try {
    prompter.start({"Latin-1", {{"\xc9paisseur"}}});
    assert(false);
  } catch (const std::invalid_argument &) {
  }
  prompter.start(measure);
  prompter.cancel();
  assert(text(prompter.view()->tool) == "Mur");
  prompter.cancel_all();
  assert(prompter.depth() == 0);
}

static void tells_a_refused_helper_from_a_bad_one() {
  Prompter prompter(prompter_Unit_meters);
  assert(prompter.start(square) == prompter_Refusal_no_command);
  assert(!prompter.start(wall));
  assert(prompter.start(square) == prompter_Refusal_unsuitable);
  assert(goes_on(prompter.enter()));
  assert(prompter.start(square) == prompter_Refusal_no_anchor);
  try {
    prompter.start({.name = "Milieu", .steps = measure.steps, .helper = prompter_Helper_middle});
    assert(false);
  } catch (const BadTool &error) {
    assert(error.reason.kind == prompter_BadTool_bad_helper);
  }
  assert(prompter.depth() == 1);
}

static void draws_a_wall_with_helpers() {
  Prompter prompter(prompter_Unit_meters);
  prompter.start(wall);
  assert(goes_on(prompter.enter()));
  assert(!prompter.start(middle) && goes_on(type(prompter, "0;0")) && goes_on(type(prompter, "8;6")));
  assert(!prompter.start(square) && goes_on(type(prompter, "0;0")) && !prompter.set_text("8;6"));
  prompter_HelperResultOrNone result = prompter.view()->result;
  assert(result.is_some && result.value.kind == prompter_HelperResult_angle);
  assert(result.value.angle == 126'869'898);
  assert(goes_on(prompter.click()) && goes_on(type(prompter, "2,5")));

  UndoGroup walls = prompter.enter().finished;
  assert(walls && walls->answers.size == 3 && prompter.depth() == 0);
  auto answers = items(walls->answers);
  assert(is_at(answers[1], 4 * meter, 3 * meter) && is_at(answers[2], 2'500'000, 5 * meter));
  assert(answers[1].point.source.kind == prompter_Source_helper);
}

int main() {
  draws_a_wall_around_a_measurement();
  passes_settings_and_locks();
  keeps_nothing_of_the_callers_and_results_outlive_it();
  survives_bad_input();
  tells_a_refused_helper_from_a_bad_one();
  draws_a_wall_with_helpers();
  puts("The C++ tests passed.");
}
