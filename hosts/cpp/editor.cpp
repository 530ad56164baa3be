// A very small editor, with a line of standard input for each thing that a user does. It keeps the
// walls and the undo stack, and words the refusals. Positions are in meters.
//
//     wall, measure   start a tool          move X Y   move the pointer
//     type TEXT       fill the entry field  click, enter, back, escape, undo
//     from, middle, length, square   start a helper
#include "prompter.hpp"

#include <iostream>
#include <map>
#include <sstream>

using namespace drafting;

static const Tool wall_tool{.name = "Mur",
                            .steps = {{.prompt = "Épaisseur",
                                       .asks = prompter_Question_length,
                                       .limits = {10 * millimeter, 2 * meter},
                                       .default_text = "20 cm"},
                                      {.prompt = "Point de départ"},
                                      {.prompt = "Point suivant"}},
                            .repeats_last_step = true,
                            .output = prompter_Output_edit_per_leg};

static const Tool measure_tool{.name = "Mesure",
                               .steps = {{"Premier point"}, {"Second point"}},
                               .output = prompter_Output_no_edits};

static Tool helper_tool(const char *name, uint8_t helper, int64_t turn = 0) {
  return {.name = name,
          .steps = measure_tool.steps,
          .output = prompter_Output_no_edits,
          .helper = helper,
          .turn = turn};
}

static const std::map<std::string, Tool> helpers{
    {"from", helper_tool("Depuis", prompter_Helper_last_point)},
    {"middle", helper_tool("Milieu", prompter_Helper_middle)},
    {"length", helper_tool("Longueur", prompter_Helper_leg_length)},
    {"square", helper_tool("Équerre", prompter_Helper_leg_angle, 90 * degree)}};

// A real editor works this out from a few pixels and the zoom.
constexpr double snap_reach = 150 * millimeter;

static const char *refusal_text(prompter_Refusal refusal) {
  switch (refusal) {
    case prompter_Refusal_unreadable: return "saisie illisible";
    case prompter_Refusal_too_precise: return "trop de décimales";
    case prompter_Refusal_out_of_range: return "hors du dessin";
    case prompter_Refusal_no_command: return "aucune commande en cours";
    case prompter_Refusal_no_pointer: return "le pointeur est hors du dessin";
    case prompter_Refusal_no_anchor: return "il faut d'abord un point";
    case prompter_Refusal_same_point: return "même point que le précédent";
    case prompter_Refusal_outside_limits: return "longueur hors limites";
    case prompter_Refusal_answer_needed: return "une réponse est attendue";
    case prompter_Refusal_at_first_step: return "rien à reprendre";
    case prompter_Refusal_no_direction: return "indiquez une direction";
    case prompter_Refusal_not_positive: return "la distance doit être positive";
    case prompter_Refusal_no_such_option: return "option inconnue";
    case prompter_Refusal_unsuitable: return "cet outil ne répond pas à la question";
  }
  throw std::logic_error("a refusal has no wording");
}

static std::string meters(int64_t length) { return length_text(length, prompter_Unit_meters); }

static std::string point_text(prompter_Point at) {
  return "(" + meters(at.x) + " ; " + meters(at.y) + ")";
}

static std::string result_text(const prompter_HelperResult &result) {
  switch (result.kind) {
    case prompter_HelperResult_point: return point_text(result.point);
    case prompter_HelperResult_length: return meters(result.length);
    case prompter_HelperResult_angle: return angle_text(result.angle);
  }
  throw std::logic_error("a result has no wording");
}

static prompter_Position position(prompter_Point at) { return {double(at.x), double(at.y)}; }

class Editor {
 public:
  // Returns false if the line isn't one that it knows.
  bool act(const std::string &line) {
    std::istringstream words(line);
    std::string verb;
    double x, y;
    words >> verb;
    if (verb == "wall") prompter.start(wall_tool);
    else if (verb == "measure") prompter.start(measure_tool);
    else if (helpers.contains(verb)) report(prompter.start(helpers.at(verb)));
    else if (verb == "move" && words >> x >> y) pointer = {x * meter, y * meter};
    else if (line.starts_with("type ")) report(prompter.set_text(line.substr(5)));
    else if (verb == "click") apply(prompter.click());
    else if (verb == "enter") apply(prompter.enter());
    else if (verb == "back") report(prompter.take_back());
    else if (verb == "escape") prompter.cancel();
    else if (verb == "undo") undo();
    else return false;
    report_pointer();  // The pointer or the walls may have changed.
    return true;
  }

  void show_prompt() const {
    View view = prompter.view();
    if (!view) {
      std::cout << "  Murs : " << walls.size() << "\n";
      return;
    }

    std::cout << "  ";
    for (const auto &waiting : items(view->waiting)) std::cout << text(waiting.tool) << " > ";
    std::cout << text(view->tool) << " : " << text(view->step.prompt);
    if (view->step.default_text.size) std::cout << " <" << text(view->step.default_text) << ">";
    if (view->draft.size) std::cout << " [" << text(view->draft) << "]";
    const auto &proposal = view->proposal;
    if (proposal.kind == prompter_Proposal_answer && proposal.answer.kind == prompter_Answer_point) {
      std::cout << " " << point_text(proposal.answer.point.at);
    }
    std::cout << (view->snap.is_some ? " accroché" : "");
    if (view->result.is_some) std::cout << " → " << result_text(view->result.value);
    std::cout << "\n";
  }

 private:
  struct Wall {
    int64_t thickness;
    prompter_Point from, to;
  };

  Prompter prompter{prompter_Unit_meters};
  std::optional<prompter_Position> pointer;
  std::vector<Wall> walls;
  std::vector<size_t> undo_stack;  // how many walls there were before each group

  static void report(Refusal refusal) {
    if (refusal) std::cout << "  Refusé : " << refusal_text(*refusal) << "\n";
  }

  // A real editor asks its spatial index, and reports only what's near.
  void report_pointer() {
    if (!pointer) return;
    std::vector<prompter_Nearby> nearby;
    for (const Wall &wall : walls) {
      nearby.push_back(segment(nearby.size(), position(wall.from), position(wall.to)));
    }
    Refusal refusal = prompter.move_pointer(*pointer, snap_reach, nearby);
    if (refusal) pointer.reset();
    report(refusal);
  }

  void apply(const Outcome &outcome) {
    report(outcome.refusal);
    if (!outcome.finished) return;

    if (text(outcome.finished->tool) == measure_tool.name) {
      prompter_Leg leg = items(outcome.finished->answers)[1].point.leg.value;
      std::cout << "  Distance : " << meters(leg.length) << " à " << angle_text(leg.angle) << "\n";
      return;
    }

    undo_stack.push_back(walls.size());
    for (const prompter_Edit &edit : items(outcome.finished->edits)) {
      auto answers = items(edit.answers);
      Wall wall{answers[0].length, answers[1].point.at, answers[2].point.at};
      walls.push_back(wall);
      std::cout << "  + Mur de " << meters(wall.thickness) << " : " << point_text(wall.from) << " à "
                << point_text(wall.to) << "\n";
    }
  }

  void undo() {
    if (undo_stack.empty()) return;
    walls.resize(undo_stack.back());
    undo_stack.pop_back();
  }
};

int main() {
  Editor editor;
  for (std::string line; std::getline(std::cin, line);) {
    if (line.empty()) continue;
    std::cout << line << "\n";
    if (!editor.act(line)) {
      std::cerr << "Ligne inconnue : " << line << "\n";
      return 1;
    }
    editor.show_prompt();
  }
}
