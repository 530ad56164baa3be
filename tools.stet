// How the editor describes a tool, and the edit records that a tool's answers turn into.

import unicode
import ./geometry { Angle, Length }
import ./helpers { Helper, HelperResult }
import ./picks { Pick }

// The lengths that a step accepts, in micrometers, including both ends.
pub data Limits { least: Int, most: Int }

pub type Question = point | length(Limits) | angle | choice(List<Text>) | text

// A choice is the position of the option in its question's list.
pub type Answer = point(Pick) | length(Length) | angle(Angle) | choice(Size) | text(Text)

pub spec fn Answer.fits(self, question: Question) -> Bool {
  match question {
    :point => self is :point(_)
    :length(limits) => self is :length(length) and limits.least <= length <= limits.most
    :angle => self is :angle(_)
    :choice(options) => self is :choice(index) and index < options.size
    :text => self is :text(text) and unicode.trim(text) != ""
  }
}

// Which of a command's earlier points a step measures from.
pub type Anchor = last_point | first_point

// What a preview draws from the anchor to a step's point. A circle can take a length as its radius.
pub type Guide = line | rectangle | circle | no_guide

pub data Step {
  prompt: Text,
  asks: Question,
  // Enter with nothing typed acts as if this had been typed. If it's blank, there's no default.
  default_text: Text = "",
  anchor: Anchor = :last_point,
  guide: Guide = :line,
}

// How a finished command's answers are divided into edits.
pub type Output =
  // The tool only measures.
  | no_edits
  // One edit has all the answers, as for a slab.
  | one_edit
  // Each answer to the last step makes an edit, as for a row of columns.
  | edit_per_repeat
  // The last two steps ask for a chain of points, and each link makes an edit, as for walls.
  | edit_per_leg

pub fn Output.fewest_steps(self) -> Size {
  if self is :edit_per_leg { 2 } else { 1 }
}

pub data Tool {
  name: Text,
  steps: List<Step>,
  // Whether the last step is asked again and again, until Enter is pressed with nothing typed.
  repeats_last_step: Bool = false,
  output: Output = :one_edit,
  // A helper hands this result to the command that it interrupts, and returns no group.
  helper: Helper? = none,
}

// What's wrong with a tool's description. A number is the position of the step at fault.
pub type BadTool =
  | no_steps
  // The step's least length is more than its most, or it has no options.
  | no_possible_answer(Size)
  // An option is blank, or two differ only in case or in the spaces around them.
  | unclear_options(Size)
  // The output is `edit_per_leg`, but the last two steps don't both ask for points.
  | no_legs
  // It's a helper, but it has just one step, asks for something other than a point, or makes edits.
  | bad_helper

pub fn Tool.check(self) fails BadTool {
  // Every step is checked, wherever it comes.
  claim if succeeds {
    every step in @steps {
      (if step.asks is :length(limits) { limits.least <= limits.most })
        and if step.asks is :choice(options) { not options.is_empty() }
    }
  }

  // The editor reads both ends of a link as points.
  claim if succeeds and @output is :edit_per_leg {
    @steps.size >= 2 and every i in @steps.size - 2..@steps.size { @steps[i].asks is :point }
  }

  claim if succeeds { @is_sound_if_helper() }

  if @steps.is_empty() { fail :no_steps }

  for index, step in @steps {
    if step.asks is :length(limits) and limits.least > limits.most {
      fail :no_possible_answer(index)
    }

    if step.asks is :choice(options) {
      if options.is_empty() { fail :no_possible_answer(index) }
      keys = Set.of(options.map(option => unicode.name_key(option)))
      if keys.size < options.size or keys.has("") { fail :unclear_options(index) }
    }
  }

  if @output is :edit_per_leg and not @ends_with_two_points() { fail :no_legs }
  if @helper is not none and not @can_be_helper() { fail :bad_helper }
}

// Each answer is what its step asks for, and any extra ones are for the last step.
pub spec fn Tool.accepts(self, answers: [Answer]) -> Bool {
  @steps.size > 0
    and every i, answer in answers { answer.fits(@steps[min(i, @steps.size - 1)].asks) }
}

// No link of a chain ends where it starts.
pub spec fn Tool.makes_no_empty_leg(self, answers: [Answer]) -> Bool {
  if @output is :edit_per_leg {
    every i in max(@steps.size - 1, 1)..answers.size {
      if answers[i - 1] is :point(from) and answers[i] is :point(to) { from.at != to.at }
    }
  }
}

pub spec fn Tool.is_sound_if_helper(self) -> Bool {
  if @helper is not none {
    @steps.size >= 2 and @output is :no_edits and every step in @steps { step.asks is :point }
  }
}

// Each of a helper's points has a leg, apart from its first.
pub spec fn Tool.has_legs_if_helper(self, answers: [Answer]) -> Bool {
  if @helper is not none {
    every i in 1..answers.size { answers[i] is :point(pick) and pick.leg is not none }
  }
}

// The result that these answers make, or none unless it's a helper and every step has one.
pub spec fn Tool.meant_result(self, answers: [Answer]) -> HelperResult? {
  if answers.size < @steps.size { return none }
  (some(:point(first)), some(:point(last))) = (answers.first(), answers.last()) else return none
  (try @helper).meant_result(first.at, last)
}

fn Tool.ends_with_two_points(self) -> Bool {
  @steps.size >= 2 and @steps.last_items(2).all(step => step.asks is :point)
}

fn Tool.can_be_helper(self) -> Bool {
  @steps.size >= 2 and @steps.all(step => step.asks is :point) and @output is :no_edits
}

// One change for the editor to make to its model. `answers[i]` is for the tool's step i. Only with
// `one_edit` can there be more answers than steps, and the extra ones are the last step's repeats.
pub data Edit { answers: List<Answer> }

// All that one finished command did. The editor applies its edits together, as one undo step.
pub data UndoGroup {
  // The name of the tool.
  tool: Text,
  edits: List<Edit>,
  // Every answer in the order it was given, which is where a measuring tool's result is.
  answers: List<Answer>,
}

// The group names the tool, has all the answers, and divides them as the tool's output says.
pub spec fn UndoGroup.is_made_from(self, tool: Tool, answers: [Answer]) -> Bool {
  last = tool.steps.size - 1
  if not tool.output.fewest_steps() <= tool.steps.size <= answers.size { return false }
  @tool == tool.name and @answers == answers and match tool.output {
    :no_edits => @edits.is_empty()
    :one_edit => @edits.size == 1 and @edits[0].answers == answers
    :edit_per_repeat => @edits.size == answers.size - last
      and every i, made in @edits { made.answers == answers[..last] + [answers[last + i]] }
    :edit_per_leg => @edits.size == answers.size - last and every i, made in @edits {
      made.answers == answers[..last - 1] + [answers[last + i - 1], answers[last + i]]
    }
  }
}

pub fn Tool.undo_group(self, answers: [Answer]) -> UndoGroup {
  require @output.fewest_steps() <= @steps.size <= answers.size

  claim result.is_made_from(self, answers)

  // No answer is left out of the model, unless the tool only measures.
  claim if @output is not :no_edits {
    every answer in answers {
      any made in result.edits { made.answers.has(answer) }
    }
  }

  // Each leg starts where the one before it ends, so a chain has no gaps.
  claim if @output is :edit_per_leg {
    every i in 1..result.edits.size {
      result.edits[i].answers.get(@steps.size - 2) == result.edits[i - 1].answers.last()
    }
  }

  edits: List<Edit> = match @output {
    :no_edits => []
    :one_edit => [Edit { answers }]
    :edit_per_repeat => sliding_edits(answers, @steps.size, 1)
    :edit_per_leg => sliding_edits(answers, @steps.size, 2)
  }

  UndoGroup { tool: @name, edits, answers }
}

// Returns edits of `steps` answers each. They all start with the same answers, and end with a
// window of `width` answers that slides over the rest.
fn sliding_edits(answers: [Answer], steps: Size, width: Size) -> List<Edit> {
  require width <= steps <= answers.size

  fixed = steps - width
  var edits = List<Edit>()
  for start in fixed..answers.size - width + 1 {
    edits.push(Edit { answers: answers[..fixed] + answers[start..start + width] })
  }

  edits
}
