// Runs random sessions through the library and through a plain model of the dialogue. The model
// uses the library's records, and none of its functions.

import /geometry { Point }
import /helpers { HelperResult }
import /picks { Leg }
import /pointers { Nearby, Position }
import /prompter { Prompter }
import /refusals { Refusal }
import /samples { chain, helper, line, measure, meter, meters, point_step, wall }
import /shapes { Shape }
import /tools { Answer, BadTool, Limits, Step, Tool, UndoGroup }

const degree = 1_000_000

type Whole = Int where 0 <= it <= 2
type Parts = Int where 0 <= it <= 4
data Spot { x: Whole, y: Whole }

// Locks run along the axes, where the model needs no sines.
table Way | degrees: Int | x: Int | y: Int {
  east    | 0            | 1      | 0
  north   | 90           | 0      | 1
  west    | 180          | -1     | 0
  south   | 270          | 0      | -1
}

const options: List<Text> = ["Rond creux", "Rond", "Carré"]

table Word     | spelling: Str | option: Size? {
  in_full      | "ROND"        | 1
  own_start    | "ca"          | 2
  shared_start | "ro"          | none
}

type Draft =
  | blank
  | nonsense
  | half_past(Spot)
  | offset(Spot)
  | number(Whole)
  | divided(Whole, Parts)
  | polar(Whole, Way)
  | heading(Way?)
  | word(Word)
  // A length in micrometers, as a helper writes it.
  | measured(u32)

fn Draft.spelled(self) -> Text {
  match self {
    :blank => ""
    :nonsense => "1,5,2"
    :half_past(spot) => "{spot.x},5;{spot.y},5"
    :offset(spot) => "@{spot.x};-{spot.y}"
    :number(number) => "{number},0"
    :divided(number, parts) => "{number}/{parts}"
    :polar(length, way) => "{length}<{way.degrees}"
    :heading(some(way)) => "<{way.degrees}"
    :heading(none) => "<"
    :word(word) => word.spelling
    :measured(length) => "{F64(length) / 1e6} m".replace(".", ",")
  }
}

// Returns millionths of a meter or a degree.
fn quotient(number: Whole, parts: Parts) -> Int fails Refusal {
  if parts == 0 { fail :unreadable }
  share = number * 1_000_000 / parts
  if share * parts == number * 1_000_000 { share } else { fail :too_precise }
}

// What each of the tools' defaults means.
table default_draft(text: Str) -> Draft {
  ""      => :blank
  "  "    => :blank
  "1,0"   => :number(1)
  "ca"    => :word(:own_start)
  "@1;-0" => :offset(Spot { x: 1, y: 0 })
  "<90"   => :heading(:north)
  else    => :nonsense
}

type Gives = last_point | middle | length | angle(Way)

// A helper asks for two points, for three, or for any number. A third is measured from the first,
// and has a default.
type Asks = two | three | many

fn helper_tool(gives: Gives, asks: Asks) -> Tool {
  tool = helper(match gives {
    :last_point => :last_point
    :middle => :middle
    :length => :leg_length
    :angle(turn) => :leg_angle(-turn.degrees * degree)
  })

  match asks {
    :two => tool
    :three => Tool {
      ..tool,
      steps: tool.steps + [Step { ..point_step("Et"), anchor: :first_point, default_text: "1,0" }],
    }
    :many => Tool { ..tool, repeats_last_step: true }
  }
}

type Kind = line | chain | wall | columns | sector | ruler

fn Kind.tool(self) -> Tool {
  (from, to) = (Step { ..point_step("De"), default_text: "  " }, point_step("À"))
  size = Step {
    prompt: "Taille",
    asks: :length(Limits { least: 1, most: 1_500_000 }),
    default_text: "1,0",
  }

  match self {
    :line => Tool { ..line(), output: :edit_per_leg }
    :chain => chain()
    :wall => Tool { ..wall(), steps: [size, from, Step { ..to, default_text: "<90" }] }
    :columns => Tool {
      name: "Poteaux",
      steps: [
        Step { prompt: "Forme", asks: :choice(options), default_text: "ca" },
        from,
        Step { ..to, default_text: "@1;-0", anchor: :first_point },
      ],
      repeats_last_step: true,
      output: :edit_per_repeat,
    }
    :sector => Tool {
      name: "Secteur",
      steps: [
        from,
        size,
        Step { prompt: "Angle", asks: :angle, default_text: "1,5,2" },
        Step { prompt: "Nom", asks: :text, default_text: "  " },
      ],
    }
    :ruler => measure()
  }
}

type Action =
  | start(Kind)
  | start_helper(Gives, Asks)
  | hover(Spot)
  | leave
  | type_text(Draft)
  | type_in(Draft)
  | click
  | click_at(Spot)
  | enter
  | lock(Way?)
  | hold_square(Bool)
  | take_back
  | cancel
  | cancel_all

// An answer, without a point's source and leg.
type Given = point(Point) | length(Int) | angle(Int) | choice(Int) | text(Text)

data Finished { tool: Text, answers: List<Given>, edits: List<List<Given>> }

data Open {
  tool: Tool,
  answers: List<Given> = [],
  // A helper keeps one for each point after its first.
  legs: List<Leg> = [],
  draft: Draft = :blank,
  lock: Way? = none,
}

fn Open.step(self) -> Step { @tool.steps[min(@answers.size, @tool.steps.size - 1)] }

fn Open.points(self) -> List<Point> {
  @answers.filter_map(answer => if answer is :point(at) { at } else { none })
}

fn Open.anchor(self) -> Point? {
  points = @points()
  if @step().anchor is :first_point { points.first() } else { points.last() }
}

fn Open.origin(self) -> Point fails Refusal { @anchor() else fail :no_anchor }

fn Open.finished(self) -> Finished {
  last = @tool.steps.size - 1
  var edits = List<List<Given>>()
  for i in last..@answers.size {
    if @tool.output is :edit_per_repeat { edits.push(@answers[..last] + [@answers[i]]) }
    if @tool.output is :edit_per_leg {
      edits.push(@answers[..last - 1] + [@answers[i - 1], @answers[i]])
    }
  }

  if @tool.output is :one_edit { edits.push(@answers) }
  Finished { tool: @tool.name, answers: @answers, edits }
}

// Adds an answer. A point's leg is measured, unless it's given.
fn Open.answered(self, answer: Given, leg: Leg? = none) -> Open {
  var legs = copy @legs
  if @tool.helper is not none and answer is :point(at) and @anchor() is some(from) {
    legs.push(leg else measured_leg(from, at))
  }

  Open { tool: @tool, answers: @answers + [answer], legs }
}

fn Open.helper_result(self) -> Given? {
  gives = try @tool.helper
  if @answers.size < @tool.steps.size { return none }
  (first, last, leg) = (@points()[0], @points()[@answers.size - 1], @legs[@answers.size - 2])
  match gives {
    :last_point => :point(last)
    :middle => :point(Point { x: (first.x + last.x + 1) >> 1, y: (first.y + last.y + 1) >> 1 })
    :leg_length => :length(leg.length)
    :leg_angle(turn) => :angle((leg.angle + turn).floor_mod(360 * degree))
  }
}

fn Open.admit(self, gives: Gives) fails Refusal {
  asks = @step().asks
  is_own_kind = match gives {
    :last_point | :middle => asks is :point
    :length => asks is :length(_)
    :angle(_) => asks is :angle
  }

  if asks is :choice(_) | :text { fail :unsuitable }
  if is_own_kind { return }
  if asks is not :point and gives is :length | :angle(_) { fail :unsuitable }
  _ = @origin()
}

fn rounded(number: F64) -> Int { number.round().to_int() else panic("the drawing is small") }

fn distance(from: Point, to: Point) -> F64 {
  (F64(to.x - from.x).powi(2) + F64(to.y - from.y).powi(2)).sqrt()
}

// To a click, points this close are one place. The reach is too small to add to that.
fn are_together(a: Point, b: Point) -> Bool { distance(a, b) <= 2 }

fn bearing(from: Point, to: Point) -> Int {
  rounded(F64(to.y - from.y).atan2(F64(to.x - from.x)).to_degrees() * 1e6).floor_mod(360 * degree)
}

fn measured_leg(from: Point, to: Point) -> Leg {
  Leg { length: rounded(distance(from, to)), angle: bearing(from, to) }
}

fn walk(from: Point, way: Way, length: Int) -> Point fails Refusal {
  if length <= 0 { fail :not_positive }
  Point { x: from.x + way.x * length, y: from.y + way.y * length }
}

type Model {
  open: List<Open> = [],
  spot: Point? = none,
  is_square: Bool = false,
  finished: List<Finished> = [],
  // A lock that a helper has just handed over, if it's off the axes.
  slanted_lock: Int? = none,
}

// The pointer is a little off its spot, and a dot there or a point that's been placed snaps it
// back.
fn Model.pointer(self) -> Point fails Refusal {
  spot = @spot else fail :no_pointer
  Point { ..spot, x: spot.x + 9 }
}

fn Model.snap(self) -> Point fails Refusal {
  pointer = @pointer()
  var dots = @open.flat_map(command => command.points())
  dots.push(Point { ..pointer, x: pointer.x - 9 })
  dots.min_by(dot => (distance(dot, pointer), dot.x, dot.y)) else panic("there's a dot")
}

// Every snap here is a key point, so a tool that makes no edits only keeps the step at its anchor.
fn Model.held_way(self, command: Open, lock: Way?, toward: Point) -> Way? fails Refusal {
  if lock is not none or not @is_square { return lock }
  from = command.origin()
  if command.tool.output is :no_edits and not are_together(@snap(), from) { return none }
  Way.all[(bearing(from, toward) + 45 * degree - 1) / (90 * degree) % 4]
}

fn Model.pointed(self, command: Open, lock: Way?) -> Point fails Refusal {
  snap = @snap()
  from = command.anchor() else return snap
  if are_together(snap, from) { fail :same_point }
  way = @held_way(command, lock, snap) else return snap
  at = walk(from, way, (snap.x - from.x) * way.x + (snap.y - from.y) * way.y)
  if distance(at, snap) < 10 { return snap }
  if are_together(at, from) { fail :same_point } else { at }
}

fn Model.toward(self, from: Point) -> Point fails Refusal {
  if are_together(@snap(), from) { @pointer() } else { @snap() }
}

fn Model.pointed_leg(self, command: Open, lock: Way?) -> Leg fails Refusal {
  (to, from) = (@pointed(command, lock), command.origin())
  way = @held_way(command, lock, @snap()) else return measured_leg(from, to)
  Leg { length: (to.x - from.x) * way.x + (to.y - from.y) * way.y, angle: way.degrees * degree }
}

fn Model.typed_leg(self, command: Open, length: Int) -> Leg fails Refusal {
  from = command.origin()
  way = command.lock else @held_way(command, none, @toward(from))
  Leg { length, angle: way.map(each => each.degrees * degree) else bearing(from, @toward(from)) }
}

fn Model.at_distance(self, command: Open, length: Int) -> Point fails Refusal {
  from = command.origin()
  if command.lock is some(way) { return walk(from, way, length) }
  toward = @toward(from)
  if toward == from { fail :no_direction }
  if @held_way(command, none, toward) is some(way) { return walk(from, way, length) }
  if length <= 0 { fail :not_positive }
  share = F64(length) / distance(from, toward)
  Point {
    x: from.x + rounded(F64(toward.x - from.x) * share),
    y: from.y + rounded(F64(toward.y - from.y) * share),
  }
}

fn Model.point(self, command: Open, draft: Draft) -> Point fails Refusal {
  at = match draft {
    :blank => @pointed(command, command.lock)
    :nonsense | :word(_) => fail :unreadable
    :half_past(spot) => Point { x: spot.x * meter + 500_000, y: spot.y * meter + 500_000 }
    :offset(spot) => Point {
      x: command.origin().x + spot.x * meter,
      y: command.origin().y - spot.y * meter,
    }
    :number(length) => @at_distance(command, length * meter)
    :divided(length, parts) => @at_distance(command, quotient(length, parts))
    :measured(length) => @at_distance(command, length)
    :polar(length, way) => walk(command.origin(), way, length * meter)
    :heading(way) => if command.anchor() is none { fail :no_anchor } else { @pointed(command, way) }
  }

  if at == command.anchor() { fail :same_point }
  at
}

// Returns a length in micrometers, or an angle in millionths of a degree.
fn Model.number(self, command: Open, draft: Draft) -> Int fails Refusal {
  if draft is :number(number) { return number * 1_000_000 }
  if draft is :divided(number, parts) { return quotient(number, parts) }
  if draft is :measured(length) and command.step().asks is :length(_) { return length }
  if draft is not :blank { fail :unreadable }
  leg = @pointed_leg(command, command.lock)
  if command.step().asks is :angle { leg.angle } else { leg.length }
}

fn Model.answer(self, command: Open, draft: Draft) -> Given fails Refusal {
  match command.step().asks {
    :point => :point(@point(command, draft))
    :angle => :angle(@number(command, draft))
    :length(limits) => {
      length = @number(command, draft)
      if limits.least <= length <= limits.most { :length(length) } else { fail :outside_limits }
    }
    :choice(_) | :text if draft is :blank => fail :answer_needed
    :choice(_) => if draft is :word(word) and word.option is some(index) {
      :choice(index)
    } else {
      fail :no_such_option
    }
    :text => :text(draft.spelled())
  }
}

fn Model.answered(self, command: Open, draft: Draft) -> Open fails Refusal {
  answer = @answer(command, draft)
  if answer is not :point(_) or command.anchor() is none { return command.answered(answer) }
  command.answered(answer, match draft {
    :blank => @pointed_leg(command, command.lock)
    :heading(way) => @pointed_leg(command, way)
    :number(length) => @typed_leg(command, length * meter)
    :divided(length, parts) => @typed_leg(command, quotient(length, parts))
    :measured(length) => @typed_leg(command, length)
    else => none
  })
}

fn Model.confirm(edit self, is_click: Bool) fails Refusal {
  command = @open.last() else fail :no_command
  var draft = command.draft
  if not is_click and draft is :blank {
    if command.answers.size >= command.tool.steps.size { return @finish(command) }
    draft = default_draft(command.step().default_text)
    if draft is :blank { fail :answer_needed }
  }

  if not is_click and command.step().asks is :point and draft is :heading(way) {
    @act(:lock(way))
    return @act(:type_text(:blank))
  }

  @go_on(@answered(command, draft))
}

fn Model.go_on(edit self, command: Open) fails Refusal {
  if command.answers.size == command.tool.steps.size and not command.tool.repeats_last_step {
    return @finish(command)
  }

  @open[@open.size - 1] = command
}

fn Model.finish(edit self, command: Open) fails Refusal {
  _ = @open.pop()
  if command.helper_result() is some(handed) { return @receive(handed) }
  @finished.push(command.finished())
}

fn Model.receive(edit self, handed: Given) fails Refusal {
  top = @open.size - 1
  command = @open[top]
  asks = command.step().asks
  if asks is :point and handed is :length(length) {
    @open[top].draft = :measured(u32(length))
    return
  }

  if asks is :point and handed is :angle(angle) {
    @open[top].lock = Way.all.first_where(way => way.degrees * degree == angle)
    if @open[top].lock is none { @slanted_lock = angle }
    return
  }

  var answer = handed
  if handed is :point(at) and command.anchor() is some(from) {
    if are_together(at, from) { fail :same_point }
    if asks is :length(_) { answer = :length(rounded(distance(from, at))) }
    if asks is :angle { answer = :angle(bearing(from, at)) }
  }

  if asks is :length(limits)
      and answer is :length(length)
      and not limits.least <= length <= limits.most {
    fail :outside_limits
  }

  @go_on(command.answered(answer))
}

fn Model.act(edit self, action: Action) fails Refusal {
  match action {
    :start(kind) => @open.push(Open { tool: kind.tool() })
    :start_helper(gives, asks) => {
      served = @open.last() else fail :no_command
      served.admit(gives)
      @open.push(Open { tool: helper_tool(gives, asks) })
    }
    :hover(spot) => @spot = meters(spot.x, spot.y)
    :leave => @spot = none
    :hold_square(is_square) => @is_square = is_square
    :click | :enter => {
      // A handover can be refused partway through, so it's tried on a copy.
      var trial = copy self
      trial.confirm(action is :click)
      self = trial
    }
    :click_at(spot) => {
      @act(:hover(spot))
      @act(:click)
    }
    :type_in(draft) => {
      @act(:type_text(draft))
      @act(:enter)
    }
    :type_text(draft) => {
      edit command = @open.last() else fail :no_command
      command.draft = draft
    }
    :lock(way) => {
      edit command = @open.last() else fail :no_command
      if way is not none and command.anchor() is none { fail :no_anchor }
      command.lock = way
    }
    :take_back => {
      edit command = @open.last() else fail :no_command
      if command.answers.pop() is none { fail :at_first_step }
      _ = command.legs.pop()
      command.draft = :blank
      command.lock = none
    }
    :cancel => _ = @open.pop()
    :cancel_all => @open.clear()
  }
}

fn Model.refusal_of(take self, action: Action) -> Refusal? {
  @act(action) catch reason { return reason }
  none
}

fn Model.can_finish(take self) -> Bool {
  depth = @open.size
  @act(:type_in(:blank)) catch _ { return false }
  @open.size < depth
}

// It stops nine micrometers from a dot, so a click has to snap.
fn move_beside(edit prompter: Prompter, spot: Spot) {
  at = Position { x: F64(spot.x * meter), y: F64(spot.y * meter) }
  prompter.move_pointer(Position { ..at, x: at.x + 9 }, 10, [Nearby { object: 1, shape: :dot(at) }])
}

fn act(edit prompter: Prompter, action: Action) -> UndoGroup? fails Refusal {
  match action {
    :start(kind) => prompter.start(kind.tool()) catch _ { panic("the tools are sound") }
    :start_helper(gives, asks) => prompter.start(helper_tool(gives, asks)) catch BadTool(_) {
      panic("the helpers are sound")
    }
    :hover(spot) => move_beside(edit prompter, spot)
    :leave => prompter.forget_pointer()
    :hold_square(is_square) => prompter.set_angle_step(if is_square { 90 * degree } else { none })
    :click => return prompter.click()
    :enter => return prompter.enter()
    :click_at(spot) => {
      move_beside(edit prompter, spot)
      return prompter.click()
    }
    :type_in(draft) => {
      prompter.set_text(draft.spelled())
      return prompter.enter()
    }
    :type_text(draft) => prompter.set_text(draft.spelled())
    :lock(way) => prompter.lock_angle(way.map(each => each.degrees * degree))
    :take_back => prompter.take_back()
    :cancel => prompter.cancel()
    :cancel_all => prompter.cancel_all()
  }

  none
}

fn given(answer: Answer) -> Given {
  match answer {
    :point(pick) => :point(pick.at)
    :length(length) => :length(length)
    :angle(angle) => :angle(angle)
    :choice(index) => :choice(index)
    :text(text) => :text(text)
  }
}

fn given_result(handed: HelperResult) -> Given {
  match handed {
    :point(at) => :point(at)
    :length(length) => :length(length)
    :angle(angle) => :angle(angle)
  }
}

fn summary(group: UndoGroup) -> Finished {
  edits = group.edits.map(made => made.answers.map(given))
  Finished { tool: group.tool, answers: group.answers.map(given), edits }
}

fn dots(shapes: [Shape]) -> List<Point> {
  shapes.filter_map(shape => if shape is :dot(at) { at } else { none })
}

fn expect_same_view(prompter: Prompter, model: Model) {
  expect prompter.depth() == model.open.size and (prompter.view() is none) == model.open.is_empty()
  view = prompter.view() else return
  command = model.open[model.open.size - 1]
  expect view.tool == command.tool.name and view.step == command.step()
  expect view.step == command.tool.steps[view.step_index]
  expect view.can_finish == model.can_finish()
  expect view.draft == command.draft.spelled().bytes
  expect view.lock == command.lock.map(way => way.degrees * degree)
  expect dots(view.placed) == command.points()
  expect view.waiting.map(each => (each.tool, dots(each.placed)))
    == model.open[..model.open.size - 1].map(each => (each.tool.name, each.points()))

  match view.proposal {
    :answer(answer) => {
      expect model.refusal_of(:click) is none
      expect model.answer(command, command.draft) == given(answer)
      expect view.result.map(given_result) == model.answered(command, command.draft).helper_result()
    }
    :refused(reason) => expect model.refusal_of(:click) == reason and view.result is none
  }
}

fn expect_same_session(first: Kind, actions: [Action]) {
  var prompter = Prompter.new(:meters), model = Model {}, groups = List<Finished>()
  prompter.set_snaps([:endpoint])

  // The first command is given an anchor, since most rules need one.
  opening: List<Action> = [:start(first), :enter, :click_at(Spot { x: 1, y: 1 })]
  for action in opening + actions {
    var expected: Refusal? = none, refusal: Refusal? = none
    model.act(action) catch reason { expected = reason }
    group = act(edit prompter, action) catch reason {
      refusal = reason
      none
    }

    if group is some(made) { groups.push(summary(made)) }
    expect refusal == expected and groups == model.finished

    // The model can't follow a slanted lock, so it's compared and then taken off.
    if model.slanted_lock.take() is some(angle) {
      expect prompter.view()?.lock == angle
      prompter.lock_angle(none)
    }

    expect_same_view(prompter, model)
  }
}

test "a session agrees with the model" (first: Kind, actions: List<Action>) {
  expect_same_session(first, actions)
}

// Actions that are drawn one by one seldom finish a helper, and hardly ever several at once.
type Move = help(Gives, Asks, Spot) | point(Spot) | distance(Spot) | enter | other(Action)

test "so does one that's mostly helpers" (first: Kind, moves: List<Move>) {
  var actions = List<Action>()
  for move in moves {
    actions.append(match move {
      :help(gives, asks, spot) => [:start_helper(gives, asks), :click_at(spot)]
      :point(spot) => [:click_at(spot)]
      :distance(spot) => [:hover(spot), :type_in(:number(1))]
      :enter => [:enter]
      :other(action) => [action]
    })
  }

  expect_same_session(first, actions)
}
