import ./picks { Pick }
import ./samples { meter, meters, point_step }
import ./tools { Limits }

const center = Answer.point(Pick { at: meters(0, 0), source: :typed, leg: none })
const any_length = tools.Question.length(Limits { least: 1, most: meter })

// With this many answers, work that grows with their square is more than a test is allowed.
const many = 300_000

fn repeated(step: Step, answer: Answer) -> Command {
  var command = Command.new(Tool {
    name: "Série",
    steps: [point_step("Centre"), step],
    repeats_last_step: true,
  })

  command.record(center)
  for _ in 0..many { command.record(answer) }
  command
}

test "a long run of radii is previewed promptly" {
  radius = Step { prompt: "Rayon", asks: any_length, guide: :circle }
  expect repeated(radius, :length(meter)).placed().size == 1 + many
}
