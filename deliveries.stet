// Follows a helper's result down through the commands that are waiting. It changes none of them, so
// a refusal on the way has nothing to undo.

import ./commands { Command, Handover }
import ./helpers { HelperResult }
import ./measurements { Unit }
import ./refusals { Refusal }

// The command at position `to` gets the handover, and all the helpers after it close.
pub data Delivery { to: Size, handover: Handover }

// Hands a result to the last of the waiting commands. If that's a helper and is finished by it, its
// own result goes to the one before, and so on. This is a loop, since the editor's stack may be
// small.
pub fn plan_delivery(waiting: [Command], handed: HelperResult, unit: Unit) -> Delivery
    fails Refusal {
  require not waiting.is_empty()
  proved require helpers_can_serve(waiting), waiting[waiting.size - 1].is_ready_for(handed)

  claim if delivery_to(waiting, waiting.size - 1, handed, unit) is some(meant) {
    succeeds and result == meant
  } else {
    fails
  }

  claim if succeeds {
    result.to < waiting.size and waiting[result.to].can_receive(result.handover)
  }

  claim if succeeds {
    every i in result.to + 1..waiting.size { waiting[i].tool.helper is not none }
  }

  var to = waiting.size - 1, carried = handed
  loop {
    invariant 0 <= to < waiting.size and waiting[to].is_ready_for(carried)
    invariant delivery_to(waiting, to, carried, unit)
      == delivery_to(waiting, waiting.size - 1, handed, unit)
    decreases to

    handover = waiting[to].handover(carried, unit)
    if handover is :answer(answer) and waiting[to].final_result(answer) is some(next) {
      carried = next
      to -= 1
    } else {
      return Delivery { to, handover }
    }
  }
}

// Where a result ends up if it's handed to the command at `to`, or none if it's refused on the way.
pub spec fn delivery_to(
  commands: [Command],
  to: Int,
  handed: HelperResult,
  unit: Unit,
) -> Delivery? {
  // It only passes through helpers.
  claim if result is some(delivery) {
    delivery.to <= to < commands.size
      and every i in delivery.to + 1..to + 1 { commands[i].tool.helper is not none }
  }

  served = try commands.get(to)
  if served.handover(handed, unit) returns handover {
    if handover is :answer(answer) and served.meant_final_result(answer) is some(next) {
      delivery_to(commands, to - 1, next, unit)
    } else {
      Delivery { to: try Size.of(to), handover }
    }
  } else {
    none
  }
}

// Each helper interrupted a command whose step can use its result.
pub spec fn helpers_can_serve(commands: [Command]) -> Bool {
  every i, command in commands {
    if command.tool.helper is some(helper) { i > 0 and commands[i - 1].can_use(helper) }
  }
}
