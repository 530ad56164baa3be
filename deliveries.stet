// Follows a helper's result down through the commands that are waiting. It changes none of them, so
// a refusal on the way has nothing to undo.

import ./commands { Command, Handover }
import ./helpers { HelperResult }
import ./measurements { Unit }
import ./refusals { Refusal }

// The command at position `to` gets the handover, and all the helpers after it close.
pub data Delivery { to: Size, handover: Handover }

// Hands a result to the last of the waiting commands. If that's a helper and is finished by it, its
// own result goes to the one before, and so on. This is a loop, since the editor's stack may be
// small.
pub fn plan_delivery(waiting: [Command], handed: HelperResult, unit: Unit) -> Delivery
    fails Refusal {
  require not waiting.is_empty()

  var to = waiting.size - 1, carried = handed
  loop {
    handover = waiting[to].handover(carried, unit)
    if handover is :answer(answer) and waiting[to].final_result(answer) is some(next) {
      carried = next
      to -= 1
    } else {
      return Delivery { to, handover }
    }
  }
}
