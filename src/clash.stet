// Finds the statements that make a history contradict itself.
import ./history { History }
import ./timeline { narrow }

// The statements of a clash were all made, and they can't all be true. None of them is a bystander:
// without any one, the others agree.
pub spec fn is_clash_of(clash: History, history: History) -> Bool {
  clash.is_part_of(history)
    and not clash.is_consistent()
    and every at in 0..clash.statements.size { clash.without(at).is_consistent() }
}

// Returns the history with only the statements of one clash left in it.
pub fn isolate(history: History) -> History {
  proved require not history.is_consistent()

  claim is_clash_of(result, history)

  var clash = history, needed = 0
  while needed < clash.statements.size {
    // What's left still clashes, and each statement that was kept is needed for that.
    invariant not clash.is_consistent()
      and every at in 0..needed { clash.without(at).is_consistent() }

    shorter = clash.without(needed)
    if narrow(shorter) is none {
      prove every at in 0..needed { shorter.without(at).is_consistent() } by {
        part_is_consistent(shorter.without(at), clash.without(at))
      }

      clash = shorter
    } else {
      needed += 1
    }
  }

  clash
}

proof fn part_is_consistent(shorter: History, longer: History) {
  require shorter.is_part_of(longer), longer.is_consistent()
  claim shorter.is_consistent()
}
