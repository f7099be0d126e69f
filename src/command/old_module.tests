// An old module that fails, or gives a wrong answer.
import glue
import sim
import server/scenarios
import ../kits { Kit, Limits }
import ../main { refused, roomy, spares, with_example }
import ../old_module { OldModule }
import ../records { Records }

test "no list is printed if the old module's answer is wrong" with scenarios {
  OldModule.replay.answer_next([true])
  with_example(() => {
    expect spares(roomy) == refused(4, "the old module's replay is wrong")
  })
}

test "no list is printed if the old module leaves out a safety item" with scenarios {
  OldModule.popular_kit.answer_next([1, 0, 0, 0, 0, 0, 0, 0, 0, 2])
  with_example(() => {
    expect spares(roomy) == refused(4, "the old module's kit lacks a safety item")
  })
}

test "no list is printed if the old module raises an exception" with scenarios {
  OldModule.replay.answer_next(glue.LibraryError { message: "KeyError: 3" })
  with_example(() => {
    expect spares(roomy) == refused(4, "the old module failed: KeyError: 3")
  })
}

// A call to Python panics if the process ends, or if the answer doesn't fit its type.
type CrashingModule {}

CrashingModule is OldModule {
  fn popular_kit(self, _records: Records, _limits: Limits) -> Kit { panic("Python has ended") }
  fn replay(self, _records: Records, _kit: Kit) -> List<Bool> { panic("Python has ended") }
}

test "the old module is blamed if it crashes" with scenarios, OldModule = CrashingModule {} {
  sim.allow_panics(1)
  with_example(() => {
    expect spares(roomy)
      == refused(4, "the old module crashed, or gave an answer of the wrong type")
  })
}
