// The whole command, when the old module gives a wrong answer.
import server/scenarios { run_command }
import ./command { dots_in_a_row, refusal, sandwich, with_tool }
import ./old_module { OldModule }

test "nothing is printed if Python's answer would spoil the picture" with scenarios {
  with_tool(() => {
    OldModule.find_overlaps.answer_next([[], [], []])
    expect run_command("-", input: sandwich())
      == refusal(3, "the new order swaps two patches that overlap")
  })
}

test "nothing is printed if Python makes up an overlap" with scenarios {
  with_tool(() => {
    dots = dots_in_a_row(["red", "blue", "red"])
    expect run_command("-", input: dots).stdout.contains("saves 1 thread change. No order needs")

    OldModule.find_overlaps.answer_next([[], [0], [1]])
    expect run_command("-", input: dots)
      == refusal(3, "the old Python module's overlaps don't fit the design")
  })
}

test "a queue names the design whose answer was wrong, wherever it's listed" with scenarios {
  with_tool(() => {
    OldModule.find_overlaps.answer_next([[], [0], []])
    OldModule.find_overlaps.answer_next([[], [], [0]])
    expect run_command("flags.txt -", input: dots_in_a_row(["red", "blue", "red"]))
      == refusal(3, "-: the old Python module's overlaps don't fit the design")

    OldModule.merge_neighbors.answer_next([])
    expect run_command("--wait 0 flags.txt")
      == refusal(3, "flags.txt: the old Python module didn't return the design's own order")
  })
}

test "a queue prints nothing if Python's answer for one design is wrong" with scenarios {
  with_tool(() => {
    OldModule.find_overlaps.answer_next([[], [0], [1]])
    expect run_command("flags.txt flags.txt")
      == refusal(3, "flags.txt: the old Python module's overlaps don't fit the design")

    OldModule.find_overlaps.answer_next([[], [], []])
    expect run_command("- flags.txt", input: sandwich())
      == refusal(3, "the new order swaps two patches that overlap")
  })
}
