import ./model { town_of }
import ./response { WorstCase }

test "a plan that's a thousandth of a minute from its bound isn't called best" {
  worst = WorstCase { time: 10_000, junction: 0, busy: 1, responder: 0 }
  expect of_plan(town_of(3, [], []), 2, Plan { placement: [2, 1], worst, lower_bound: 9_999 })
    == """
      SEARCH CUT SHORT. A placement of 2 trucks may exist that beats this one,
      but none has a worst time below 9.999 min.
      To search for longer, raise --time-limit.

        truck 1 at j2
        truck 2 at j1

      Worst time:    10 min
      To junction:   j0
      Missing truck: truck 2 at j1
      Answered by:   truck 1 at j2

      """
}
