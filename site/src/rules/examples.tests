import ./schedule { Schedule }
import ./verdict { judge }

test "every example is within reach, as a goal and as a prediction" (
  example: Example,
  aim: plan.Aim,
) {
  expect judge(Schedule(Plan { ..example.plan(), aim })) is :within_reach
}
