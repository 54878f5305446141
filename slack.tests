test "a region holds what fits along with its slack" {
  expect Slack.percent(10).capacity_of(1100) == 1000
  expect Slack.percent(10).capacity_of(1099) == 999
  expect Slack.percent(0).capacity_of(1100) == 1100
  expect Slack(3, 1).capacity_of(1100) == 275
}

test "a buffer is a little under half of the slack" {
  expect Slack.percent(10).buffer_for(2100) == 100
  expect Slack.percent(10).buffer_for(20) == 0
  expect Slack.percent(0).buffer_for(2100) == 0
  expect Slack(2, 1).buffer_for(2100) == 1050
}

test "the largest sizes and fractions don't overflow" {
  most = u32.max_value()
  expect Slack(most, most).capacity_of(1 << 56) == 1 << 55
  expect Slack(most, most).buffer_for(3 << 54) == 1 << 54
}
