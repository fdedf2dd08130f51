import ../helpers/birds { plain_bird }

test "a compass is off by as much as the field has swung since the bird hatched" {
  bird = Bird { ..plain_bird(1), imprint: 25 }
  expect [25, 65, 0, 218].map(swing => bird.compass_error(swing)) == [0, 40, -25, -167]
}
