expect percent(1, 3) == 33.3 and percent(2, 3) == 66.7 and percent(0.01, 20) == 0.1
expect percent(-1, 3) == -33.3 and percent(-2, 3) == -66.7 and percent(-0.01, 20) == 0
expect score_of(Tally { ingots: 20 }) is none

test "an hour of repair on a 20 kg pour costs three points, and ingots cost nothing" {
  metal = Tally {
    sound: 9,
    repaired: 4,
    failed: 2,
    sprues: 4,
    loss: 1,
    ingots: 7,
    repair_minutes: 60,
  }

  expect score_of(metal) == Score { share: 65, penalty: 3, pour_day: 75 }
  expect score_of(metal)?.points() == 62
}

test "skimpy sprues lead on pour day, and sink after inspection" {
  skimpy = score_of(Tally { repaired: 16, sprues: 4, repair_minutes: 480 }) else never
  generous = score_of(Tally { sound: 16, sprues: 9 }) else never
  expect (skimpy.pour_day, generous.pour_day) == (80, 64)
  expect (skimpy.points(), generous.points()) == (56, 64)
}

test "long repairs can take a score below zero" {
  expect score_of(Tally { repaired: 1, sprues: 1, repair_minutes: 150 })?.points() == -25
}
