test "small costs still count after a huge one" {
  huge = Total.zero().plus(0.5).plus(1e25)
  expect huge.plus(3.0).plus(0.25).minus(huge.plus(1.0)) == 2.25
  expect huge.minus(Total.zero().plus(1e25)) == 0.5
  expect huge.value() == 1e25
}

test "small costs still count after huge ones that round" {
  var huge = Total.zero()
  for n in 1..100 { huge = huge.plus(1e77 / F64(n)) }
  expect huge.plus(3.0).minus(huge.plus(1.0)) == 2.0
}
