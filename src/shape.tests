expect Shape.read("1920:1080") == Shape { width: 16, height: 9 }
expect Shape.read("009:16") == Shape { width: 9, height: 16 }
expect Shape.read("10000:1") == Shape { width: 10_000, height: 1 }
expect Shape.read("1:10000") == Shape { width: 1, height: 10_000 }

test "a shape is read as the smallest size with its proportions" (width: Term, height: Term) {
  shape = Shape.read("{width}:{height}") else panic("it was refused")
  expect shape.width * height == shape.height * width
  for narrower in 1..shape.width { expect narrower * height % width != 0 }
}

test "anything but two whole numbers from 1 to 10000 is refused" {
  wrong = each("", "0", "10001", "20000", "99999999999999999999", "-4", "+4", "1.5", "4.0", " 4")
  expect Shape.read("{wrong}:4") is none and Shape.read("4:{wrong}") is none
  expect Shape.read(each("", "16", "16x9", "16/9", "16::9", "16:9:1")) is none
}
