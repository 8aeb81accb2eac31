fn delays(disk: Size, conversion: Size, upload: Size) -> Delays {
  Delays {
    disk: Delay { ms: disk },
    conversion: Delay { ms: conversion },
    upload: Delay { ms: upload },
  }
}

test "a tie is blamed on the disk, and then on conversion" {
  expect delays(5, 5, 5).bottleneck() == :disk
  expect delays(4, 5, 5).bottleneck() == :conversion
  expect delays(4, 4, 5).bottleneck() == :upload
}
