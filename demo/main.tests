import system { FakeLog, FakeStdout }

test "the demo outlines the two cabins that its loop encloses, and then a group" {
  var stdout = FakeStdout.new()
  code = with Console = edit stdout, Log = FakeLog.new() { main() }
  expect code == 0
  expect stdout.out.utf8_lossy().trim_end() == """
    100 has 0 visible pixels
    101 has 66 visible pixels
    102 has 58 visible pixels
    A tap at 5,4 picks 101 at 5,4
    A tap at 26,7 picks 103 at 27,7
    A tap at 58,0 picks nothing
    The loop has 66 of 101's 66 pixels
    The loop has 58 of 102's 58 pixels
    The loop has 24 of 103's 66 pixels
    ............................................................
    .########################...................................
    .#1111111111122222222222#..33333333333444444444.............
    .#1111111111122222222222#..3333333333344444444444...........
    .#1111111111122222222222#..333333333334444444444444.........
    .#11111111111222222222###o.33333333333444444444444444.......
    .#1111111111122222222##oooo3333333333344444444444444444.....
    .#1111111111122222222#ooooo333333333334444444444444444444...
    .#####################ooooo.................................
    .....................oooooo.................................
    ......................oooo..................................
    ............................................................
    By kind 1, a tap on the icon picks 1103
    A loop has 18 of 104's 84 pixels
    A loop has 69 of 1103's 69 pixels
    By kind 2, a tap on the icon picks 2000
    A loop has 87 of 2000's 153 pixels
    ............................................................
    ..........................#############.....................
    ..1111111111122222222222..#33333333339#44444444.............
    ..1111111111122222222222..#33333333339#4444444444...........
    ..1111111111122222222222..#33337733339#444444444444.........
    ..11111111111222222222oooo#33337733339#44444444444444.......
    ..1111111111122222222ooooo#33333333339#4444444444444444.....
    ..1111111111122222222ooooo#33333388839#444444444444444444...
    .....................ooooo#######888###.....................
    .....................oooooo.....#####.......................
    ......................oooo..................................
    ............................................................
    """
}
