import system { FakeLog, FakeStdout }

// This also notices a change in the order that a seed gives, which callers may have recorded.
test "the demo prints what README.md shows" {
  var stdout = FakeStdout.new()
  code = with Console = edit stdout, Log = FakeLog.new() { main() }
  expect code == 0
  expect stdout.out.utf8_lossy() == """
    earlier/later  output                      pairs in order  neighbors kept  mean distance
    0/0            abcdefghijklmnopqrstuvwxyz            100%            100%            0.0
    1/1            bacedgfihkjlmnoqpsrutwvxzy             97%             12%            0.8
    2/8            caefghdibjknopmqlrsuvtywxz             93%             36%            1.7
    5/20           ebhijkalcmdfrsnpgtoxvuwyzq             82%             20%            3.8
    25/25          sguwvzbthciknlfyqexardjomp             45%              0%            9.5

    With each order's name as its key:
    3 -> 0  jam ordered
    0 -> 1  tea ordered
    6 -> 2  figs ordered
    7 -> 3  figs paid
    8 -> 4  figs shipped
    1 -> 5  tea paid
    4 -> 6  jam paid
    2 -> 7  tea shipped
    5 -> 8  jam shipped

    At 12/25, with limits of their own for the vowels:
    none           jdkpqlAbfthmyrUgcEvswnxOzI
    later 1        jAkpqEnbfIhmylUOcrtswdxgzv
    earlier 0      jdkpqEAbftglyrIwcnvshmxzUO
    0/0            AdkpEqmbItglyrOwcnvsUjxzhf

    """
}
