import system { FakeEnv, FakeLog, FakeStdout }

fn run(arguments: [Text]) -> (u8, Text) {
  var stdout = FakeStdout.new()
  env = FakeEnv { arguments: copy arguments }
  code = with Console = edit stdout, Log = FakeLog.new(), Env = take env { main() }
  (code, stdout.out.utf8_lossy())
}

test "the picture has a path for each cell, and one of them is home" {
  (code, svg) = run(["5", "3"])
  expect code == 0 and svg.starts_with("<svg") and svg.ends_with("</svg>\n")
  expect svg.count("<path") == 12 and svg.count(Mark.home.color) == 1
}

test "a tiling with no end is drawn out to a limit, and just one cell is home" {
  (sides, meeting, cells) = each((7, 3, 617), (5, 4, 1161), (6, 3, 1261))
  (code, svg) = run(["{sides}", "{meeting}"])
  expect code == 0 and svg.count("<path") == cells and svg.count(Mark.home.color) == 1
}

test "bad arguments draw nothing" {
  expect run(["7"]) == (2, "")
  expect run(["101", "3"]) == (2, "")
  expect run(["7", "three"]) == (2, "")
  expect run(["7", "2"]) == (1, "")
}
