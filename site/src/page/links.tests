// Parts of links that the page's tests share. music/link.stet has the format.

pub const apple = "n700.60_n600.67_n700.76_n500.74_n700.69_n800.64"

// A loop's path from (-200, 0) to (200, 0), in two seconds.
pub const sweep = "-200.0" + ".20.0".repeat(20)

// Where each fold's drag starts and ends. Each doubles the layers around (-90, -60).
pub const usual_folds: List<((Int, Int), (Int, Int))> = [
  ((250, 0), (-200, 0)),
  ((-100, 150), (-100, -120)),
  ((-260, -60), (0, -60)),
  ((-60, -150), (-60, 0)),
]

// This many of the usual folds.
pub fn folds(count: Int) -> Text {
  usual_folds[..count].map(((from, to)) => "_f{from.0}.{from.1}.{to.0}.{to.1}").join("")
}
