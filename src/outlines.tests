import ./instrument { Prism }
import ./sample_jobs { Typed, outline_code }
import ./units { Position }

// Numbers the points from 1. A code that begins with "-" is that of a deleted point.
fn points_coded(typed: [Text]) -> List<Point> {
  prism = Prism { position: Position { east: 0, north: 0 }, level: 0 }
  List.filled_by(typed.size, index => Point {
    number: index + 1,
    code: typed[index].trim_prefix("-"),
    prism,
    pole: 0,
    is_deleted: typed[index].starts_with("-"),
  })
}

fn numbers(points: [Point]) -> List<Int> { points.map(point => Int(point.number)) }

fn assembled(typed: Str) -> Assembly {
  assemble(points_coded(typed.split(',').map(code => "{code}")))
}

fn summary(typed: Str) -> Text {
  assembly = assembled(typed)
  parts = assembly.outlines.map(outline => {
    ending = if outline.is_closed() { "closed" } else { "open" }
    "{outline.label.text()} {numbers(outline.points)} {ending}; "
  })

  "{parts.join("")}alone {numbers(assembly.alone)}; canceled {numbers(assembly.canceled)}"
}

fn messages(typed: Str) -> List<Text> { assembled(typed).to_recheck.map(item => item.message()) }

test "interleaved outlines keep their own points" {
  typed = "W1 ST,P1 ST,W1,FIND,W2 ST,P1,W1 CL,W2,P1 CL"
  expect summary(typed)
    == "W1 [1, 3, 7] closed; P1 [2, 6, 9] closed; W2 [5, 8] open; alone [4]; canceled []"
  expect messages(typed) == []
}

test "a cancel takes the whole open outline, and no other" {
  expect summary("P1 ST,P1 CL,P1 ST,W1 ST,P1,P1 X,P1 ST")
    == "P1 [1, 2] closed; W1 [4] open; P1 [7] open; alone []; canceled [3, 5, 6]"
}

test "a second start leaves the first outline open" {
  expect summary("W1 ST,W1,W1 ST,W1 CL")
    == "W1 [1, 2] open; W1 [3, 4] closed; alone []; canceled []"
}

test "an end code makes a point the last of its outline, without closing it" {
  typed = "W1 ST,P1 ST,W1 EN,P1 EN,W1,P1 EN"
  expect summary(typed)
    == "W1 [1, 3] open; P1 [2, 4] open; W1 [5] open; P1 [6] open; alone []; canceled []"
  expect messages(typed) == [
    "W1 from point 5 has no start code, so earlier points may be missing",
    "P1 from point 6 has no start code, so earlier points may be missing",
  ]
}

test "a deleted end reopens its outline, and isn't listed" {
  typed = "W1 ST,-W1 EN,W1,W1 EN"
  expect summary(typed) == "W1 [1, 3, 4] open; alone []; canceled [2]" and messages(typed) == []
}

test "a deleted point's code does nothing" {
  expect summary("P1 ST,-P1 X,-P1 CL,-FIND,P1 CL")
    == "P1 [1, 5] closed; alone []; canceled [2, 3, 4]"
}

test "codes that make no sense keep their points, and are to be rechecked" {
  typed = "P1 ST,P1 CL,P1 X,P1,W1 C"
  expect summary(typed) == "P1 [1, 2] closed; P1 [4] open; alone [5]; canceled [3]"
  expect messages(typed) == [
    `point 5 has the unknown code "W1 C", so it stands alone`,
    "point 3 cancels P1, which wasn't open",
    "P1 from point 4 has no start code, so earlier points may be missing",
  ]
}

// The crew closed the pit too soon, went on with it, and then gave it up.
test "an outline with no start code is to be rechecked, even if it's then canceled" {
  typed = "P1 ST,P1,P1 CL,P1,P1 X"
  expect summary(typed) == "P1 [1, 2, 3] closed; alone []; canceled [4, 5]"
  expect messages(typed) == ["P1 from point 4 has no start code, so earlier points may be missing"]
}

test "a slip after a deleted start doesn't carry the outline past it" {
  expect messages("W1 ST,-W1 ST,W1 C")
    == [`point 3 has the unknown code "W1 C", so it stands alone`]
}

type Coded = kept(Typed) | deleted(Typed)

fn points_from(shots: [Coded]) -> List<Point> {
  points_coded(shots.map(shot => match shot {
    :kept(typed) => "{typed.text}"
    :deleted(typed) => "-{typed.text}"
  }))
}

// The model takes one label at a time, and cuts its points before a start and after an ending.
fn model_runs(points: [Point], label: Str) -> List<List<Point>> {
  var runs: List<List<Point>> = [[]]
  for point in points.filter(point => not point.is_deleted) {
    code = outline_code(point.code) else continue
    if code.label != label { continue }
    if code.suffix == "ST" { runs.push([]) }
    runs[runs.size - 1].push(point)
    if code.suffix is "CL" | "EN" | "X" { runs.push([]) }
  }

  runs.filter(run => not run.is_empty())
}

test "matches a model that takes one label at a time" (shots: [Coded]) {
  points = points_from(shots)
  runs = (model_runs(points, "W1") + model_runs(points, "P1"))
    .filter(run => not run[run.size - 1].code.ends_with("X"))
    .sorted_by(run => run[0].number)
  alone = points.filter(point => not point.is_deleted and outline_code(point.code) is none)
  assembly = assemble(points)
  expect assembly.outlines.map(outline => copy outline.points) == runs
  expect assembly.alone == alone
  expect assembly.canceled
    == points.filter(point => not alone.has(point) and not runs.any(run => run.has(point)))
}

test "just the deleted starts inside an outline are listed, last and in order" (shots: [Coded]) {
  // The numbers count down, so that they can't stand in for the order of the shots.
  points = points_from(shots).map(point => Point { ..point, number: shots.size - point.number })
  var expected = List<recheck.Item>()
  for start in points.filter(point => point.is_deleted and point.code.ends_with("ST")) {
    label = start.code[..2]
    for run in model_runs(points, label) {
      if run[0].number > start.number > run[run.size - 1].number {
        expected.push(:deleted_start("{label} from point {run[0].number}", start.number))
      }
    }
  }

  listed = assemble(points).to_recheck
  expect listed == listed.filter(item => item is not :deleted_start(_, _)) + expected
}
