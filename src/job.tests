import ./sample_jobs { SampleJob, Small, Step, level_direction }
import ./units { Meters }

const controls = "JOB,Test\nCTL,A,100,200,50\nCTL,B,100,300,51\nCTL,C,130,240,52\n"
const set_up = controls + "STN,A,1.5,B,0\nPOLE,1.8\n"

fn places(records: Str) -> List<Text> {
  Job.parse(set_up + records).points.map(point => {
    "{point.prism.position.east} {point.prism.position.north} {point.level()}"
  })
}

test "a shot is placed by its angles and distance, on either face of the instrument" {
  expect places("PT,1,90,90,4,\nPT,2,180,60,2,\nPT,3,0,300,2,")
    == ["104.000 200.000 49.700", "100.000 198.268 50.700", "100.000 198.268 50.700"]
}

test "a move of the instrument applies only to later shots" {
  expect places("PT,1,0,90,4,\nSTN,C,1.6,A,10\nPT,2,10,90,5,\nPT,3,100,90,5,")
    == ["100.000 204.000 49.700", "127.000 236.000 51.800", "126.000 243.000 51.800"]
}

test "a new pole height applies only to later shots" {
  expect places("PT,1,0,90,4,\nPOLE,2.5\nPT,2,0,90,4,")
    == ["100.000 204.000 49.700", "100.000 204.000 49.000"]
}

test "a byte-order mark, CR LF, blank lines and a repeated control point are accepted" {
  text = "\u{feff}{set_up}\nCTL,A,100,200,50\nPT,1,0,90,4,\nEND\n\n".replace("\n", "\r\n")
  expect Job.parse(text).points.size == 1
}

fn refusal(text: Str) -> Text {
  _ = Job.parse(text) catch e { return "{e.number}: {e.reason}" }
  "accepted"
}

test "a job whose points can't be placed is refused" {
  expect refusal(controls + "POLE,2\nPT,1,0,90,4,") == "6: point 1 comes before any STN record"
  expect refusal(controls + "STN,A,1,B,0\nPT,1,0,90,4,")
    == "6: point 1 comes before any POLE record"
  expect refusal(controls + "STN,A,1,Z,0") == "5: control point Z has no CTL or PEG record yet"
  expect refusal(controls + "STN,A,1,A,0") == "5: the backsight is at the instrument's own position"
  expect refusal(controls + "CTL,A,1,2,3") == "5: control point A already has other coordinates"
  expect refusal(set_up + "PT,1,0,90,40000000,")
    == "7: point 1 lands more than 40000000 m from zero"
  expect refusal(set_up + "PT,1,0,90,4,\nPT,1,0,90,5,") == "8: point 1 was already shot"
}

test "a file holds exactly one job" {
  expect refusal("\n") == "1: there are no records"
  expect refusal("POLE,2") == "1: a file must begin with JOB, and hold only one job"
  expect refusal("JOB,a\nJOB,b") == "2: a file must begin with JOB, and hold only one job"
  expect refusal("JOB,a\nEND\nPOLE,2") == "3: there's a record after END"
}

// Writes a level shot for each number.
fn shots(numbers: [Int]) -> Text { numbers.map(number => "PT,{number},0,90,4,\n").join("") }

fn levels(records: Str) -> Text {
  Job.parse(set_up + records).points.map(point => "{point.level()}").join(" ")
}

fn messages(records: Str) -> List<Text> {
  Job.parse(set_up + records).to_recheck.map(item => item.message())
}

test "a height correction covers both ends of its range, and no other point" {
  records = shots([1, 2, 3, 4]) + "FIX,2,3,2\n" + shots([5]) + "END"
  expect levels(records) == "49.700 49.500 49.500 49.700 49.700"
  expect messages(records) == []
}

// This doesn't use the program's own type, whose limits are what's being tested.
type EitherSign = Meters where -40_000_000 <= it <= 40_000_000

test "a level is the prism's less the pole height, of either sign" (
  entered: EitherSign,
  corrected: EitherSign,
) {
  prism: Meters = 51.5
  records = "POLE,{entered}\n" + shots([1, 2]) + "FIX,2,2,{corrected}\n" + shots([3]) + "END"
  expect places(records)
    == [entered, corrected, entered][..].map(pole => "100.000 204.000 {prism - pole}")
  gone_back = "line 11: point 3 goes back to the pole height that was just corrected"
  expect messages(records) == if corrected == entered { [] } else { [gone_back] }
}

test "a height correction goes by number, across moves and changes of pole" {
  records = shots([1, 900]) + "STN,B,1.5,A,0\nPOLE,3\n" + shots([2]) + "FIX,1,2,2"
  expect levels(records) == "49.500 49.700 50.500"
}

test "where height corrections overlap, the later one wins" {
  expect levels(shots([1, 2, 3]) + "FIX,1,3,2\nFIX,2,2,1") == "49.500 50.500 49.500"
}

test "a height correction never reaches a point that's shot after it" {
  records = shots([1]) + "FIX,1,2,2\n" + shots([2]) + "END"
  expect levels(records) == "49.500 49.700"
  expect messages(records) == [
    "line 8: the height correction for points 1 to 2 doesn't name a range of points that were "
      + "already shot",
    "line 9: point 2 goes back to the pole height that was just corrected",
  ]
}

test "a backward range corrects nothing, and is to be rechecked" {
  records = shots([1, 2]) + "FIX,2,1,2\nEND"
  expect levels(records) == "49.700 49.700" and messages(records).size == 1
}

test "a deletion marks only a point that was already shot" {
  records = shots([1, 2]) + "DEL,1\nDEL,3\n" + shots([3]) + "END"
  expect Job.parse(set_up + records).points.map(point => point.is_deleted) == [true, false, false]
  expect messages(records) == ["line 10: point 3 wasn't deleted, since it hadn't been shot"]
}

test "the latest CODE for a point wins, and none reaches a point that's shot after it" {
  records = shots([1, 2]) + "CODE,1,W1\nCODE,3,P1\nCODE,1,T1\n" + shots([3]) + "END"
  expect Job.parse(set_up + records).points.map(point => copy point.code) == ["T1", "", ""]
  expect messages(records) == ["line 10: point 3 wasn't recoded, since it hadn't been shot"]
}

test "a point's former code is the one that was typed, if its text differs" {
  typed = "PT,1,0,90,4,W1\nPT,2,0,90,4,W1\nPT,3,0,90,4,W1\nPT,4,0,90,4,W1\n"
  job = Job.parse(set_up + typed + "CODE,1,P1\nCODE,1,T1\nCODE,2,P1\nCODE,2,W1\nCODE,3,w1")
  expect job.points.map(point => point.former_code(job.typed_codes)) == ["W1", none, "W1", none]
}

test "a job with no END may have been cut short" {
  expect messages(shots([1])) == ["there's no END record, so the file may have been cut short"]
}

// Stands on the peg D, with the instrument as high as the pole, and shoots point 9 to its north.
const from_peg = "POLE,1.8\nSTN,D,1.8,A,180\nPT,9,0,90,1,\n"

test "a peg has its point's figures, whatever its code and the pole height since" {
  code = each("", "slip", "W1 ST", "P1 X")
  expect places("PT,1,0,90,4,{code}\nPOLE,3\nPEG,D,1\n" + from_peg)
    == ["100.000 204.000 49.700", "100.000 205.000 49.700"]
}

test "a peg takes a height correction that comes before its PEG" {
  expect levels(shots([1]) + "FIX,1,1,-2\nPEG,D,1\n" + from_peg) == "53.500 53.500"
}

test "a height correction after a PEG changes only the points that it covers, and is listed" {
  (later, line) = each(("FIX,1,1,2\n" + from_peg, 9), (from_peg + "FIX,1,1,2\n", 12))
  records = shots([1]) + "PEG,D,1\n" + later + "END"
  expect levels(records) == "49.500 49.700"
  expect messages(records)
    == ["line {line}: point 1 had its level corrected after it was made a control point"]
}

test "a peg can't be used before its PEG, or from its own position" {
  expect refusal(set_up + shots([1]) + "STN,D,1,A,0\nPEG,D,1")
    == "8: control point D has no CTL or PEG record yet"
  expect refusal(set_up + shots([1]) + "PEG,D,1\nPEG,E,1\nSTN,D,1,E,0")
    == "10: the backsight is at the instrument's own position"
}

test "the refusal of an unknown name mentions just the kinds of record that would mend it" {
  setup = each("STN,K,1,A,0", "STN,A,1,K,0")
  record = each(
    "JOB,K",
    "CTL,K,1,2,3",
    "PEG,K,1",
    "STN,K,1,B,0",
    "POLE,2",
    "PT,2,0,90,4,K",
    "FIX,1,1,2",
    "DEL,1",
    "CODE,1,K",
    "END",
  )
  shot = set_up + shots([1])
  words = refusal(shot + setup).words().list()
  expect words.has("K")
  expect words.has(record.cut(',').0) == (refusal(shot + "{record}\n{setup}") == "accepted")
}

test "a peg with a distance of 0 is listed, and can't be a backsight from where it was shot" {
  peg = "PT,1,0,0,0,\nPEG,D,1\n"
  expect messages(peg + "STN,B,1,D,0\nEND")
    == ["point 1 has a distance of 0, so it may have had no reading"]
  expect refusal(set_up + peg + "STN,A,1,D,0")
    == "9: the backsight is at the instrument's own position"
}

test "a name may be given again just with the same figures" {
  shot = set_up + shots([1, 2])
  same = each("PEG,D,1", "PEG,D,2", "CTL,D,100,204,49.7")
  expect refusal(shot + "PEG,D,1\n{same}") == "accepted"
  expect refusal(shot + "{same}\nPEG,D,1") == "accepted"

  taken = "control point D already has other coordinates"
  other = each("CTL,D,100.001,204,49.7", "CTL,D,100,204.001,49.7", "CTL,D,100,204,49.701")
  expect refusal(shot + "PEG,D,1\n{other}") == "10: {taken}"
  expect refusal(shot + "{other}\nPEG,D,1") == "10: {taken}"
  expect refusal(shot + "PEG,D,1\nFIX,1,1,2\nPEG,D,1") == "11: {taken}"
}

test "a peg's level has the same limits as any control point's" {
  expect refusal(set_up + shots([1]) + "FIX,1,1,-39999948.5\nPEG,D,1") == "accepted"
  expect refusal(set_up + shots([1]) + "FIX,1,1,-39999948.501\nPEG,D,1")
    == "9: point 1 has a level more than 40000000 m from zero"
}

test "each DEL of a peg's point is listed once, however many names it has" {
  records = shots([1, 2]) + "PEG,D,1\nPEG,E,1\nDEL,1\nDEL,2\nDEL,1\n" + from_peg + "END"
  expect levels(records) == "49.700 49.700 49.700"
  expect messages(records) == [
    "line 11: point 1 was deleted after it was made a control point",
    "line 13: point 1 was deleted after it was made a control point",
  ]
}

// These two narrow a Step to the kinds that bear on a test, so that those often come together.
type PegStep = Step where it is :peg(_) | :height_correction(_, _, _) | :deletion(_)

type LevelGroundStep = Step
  where it is :shot(_, _)
    | :pole(_)
    | :height_correction(_, _, _)
    | :deletion(_)
    | :move(:on_a | :turned_on_a)

// The shots may be numbered in any order. Each record is judged by the levels before and after it.
test "just the changes to the level of a peg's point are listed, in the order shot" (
  numbers: [Small],
  steps: [PegStep],
) {
  var sample = SampleJob {}, expected = List<recheck.Item>()
  order = Set.of(numbers.map(number => Int(number)) + [2, 0, 3, 1, 7, 5, 4, 6]).keys()
  for number in order { sample.add_shot(number, level_direction, "") }
  for step in steps {
    before = Job.parse(sample.text).points
    line = sample.next_line()
    sample.add(step)
    for at, point in Job.parse(sample.text).points {
      if sample.pegs.has(point.number) and point.level() != before[at].level() {
        expected.push(:corrected_peg(line, point.number))
      }
    }
  }

  expect Job.parse(sample.text).to_recheck.filter(item => item is :corrected_peg(_, _)) == expected
}

// Every shot reads the same, so only their pole heights can give two of them different levels.
test "a shot is listed just if it makes a step in level ground that no POLE explains" (
  steps: [LevelGroundStep],
) {
  var sample = SampleJob { counts_back: true }, has_new_pole = false
  var expected = List<recheck.Item>()
  for number in 1..=8 { sample.add_shot(number, level_direction, "") }
  for step in steps {
    if step is :shot(_, typed) {
      line = sample.next_line()
      sample.add(:shot(level_direction, typed))
      latest = Job.parse(sample.text).points.reversed()
      if not has_new_pole and latest[0].level() != latest[1].level() {
        expected.push(:doubtful_pole(line, latest[0].number))
      }

      has_new_pole = false
    } else {
      sample.add(step)
      if step is :pole(_) { has_new_pole = true }
    }
  }

  expect Job.parse(sample.text).to_recheck.filter(item => item is :doubtful_pole(_, _)) == expected
}
