// Writes jobs from generated steps, with so few places, labels and numbers that they often collide.
import ./units { Meters }

pub type Small = Int where 0 <= it <= 7

pub table Typed | text: Str {
  pit_start     | "P1 ST"
  pit           | "P1"
  pit_close     | "p01 cl"
  pit_end       | "P1 EN"
  pit_cancel    | "P1 X"
  wall_start    | "W1 ST"
  wall          | "W1"
  wall_close    | "W1 CL"
  wall_end      | "W1 EN"
  wall_cancel   | "W1 X"
  find          | "FIND bronze coin"
  slip          | "W1 C"
}

// A code's two words, such as P1 and CL. The suffix is empty if the code only continues.
pub data OutlineCode { label: Text, suffix: Text }

// Reads a sample's code for a model, which mustn't rely on codes.parse. Returns none if the point
// stands alone.
pub fn outline_code(code: Str) -> OutlineCode? {
  if code == Typed.find.text or code == Typed.slip.text { return none }
  upper = code.upper_ascii()
  (label, suffix) = upper.cut(' ')
  OutlineCode { label: label.replace("0", ""), suffix: suffix else "" }
}

// A POLE and a FIX share these heights, so that they often agree.
pub table Pole | height: Meters {
  usual        | 1.8
  upside_down  | -1.8
  short        | 0.8
  long         | 2.8
  nearly_usual | 1.801
}

// The two setups on A leave the instrument at the same level.
pub table Station | setup: Str {
  on_a            | "A,1.5,B,0"
  turned_on_a     | "A,1.5,B,30"
  on_b            | "B,1.6,A,90"
}

pub type Step =
  | shot(direction: Small, Typed)
  | no_reading(Typed)
  | triangle(direction: Small)
  | line(direction: Small)
  | pole(Pole)
  | move(Station)
  | peg(number: Small)
  | move_by_peg(which: Small, is_backsight: Bool)
  | height_correction(first: Small, last: Small, Pole)
  | deletion(number: Small)
  | code_correction(number: Small, Typed)
  | blank

pub type Steps = List<Step> where it.size <= 24

// A shot in this direction has a zenith angle of 90.
pub const level_direction = 5

// The coordinates are too wide for the report's columns, and the levels are on both sides of zero.
const opening = "JOB,Sample\nCTL,A,-39000000,5806000,0.2\nCTL,B,-39000010,5806000,-0.4\n"
  + "STN,{Station.on_a.setup}\nPOLE,{Pole.usual.height}\n"

// A job that's being written, which has no END yet.
pub data SampleJob {
  counts_back: Bool = false,  // whether a step's numbers count back from the latest shot
  text: Text = opening,
  numbers: List<Int> = [],  // of the shots, in order
  pegs: List<Int> = [],     // the number in each PEG
  deleted: Set<Int> = Set(),
  move_count: Int = 0,
}

// The number of the line where the next step begins.
pub fn SampleJob.next_line(self) -> Int { @text.count("\n") + 1 }

// The shots are numbered from 1. A step that would refuse the job leaves its lines blank.
pub fn SampleJob.add(edit self, step: Step) {
  match step {
    :shot(direction, typed) => @add_shot(@numbers.size + 1, direction, typed.text)
    :no_reading(typed) => {
      @numbers.push(@numbers.size + 1)
      @add_record("PT,{@numbers.size},0,0,0.000,{typed.text}")
    }
    :triangle(direction) => @add_outline(direction, ["T2 ST", "T2", "T2 CL"])
    :line(direction) => @add_outline(direction, ["T2 ST", "T2", "T2 EN"])
    :pole(pole) => @add_record("POLE,{pole.height}")
    :move(station) => @add_record("STN,{station.setup}")
    :peg(number) => @add_peg(@named(number))
    :move_by_peg(which, is_backsight) => @move_by_peg(which, is_backsight)
    :height_correction(first, last, pole) => {
      @add_record("FIX,{@named(first)},{@named(last)},{pole.height}")
    }
    :deletion(number) => {
      @add_record("DEL,{@named(number)}")
      if @numbers.has(@named(number)) { @deleted.add(@named(number)) }
    }
    :code_correction(number, typed) => @add_record("CODE,{@named(number)},{typed.text}")
    :blank => @add_record(" \r")
  }
}

pub fn SampleJob.add_shot(edit self, number: Int, direction: Int, code: Str) {
  @numbers.push(number)
  @add_record("PT,{number},{direction % 8 * 45},{85 + direction},{3 + direction % 2},{code}")
}

fn SampleJob.add_outline(edit self, direction: Int, corners: [Str]) {
  for corner, code in corners { @add_shot(@numbers.size + 1, direction + corner, code) }
}

fn SampleJob.add_peg(edit self, number: Int) {
  if not @numbers.has(number) or @deleted.has(number) { return @add(:blank) }
  @add_record("PEG,K{@pegs.size},{number}")
  @pegs.push(number)
}

fn SampleJob.move_by_peg(edit self, which: Small, is_backsight: Bool) {
  if @pegs.is_empty() { return @text.add("\n\n") }
  @move_count += 1

  // The other control point is too far from all earlier ones for the peg to be on it.
  (peg, far) = ("K{which % @pegs.size}", "F{@move_count}")
  @add_record("CTL,{far},-39000700,{5807000 + 1000 * @move_count},3")
  @add_record(if is_backsight { "STN,{far},1.4,{peg},30" } else { "STN,{peg},1.7,{far},200" })
}

fn SampleJob.named(self, number: Small) -> Int {
  if @counts_back { @numbers.size - number } else { number }
}

fn SampleJob.add_record(edit self, record: Str) { @text.add("{record}\n") }

pub fn job_text(steps: [Step], has_end: Bool = true) -> Text {
  var sample = SampleJob {}
  for step in steps { sample.add(step) }
  if has_end { sample.text + "END\n" } else { sample.text }
}

// Keeps only the steps that leave a job clean.
pub fn clean_job_text(steps: [Step]) -> Text {
  job_text(
    steps.filter(step => step is :triangle(_) | :line(_) | :shot(_, :find) | :peg(_) | :blank)
  )
}
