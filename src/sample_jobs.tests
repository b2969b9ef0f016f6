// Writes jobs from generated steps, with so few places, labels and numbers that they often collide.

pub type Small = Int where 0 <= it <= 7

pub table Typed | text: Str {
  pit_start     | "P1 ST"
  pit           | "P1"
  pit_close     | "p01 cl"
  pit_end       | "P1 EN"
  pit_cancel    | "P1 X"
  wall_start    | "W1 ST"
  wall          | "W1"
  wall_close    | "W1 CL"
  wall_end      | "W1 EN"
  wall_cancel   | "W1 X"
  find          | "FIND bronze coin"
  slip          | "W1 C"
}

// A code's two words, such as P1 and CL. The suffix is empty if the code only continues.
pub data OutlineCode { label: Text, suffix: Text }

// Reads a sample's code for a model, which mustn't rely on codes.parse. Returns none if the point
// stands alone.
pub fn outline_code(code: Str) -> OutlineCode? {
  if code == Typed.find.text or code == Typed.slip.text { return none }
  upper = code.upper_ascii()
  (label, suffix) = upper.cut(' ')
  OutlineCode { label: label.replace("0", ""), suffix: suffix else "" }
}

pub type Step =
  | shot(direction: Small, Typed)
  | no_reading(Typed)
  | triangle(direction: Small)
  | line(direction: Small)
  | pole(Small)
  | move(is_at_a: Bool)
  | peg(number: Small)
  | move_by_peg(which: Small, is_backsight: Bool)
  | correction(first: Small, last: Small, pole: Small)
  | deletion(Small)
  | recoding(number: Small, Typed)
  | blank

pub type Steps = List<Step> where it.size <= 24

// The coordinates are too wide for the report's columns, and the levels are on both sides of zero.
const opening = "JOB,Sample\nCTL,A,-39000000,5806000,0.2\nCTL,B,-39000010,5806000,-0.4\n"
  + "STN,A,1.5,B,0\nPOLE,1.8\n"

// The shots are numbered from 1. A step that would refuse the job leaves its lines blank.
pub fn job_text(steps: [Step], has_end: Bool = true) -> Text {
  var text: Text = opening, count = 0, peg_count = 0, move_count = 0, deleted = Set<Int>()
  for step in steps {
    match step {
      :shot(direction, typed) => add_shot(edit text, edit count, direction, typed.text)
      :no_reading(typed) => {
        count += 1
        text.add("PT,{count},0,0,0.000,{typed.text}\n")
      }
      :triangle(direction) => for corner, code in ["T2 ST", "T2", "T2 CL"] {
        add_shot(edit text, edit count, direction + corner, code)
      }
      :line(direction) => for corner, code in ["T2 ST", "T2", "T2 EN"] {
        add_shot(edit text, edit count, direction + corner, code)
      }
      :pole(height) => text.add("POLE,{sign(height)}1.{height}\n")
      :move(is_at_a) => text.add(if is_at_a { "STN,A,1.5,B,0\n" } else { "STN,B,1.6,A,90\n" })
      :peg(number) if 1 <= number <= count and not deleted.has(number) => {
        text.add("PEG,K{peg_count},{number}\n")
        peg_count += 1
      }
      :move_by_peg(which, is_backsight) if peg_count > 0 => {
        move_count += 1

        // The other control point is too far from all earlier ones for the peg to be on it.
        (peg, far) = ("K{which % peg_count}", "F{move_count}")
        text.add("CTL,{far},-39000700,{5807000 + 1000 * move_count},3\n")
        text.add(
          if is_backsight { "STN,{far},1.4,{peg},30\n" } else { "STN,{peg},1.7,{far},200\n" }
        )
      }
      :move_by_peg(_, _) => text.add("\n\n")
      :correction(first, last, height) => {
        text.add("FIX,{first},{last},{sign(height)}2.{height}\n")
      }
      :deletion(number) => {
        text.add("DEL,{number}\n")
        if number <= count { deleted.add(number) }
      }
      :recoding(number, typed) => text.add("CODE,{number},{typed.text}\n")
      :blank | :peg(_) => text.add(" \r\n")
    }
  }

  if has_end { text + "END\n" } else { text }
}

// Keeps only the steps that leave a job clean.
pub fn clean_job_text(steps: [Step]) -> Text {
  job_text(
    steps.filter(step => step is :triangle(_) | :line(_) | :shot(_, :find) | :peg(_) | :blank)
  )
}

// Half of the poles are upside down.
fn sign(height: Small) -> Str {
  if height % 2 == 0 { "" } else { "-" }
}

fn add_shot(edit text: Text, edit count: Int, direction: Int, code: Str) {
  count += 1
  text.add("PT,{count},{direction % 8 * 45},{85 + direction},{3 + direction % 2},{code}\n")
}
