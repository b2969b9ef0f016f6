// The things that someone should look at before the trench is backfilled, and their order.
import ./codes { Label }
import ./features { Flaw }
import ./records { HeightCorrection }

pub type Item =
  | doubtful_height_correction(line: Int, HeightCorrection)
  | corrected_peg(line: Int, number: Size)
  | doubtful_pole(line: Int, number: Size)
  | nothing_to_delete(line: Int, number: Size)
  | deleted_peg(line: Int, number: Size)
  | no_code_to_correct(line: Int, number: Size)
  | no_end_record
  | zero_distance(number: Size)
  | unknown_code(number: Size, code: Text)
  | nothing_to_cancel(Label, number: Size)
  | no_start(outline: Text)
  | deleted_start(outline: Text, number: Size)
  | flawed_outline(outline: Text, Flaw)
  | sharp_corner(outline: Text, number: Size)
  | old_reader(finding: Text)

// The list has these sections, in this order. Within one, the items stay in the order that they
// were found, which its comment gives.
type Section =
  | lines_of_the_job  // by line. A FIX's range comes before its pegs, which are in the order shot
  | missing_end
  | zero_distances  // in the order shot
  | unknown_codes   // in the order shot
  | missing_starts  // in the order shot
  | deleted_starts  // in the order shot
  | features        // in the order that they were started
  | old_reader      // its points, and then its outlines

table section_of(item: Item) -> Section {
  :doubtful_height_correction(_, _)                     => :lines_of_the_job
  :corrected_peg(_, _) or :deleted_peg(_, _)            => :lines_of_the_job
  :doubtful_pole(_, _)                                  => :lines_of_the_job
  :nothing_to_delete(_, _) or :no_code_to_correct(_, _) => :lines_of_the_job
  :no_end_record                                        => :missing_end
  :zero_distance(_)                                     => :zero_distances
  :unknown_code(_, _)                                   => :unknown_codes
  :nothing_to_cancel(_, _) or :no_start(_)              => :missing_starts
  :deleted_start(_, _)                                  => :deleted_starts
  :flawed_outline(_, _) or :sharp_corner(_, _)          => :features
  :old_reader(_)                                        => :old_reader
}

pub fn put_in_order(edit items: List<Item>) {
  claim items.size == old items.size and every item in old items { items.has(item) }

  items.sort_by_int(item => Int(section_of(item)))
}

pub fn Item.message(self) -> Text {
  match self {
    :doubtful_height_correction(line, correction) => {
      "line {line}: the height correction for points {correction.first} to {correction.last} "
        + "doesn't name a range of points that were already shot"
    }
    :corrected_peg(line, number) => {
      "line {line}: point {number} had its level corrected after it was made a control point"
    }
    :doubtful_pole(line, number) => {
      "line {line}: point {number} goes back to the pole height that was just corrected"
    }
    :nothing_to_delete(line, number) => {
      "line {line}: point {number} wasn't deleted, since it hadn't been shot"
    }
    :deleted_peg(line, number) => {
      "line {line}: point {number} was deleted after it was made a control point"
    }
    :no_code_to_correct(line, number) => {
      "line {line}: point {number} wasn't recoded, since it hadn't been shot"
    }
    :no_end_record => "there's no END record, so the file may have been cut short"
    :zero_distance(number) => "point {number} has a distance of 0, so it may have had no reading"
    :unknown_code(number, code) =>
      "point {number} has the unknown code \"{code}\", so it stands alone"
    :nothing_to_cancel(label, number) => "point {number} cancels {label.text()}, which wasn't open"
    :no_start(outline) => "{outline} has no start code, so earlier points may be missing"
    :deleted_start(outline, number) => {
      "{outline} runs on past the deleted start at point {number}, so it may be two outlines"
    }
    :flawed_outline(outline, flaw) => "{outline} {flaw.text()}"
    :sharp_corner(outline, number) => {
      "{outline} turns back at point {number}, so it may have been shot out of order"
    }
    :old_reader(finding) => "the old reader {finding}"
  }
}
