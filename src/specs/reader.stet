// What one record does, in the terms that the claims of Reader.add use.
part of job

spec fn is_placed(point: Point, shot: Shot, reader: Reader) -> Bool {
  point.number == shot.number
    and point.code == shot.code
    and point.has_zero_distance == (shot.distance == 0)
    and not point.is_deleted
    and reader.pole == point.pole
    and reader.instrument is some(setup)
    and setup.locate(shot) == point.prism
}

spec fn is_updated(before: Point, after: Point, record: Record) -> Bool {
  match record {
    :height_correction(correction) if correction.first <= before.number <= correction.last => {
      after == Point { ..before, pole: correction.pole }
    }
    :deletion(number) if number == before.number => after == Point { ..before, is_deleted: true }
    :code_correction(number, code) if number == before.number => after == Point { ..before, code }
    else => after == before
  }
}

// A CTL gives its name its own figures, and a PEG those of a point that's shot and isn't deleted.
spec fn is_control_updated(before: Reader, after: Reader, name: Text, record: Record) -> Bool {
  match record {
    :control(named, control) if named == name => after.controls.get(name) == control
    :peg(named, number) if named == name => {
      after.controls.get(name) is some(control) and any point in before.job.points {
        point.number == number
          and not point.is_deleted
          and control.position == point.prism.position
          and control.level == point.level()
      }
    }
    else => after.controls.get(name) == before.controls.get(name)
  }
}
