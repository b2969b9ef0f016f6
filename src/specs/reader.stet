// What one record does, in the terms that the claims of Reader.add use.
part of job

// A shot adds its point, and the earlier points change only as the record says.
spec fn are_points_updated(before: Reader, after: Reader, record: Record) -> Bool {
  after.job.points.size == before.job.points.size + (if record is :shot(_) { 1 } else { 0 })
    and (if record is :shot(shot) {
      is_placed(after.job.points[before.job.points.size], shot, before)
    })
    and every i in 0..before.job.points.size {
      is_updated(before.job.points[i], after.job.points[i], record)
    }
}

// The point is placed from the setup and pole height in force.
spec fn is_placed(point: Point, shot: Shot, reader: Reader) -> Bool {
  point.number == shot.number
    and point.code == shot.code
    and point.has_zero_distance == (shot.distance == 0)
    and not point.is_deleted
    and reader.pole == point.pole
    and reader.instrument is some(setup)
    and setup.locate(shot) == point.prism
}

// A height correction changes the pole height of the points that it covers, a code correction
// changes its point's code, and a deletion marks its point. Nothing else changes a point.
spec fn is_updated(before: Point, after: Point, record: Record) -> Bool {
  match record {
    :height_correction(correction) if correction.first <= before.number <= correction.last => {
      after == Point { ..before, pole: correction.pole }
    }
    :deletion(number) if number == before.number => after == Point { ..before, is_deleted: true }
    :code_correction(number, code) if number == before.number => after == Point { ..before, code }
    else => after == before
  }
}

// A POLE sets the pole height, and no other record does, so a correction can't reach later shots.
// A STN sets up the instrument, and a CTL or a PEG makes a control point.
spec fn are_settings_updated(before: Reader, after: Reader, record: Record) -> Bool {
  after.pole == (if record is :pole(height) { some(height) } else { before.pole })
    and after.has_shot_since_pole
      == (record is :shot(_) or (before.has_shot_since_pole and record is not :pole(_)))
    and (if record is :setup(setup) { is_set_up(after.instrument, setup, before) })
    and every name: Text { is_control_updated(before, after, name, record) }
}

spec fn is_set_up(instrument: Instrument?, setup: Setup, reader: Reader) -> Bool {
  instrument is not none
    and reader.controls.get(setup.control) is some(control)
    and reader.controls.get(setup.backsight) is some(backsight)
    and identical(instrument, Instrument.set_up(setup, control, backsight.position))
}

// A CTL gives its name its own figures, and a PEG those of a point that's shot and isn't deleted.
spec fn is_control_updated(before: Reader, after: Reader, name: Text, record: Record) -> Bool {
  match record {
    :control(named, control) if named == name => after.controls.get(name) == control
    :peg(named, number) if named == name => {
      after.controls.get(name) is some(control) and any point in before.job.points {
        point.number == number
          and not point.is_deleted
          and control.position == point.prism.position
          and control.level == point.level()
      }
    }
    else => after.controls.get(name) == before.controls.get(name)
  }
}

// These are listed with their line: a shot whose pole height is in doubt, each DEL of a peg's
// point, and any change to the level of a peg's point.
spec fn are_doubts_listed(before: Reader, after: Reader, record: Record, line: Int) -> Bool {
  items = after.job.to_recheck
  (if record is :shot(shot) and before.is_pole_in_doubt() {
    items.has(:doubtful_pole(line, shot.number))
  })
    and (if record is :deletion(number) and was_pegged(before.job.records, number) {
      items == before.job.to_recheck + [recheck.Item.deleted_peg(line, number)]
    })
    and every i, point in before.job.points {
      if was_pegged(before.job.records, point.number)
          and after.job.points.get(i)?.level() != point.level() {
        items.has(:corrected_peg(line, point.number))
      }
    }
}

// Only a shot changes the number of points, and only a STN moves the instrument. No record moves or
// removes a control point, or takes an item off the list. That's so even if the record is refused.
spec fn keeps_earlier_work(before: Reader, after: Reader, record: Record) -> Bool {
  (record is :shot(_) or after.job.points.size == before.job.points.size)
    and (record is :setup(_) or identical(after.instrument, before.instrument))
    and every name, control in before.controls { after.controls.get(name) == control }
    and every item in before.job.to_recheck { after.job.to_recheck.has(item) }
}
