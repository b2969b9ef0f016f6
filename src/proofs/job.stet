// Why taking one record at a time gives the points that the whole job describes.
part of job

spec fn has_latest_settings(reader: Reader) -> Bool {
  reader.pole == latest_pole(reader.job.records)
    and identical(reader.instrument, latest_instrument(reader.job.records))
    and every name: Text {
      reader.controls.get(name) == latest_control(reader.job.records, name)
    }
}

spec fn has_latest_figures(reader: Reader) -> Bool {
  every point in reader.job.points {
    prism_of(reader.job.records, point.number) == point.prism
      and pole_of(reader.job.records, point.number) == point.pole
  }
}

spec fn has_latest_shot(reader: Reader) -> Bool {
  match latest_shot_since_pole(reader.job.records) {
    some(number) => reader.has_shot_since_pole and reader.job.points.last()?.number == number
    none => not reader.has_shot_since_pole
  }
}

proof fn settings_stay_latest(before: Reader, after: Reader, record: Record) {
  require after.job.records == before.job.records + [record]
  require has_latest_settings(before), has_latest_figures(before)
  require after.pole == if record is :pole(height) { some(height) } else { before.pole }
  require if record is :setup(setup) {
    before.set_up(setup) returns standing and identical(after.instrument, some(standing))
  } else {
    identical(after.instrument, before.instrument)
  }

  require every name: Text { is_control_updated(before, after, name, record) }
  claim has_latest_settings(after)
}

// A shot adds its point, and the earlier points change only as the record says.
spec fn are_points_updated(before: Reader, after: Reader, record: Record) -> Bool {
  after.job.points.size == before.job.points.size + (if record is :shot(_) { 1 } else { 0 })
    and (if record is :shot(shot) {
      is_placed(after.job.points[before.job.points.size], shot, before)
    })
    and every i in 0..before.job.points.size {
      is_updated(before.job.points[i], after.job.points[i], record)
    }
}

proof fn figures_stay_latest(before: Reader, after: Reader, record: Record) {
  require after.job.records == before.job.records + [record],
    are_points_updated(before, after, record)
  require has_latest_settings(before), has_latest_figures(before)
  claim has_latest_figures(after)
}

proof fn point_stays_as_recorded(
  before: Point,
  after: Point,
  records: [Record],
  at: Int,
  record: Record,
) {
  require is_as_recorded(before, records, at), is_updated(before, after, record)
  claim is_as_recorded(after, records + [record], at)
}

proof fn one_more_record(before: Reader, after: Reader, record: Record) {
  require after.job.records == before.job.records + [record]
  require are_points_of(before.job.records, before.job.points), has_latest_settings(before)
  require are_points_updated(before, after, record)
  claim are_points_of(after.job.records, after.job.points)

  spec count = before.job.records.size
  spec shots = shot_indexes(before.job.records)
  filter_same(
    range_list(0, count),
    at => before.job.records.get(at) is some(:shot(_)),
    at => after.job.records.get(at) is some(:shot(_)),
  )
  prove shot_indexes(after.job.records) == shots + if record is :shot(_) { [count] } else { [] }
  prove every i in 0..before.job.points.size {
    is_as_recorded(after.job.points[i], after.job.records, shots[i])
  } by {
    point_stays_as_recorded(
      before.job.points[i],
      after.job.points[i],
      before.job.records,
      shots[i],
      record,
    )
  }

  if record is :shot(_) {
    prove after.job.records[..count] == before.job.records
    prove is_as_recorded(after.job.points[before.job.points.size], after.job.records, count)
  }
}

proof fn zero_distances_are_listed(items: [recheck.Item], records: [Record], points: [Point]) {
  require are_points_of(records, points)
  require every point in points {
    if point.has_zero_distance and not point.is_deleted { items.has(:zero_distance(point.number)) }
  }

  claim lists_zero_distances(items, records)

  prove every at, record in records {
    if record is :shot(_) {
      any point in points { is_as_recorded(point, records, at) }
    }
  } by {
    prove shot_indexes(records).has(at)
  }
}

proof fn deleted_peg_is_listed(before: Reader, after: Reader, record: Record, line: Int) {
  require after.job.records == before.job.records + [record]
  require lists_deleted_pegs(before.job.to_recheck, before.job.records)
  require every item in before.job.to_recheck { after.job.to_recheck.has(item) }
  require if record is :deletion(number) and was_pegged(before.job.records, number) {
    after.job.to_recheck.has(:deleted_peg(line, number))
  }

  claim lists_deleted_pegs(after.job.to_recheck, after.job.records)
}

proof fn corrected_peg_is_listed(before: Reader, after: Reader, record: Record, line: Int) {
  require after.job.records == before.job.records + [record]
  require has_latest_figures(before), has_latest_figures(after)
  require lists_corrected_pegs(before.job.to_recheck, before.job.records)
  require every item in before.job.to_recheck { after.job.to_recheck.has(item) }
  require are_points_updated(before, after, record)
  require every i, point in before.job.points {
    if was_pegged(before.job.records, point.number)
        and after.job.points[i].level() != point.level() {
      after.job.to_recheck.has(:corrected_peg(line, point.number))
    }
  }

  claim lists_corrected_pegs(after.job.to_recheck, after.job.records)

  prove every number in before.pegs {
    figures(after.job.records, number) == figures(before.job.records, number)
      or after.job.to_recheck.has(:corrected_peg(line, number))
  }
}

proof fn doubtful_pole_is_listed(before: Reader, after: Reader, record: Record, line: Int) {
  require after.job.records == before.job.records + [record]
  require before.pole == latest_pole(before.job.records)
  require has_latest_figures(before), has_latest_shot(before)
  require lists_doubtful_poles(before.job.to_recheck, before.job.records)
  require every item in before.job.to_recheck { after.job.to_recheck.has(item) }
  require if record is :shot(shot) and before.is_pole_in_doubt() {
    after.job.to_recheck.has(:doubtful_pole(line, shot.number))
  }

  claim lists_doubtful_poles(after.job.to_recheck, after.job.records)
}
