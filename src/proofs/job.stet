// Why taking one record at a time gives the points that the whole job describes.
part of job

spec fn has_latest_settings(job: Job) -> Bool {
  job.pole == latest_pole(job.records)
    and identical(job.instrument, latest_instrument(job.records))
    and every name: Text { job.controls.get(name) == latest_control(job.records, name) }
}

spec fn has_latest_figures(job: Job) -> Bool {
  every point in job.points {
    prism_of(job.records, point.number) == point.prism
      and pole_of(job.records, point.number) == point.pole
  }
}

spec fn has_latest_shot(job: Job) -> Bool {
  match latest_shot_since_pole(job.records) {
    some(number) => job.has_shot_since_pole and job.points.last()?.number == number
    none => not job.has_shot_since_pole
  }
}

proof fn settings_stay_latest(before: Job, after: Job, record: Record) {
  require after.records == before.records + [record]
  require has_latest_settings(before), has_latest_figures(before)
  require after.pole == if record is :pole(height) { some(height) } else { before.pole }
  require if record is :setup(setup) {
    before.set_up(setup) returns standing and identical(after.instrument, some(standing))
  } else {
    identical(after.instrument, before.instrument)
  }

  require every name: Text { is_control_updated(before, after, name, record) }
  claim has_latest_settings(after)
}

// A shot adds its point, and the earlier points change only as the record says.
spec fn are_points_updated(before: Job, after: Job, record: Record) -> Bool {
  after.points.size == before.points.size + (if record is :shot(_) { 1 } else { 0 })
    and (if record is :shot(shot) { is_placed(after.points[before.points.size], shot, before) })
    and every i in 0..before.points.size { is_updated(before.points[i], after.points[i], record) }
}

proof fn figures_stay_latest(before: Job, after: Job, record: Record) {
  require after.records == before.records + [record], are_points_updated(before, after, record)
  require has_latest_settings(before), has_latest_figures(before)
  claim has_latest_figures(after)
}

proof fn point_stays_as_recorded(
  before: Point,
  after: Point,
  records: [Record],
  at: Int,
  record: Record,
) {
  require is_as_recorded(before, records, at), is_updated(before, after, record)
  claim is_as_recorded(after, records + [record], at)
}

proof fn one_more_record(before: Job, after: Job, record: Record) {
  require after.records == before.records + [record]
  require are_points_of(before.records, before.points), has_latest_settings(before)
  require are_points_updated(before, after, record)
  claim are_points_of(after.records, after.points)

  spec count = before.records.size
  spec shots = shot_indexes(before.records)
  filter_same(
    range_list(0, count),
    at => before.records.get(at) is some(:shot(_)),
    at => after.records.get(at) is some(:shot(_)),
  )
  prove shot_indexes(after.records) == shots + if record is :shot(_) { [count] } else { [] }
  prove every i in 0..before.points.size {
    is_as_recorded(after.points[i], after.records, shots[i])
  } by {
    point_stays_as_recorded(before.points[i], after.points[i], before.records, shots[i], record)
  }

  if record is :shot(_) {
    prove after.records[..count] == before.records
    prove is_as_recorded(after.points[before.points.size], after.records, count)
  }
}

proof fn zero_distances_are_listed(items: [recheck.Item], records: [Record], points: [Point]) {
  require are_points_of(records, points)
  require every point in points {
    if point.has_zero_distance and not point.is_deleted { items.has(:zero_distance(point.number)) }
  }

  claim lists_zero_distances(items, records)

  prove every at, record in records {
    if record is :shot(_) {
      any point in points { is_as_recorded(point, records, at) }
    }
  } by {
    prove shot_indexes(records).has(at)
  }
}

proof fn deleted_peg_is_listed(before: Job, after: Job, record: Record, line: Int) {
  require after.records == before.records + [record]
  require lists_deleted_pegs(before.to_recheck, before.records)
  require every item in before.to_recheck { after.to_recheck.has(item) }
  require if record is :deletion(number) and was_pegged(before.records, number) {
    after.to_recheck.has(:deleted_peg(line, number))
  }

  claim lists_deleted_pegs(after.to_recheck, after.records)
}

proof fn corrected_peg_is_listed(before: Job, after: Job, record: Record, line: Int) {
  require after.records == before.records + [record]
  require has_latest_figures(before), has_latest_figures(after)
  require lists_corrected_pegs(before.to_recheck, before.records)
  require every item in before.to_recheck { after.to_recheck.has(item) }
  require are_points_updated(before, after, record)
  require every i, point in before.points {
    if was_pegged(before.records, point.number) and after.points[i].level() != point.level() {
      after.to_recheck.has(:corrected_peg(line, point.number))
    }
  }

  claim lists_corrected_pegs(after.to_recheck, after.records)

  prove every number in before.pegs {
    figures(after.records, number) == figures(before.records, number)
      or after.to_recheck.has(:corrected_peg(line, number))
  }
}

proof fn doubtful_pole_is_listed(before: Job, after: Job, record: Record, line: Int) {
  require after.records == before.records + [record]
  require before.pole == latest_pole(before.records)
  require has_latest_figures(before), has_latest_shot(before)
  require lists_doubtful_poles(before.to_recheck, before.records)
  require every item in before.to_recheck { after.to_recheck.has(item) }
  require if record is :shot(shot) and before.is_pole_in_doubt() {
    after.to_recheck.has(:doubtful_pole(line, shot.number))
  }

  claim lists_doubtful_poles(after.to_recheck, after.records)
}
