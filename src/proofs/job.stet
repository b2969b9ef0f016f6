// Why taking one record at a time gives the points that the whole job describes.
part of job

spec fn has_latest_settings(reader: Reader) -> Bool {
  reader.pole == latest_pole(reader.job.records)
    and identical(reader.instrument, latest_instrument(reader.job.records))
    and every name: Text {
      reader.controls.get(name) == latest_control(reader.job.records, name)
    }
}

spec fn has_latest_figures(reader: Reader) -> Bool {
  every point in reader.job.points {
    prism_of(reader.job.records, point.number) == point.prism
      and pole_of(reader.job.records, point.number) == point.pole
  }
}

spec fn has_latest_shot(reader: Reader) -> Bool {
  match latest_shot_since_pole(reader.job.records) {
    some(number) => reader.has_shot_since_pole and reader.job.points.last()?.number == number
    none => not reader.has_shot_since_pole
  }
}

proof fn settings_stay_latest(before: Reader, after: Reader, record: Record) {
  require after.job.records == before.job.records + [record]
  require has_latest_settings(before), has_latest_figures(before)
  require are_settings_updated(before, after, record), keeps_earlier_work(before, after, record)
  claim has_latest_settings(after)
}

proof fn figures_stay_latest(before: Reader, after: Reader, record: Record) {
  require after.job.records == before.job.records + [record]
  require are_points_updated(before, after, record)
  require has_latest_settings(before), has_latest_figures(before)
  claim has_latest_figures(after)
}

proof fn point_stays_as_recorded(
  before: Point,
  after: Point,
  records: [Record],
  at: Int,
  record: Record,
) {
  require is_as_recorded(before, records, at), is_updated(before, after, record)
  claim is_as_recorded(after, records + [record], at)
}

proof fn one_more_record(before: Reader, after: Reader, record: Record) {
  require after.job.records == before.job.records + [record]
  require are_points_of(before.job.records, before.job.points), has_latest_settings(before)
  require are_points_updated(before, after, record)
  claim are_points_of(after.job.records, after.job.points)

  spec count = before.job.records.size
  spec shots = shot_indexes(before.job.records)
  filter_same(
    range_list(0, count),
    at => before.job.records.get(at) is some(:shot(_)),
    at => after.job.records.get(at) is some(:shot(_)),
  )
  prove shot_indexes(after.job.records) == shots + if record is :shot(_) { [count] } else { [] }
  prove every i in 0..before.job.points.size {
    is_as_recorded(after.job.points[i], after.job.records, shots[i])
  } by {
    point_stays_as_recorded(
      before.job.points[i],
      after.job.points[i],
      before.job.records,
      shots[i],
      record,
    )
  }

  if record is :shot(_) {
    prove after.job.records[..count] == before.job.records
    prove is_as_recorded(after.job.points[before.job.points.size], after.job.records, count)
  }
}

proof fn zero_distances_are_listed(items: [recheck.Item], records: [Record], points: [Point]) {
  require are_points_of(records, points)
  require every point in points {
    if point.has_zero_distance and not point.is_deleted { items.has(:zero_distance(point.number)) }
  }

  claim lists_zero_distances(items, records)

  prove every at, record in records {
    if record is :shot(_) {
      any point in points { is_as_recorded(point, records, at) }
    }
  } by {
    prove shot_indexes(records).has(at)
  }
}

proof fn deleted_peg_is_listed(before: Reader, after: Reader, record: Record, line: Int) {
  require after.job.records == before.job.records + [record]
  require lists_deleted_pegs(before.job.to_recheck, before.job.records)
  require are_doubts_listed(before, after, record, line), keeps_earlier_work(before, after, record)
  claim lists_deleted_pegs(after.job.to_recheck, after.job.records)
}

proof fn corrected_peg_is_listed(before: Reader, after: Reader, record: Record, line: Int) {
  require after.job.records == before.job.records + [record]
  require has_latest_figures(before), has_latest_figures(after)
  require lists_corrected_pegs(before.job.to_recheck, before.job.records)
  require are_points_updated(before, after, record)
  require are_doubts_listed(before, after, record, line), keeps_earlier_work(before, after, record)
  claim lists_corrected_pegs(after.job.to_recheck, after.job.records)

  prove every number in before.pegs {
    figures(after.job.records, number) == figures(before.job.records, number)
      or after.job.to_recheck.has(:corrected_peg(line, number))
  }
}

proof fn doubtful_pole_is_listed(before: Reader, after: Reader, record: Record, line: Int) {
  require after.job.records == before.job.records + [record]
  require before.pole == latest_pole(before.job.records)
  require has_latest_figures(before), has_latest_shot(before)
  require lists_doubtful_poles(before.job.to_recheck, before.job.records)
  require are_doubts_listed(before, after, record, line), keeps_earlier_work(before, after, record)
  claim lists_doubtful_poles(after.job.to_recheck, after.job.records)
}
