// What a job's records mean, in the terms that the claims of Job.parse use. These look at all the
// records at once, and are kept apart from the code that reads them one at a time.
part of job

// There's a record for each line that isn't blank, in order.
pub spec fn are_records_of(lines: [Str], records: [Record]) -> Bool {
  filled = lines.filter(line => not line.is_blank())
  filled.size == records.size and every at, line in filled { is_record_of(line, records[at]) }
}

spec fn is_record_of(line: Str, record: Record) -> Bool {
  records.parse(line) returns parsed and parsed == record
}

// There's a point for each shot, in order, and it's as the records say.
pub spec fn are_points_of(records: [Record], points: [Point]) -> Bool {
  points.size == shot_indexes(records).size and every index, point in points {
    is_as_recorded(point, records, shot_indexes(records)[index])
  }
}

spec fn has_distinct_numbers(points: [Point]) -> Bool {
  every i, point in points {
    every j, other in points { i == j or point.number != other.number }
  }
}

// What was typed at each shot can still be told, and nothing is kept for a point that isn't there.
spec fn keeps_typed_codes(job: Job) -> Bool {
  every number, _ in job.typed_codes {
    any point in job.points { point.number == number }
  }
    and every record in job.records {
      if record is :shot(shot) {
        any point in job.points {
          point.number == shot.number
            and (job.typed_codes.get(shot.number) else point.code) == shot.code
        }
      }
    }
}

// Every shot with a distance of 0 is either deleted by a later record or listed.
spec fn lists_zero_distances(items: [recheck.Item], records: [Record]) -> Bool {
  opaque

  every at, record in records {
    if record is :shot(shot) and shot.distance == 0 {
      records[at + 1..].has(:deletion(shot.number)) or items.has(:zero_distance(shot.number))
    }
  }
}

spec fn was_pegged(records: [Record], number: Int) -> Bool {
  records.any(record => record is :peg(_, named) and named == number)
}

// Every DEL of a point that an earlier PEG named is listed.
spec fn lists_deleted_pegs(items: [recheck.Item], records: [Record]) -> Bool {
  opaque

  every at, record in records {
    if record is :deletion(number) and was_pegged(records[..at], number) {
      items.any(item => item is :deleted_peg(_, named) and named == number)
    }
  }
}

// Each peg's point still has the figures that its control point was given, or else it's listed.
spec fn lists_corrected_pegs(items: [recheck.Item], records: [Record]) -> Bool {
  opaque

  every at, record in records {
    if record is :peg(_, number) and figures(records, number) != figures(records[..at], number) {
      items.any(item => item is :corrected_peg(_, named) and named == number)
    }
  }
}

// A shot is listed if no POLE has come since the one before it, and yet their pole heights differ.
spec fn lists_doubtful_poles(items: [recheck.Item], records: [Record]) -> Bool {
  opaque

  every at, record in records {
    if record is :shot(shot) and has_unexplained_pole_change(records[..at]) {
      items.any(item => item is :doubtful_pole(_, named) and named == shot.number)
    }
  }
}

spec fn has_unexplained_pole_change(records: [Record]) -> Bool {
  latest_shot_since_pole(records) is some(number)
    and pole_of(records, number) != latest_pole(records)
}

spec fn latest_shot_since_pole(records: [Record]) -> Size? {
  match try records.last() {
    :shot(shot) => shot.number
    :pole(_) => none
    else => latest_shot_since_pole(records[..records.size - 1])
  }
}

spec fn shot_indexes(records: [Record]) -> [Int] {
  range_list(0, records.size).filter(at => records.get(at) is some(:shot(_)))
}

// The shot at `at` is placed from the records before it. Those after it can only correct its pole
// height, which moves nothing but its level, correct its code, which moves nothing, or delete it.
spec fn is_as_recorded(point: Point, records: [Record], at: Int) -> Bool {
  opaque

  some(:shot(shot)) = records.get(at) else return false
  (earlier, later) = (records[..at], records[at + 1..])
  point.number == shot.number
    and point.code == (latest_code_correction(later, shot.number) else shot.code)
    and point.has_zero_distance == (shot.distance == 0)
    and latest_instrument(earlier) is some(standing)
    and standing.locate(shot) == point.prism
    and (latest_height_correction(later, shot.number) else latest_pole(earlier)) is some(pole)
    and point.level().units == point.prism.level.units - pole.units
    and point.is_deleted == later.has(:deletion(shot.number))
}

spec fn latest_pole(records: [Record]) -> PoleHeight? {
  match try records.last() {
    :pole(height) => height
    else => latest_pole(records[..records.size - 1])
  }
}

spec fn latest_height_correction(records: [Record], number: Int) -> PoleHeight? {
  match try records.last() {
    :height_correction(correction) if correction.first <= number <= correction.last =>
      correction.pole
    else => latest_height_correction(records[..records.size - 1], number)
  }
}

spec fn latest_code_correction(records: [Record], number: Int) -> Text? {
  match try records.last() {
    :code_correction(named, code) if named == number => code
    else => latest_code_correction(records[..records.size - 1], number)
  }
}

spec fn latest_instrument(records: [Record]) -> Instrument? {
  last = try records.last()
  earlier = records[..records.size - 1]
  :setup(setup) = last else return latest_instrument(earlier)
  backsight = try latest_control(earlier, setup.backsight)
  Instrument.set_up(setup, try latest_control(earlier, setup.control), backsight.position)
}

spec fn latest_control(records: [Record], name: Text) -> Control? {
  match try records.last() {
    :control(named, control) if named == name => control
    :peg(named, number) if named == name => figures(records[..records.size - 1], number)
    else => latest_control(records[..records.size - 1], name)
  }
}

// The point's east, north and level, if the job ended with these records.
spec fn figures(records: [Record], number: Int) -> Control? {
  prism = try prism_of(records, number)
  pole = try pole_of(records, number)
  Control { position: prism.position, level: try Coordinate.of(prism.level - pole) }
}

spec fn prism_of(records: [Record], number: Int) -> Prism? {
  last = try records.last()
  earlier = records[..records.size - 1]
  match last {
    :shot(shot) if shot.number == number => (try latest_instrument(earlier)).locate(shot)
    else => prism_of(earlier, number)
  }
}

spec fn pole_of(records: [Record], number: Int) -> PoleHeight? {
  last = try records.last()
  earlier = records[..records.size - 1]
  match last {
    :shot(shot) if shot.number == number => latest_pole(earlier)
    :height_correction(correction) if correction.first <= number <= correction.last =>
      correction.pole
    else => pole_of(earlier, number)
  }
}
