// Reads a job's text into its points. reader.stet applies each record, specs/ defines the terms of
// the claims, and proofs/job.stet says why they hold.
part reader, specs/job, specs/reader, proofs/job

import sorted { SortedMap }
import ./instrument { Instrument, Prism }
import ./points { Point, TypedCodes }
import ./recheck
import ./records { BadRecord, Control, HeightCorrection, Record, Setup, Shot }
import ./units { Coordinate, PoleHeight }

pub type Job {
  pub readonly name: Text? = none,
  pub readonly points: List<Point> = [],  // in the order that they were shot
  pub readonly typed_codes: TypedCodes = Map(),
  pub readonly to_recheck: List<recheck.Item> = [],
  pub readonly history: History = History {},
  pub readonly records: ProofOnly<List<Record>> = proof_only([]),  // all that have been read
}
  // The history is true of the records.
  claim every setup: Setup { @history.setups.has(setup) == @records.has(:setup(setup)) }
  claim every height: PoleHeight {
    @history.pole_heights.has(height) == @records.has(:pole(height))
  }
  claim @history.has_height_corrections == @records.any(record => record is :height_correction(_))
  claim @history.has_code_corrections == @records.any(record => record is :code_correction(_, _))

// What's kept of the records just to decide whether the job is clean.
pub data History {
  setups: Set<Setup> = Set(),
  pole_heights: Set<PoleHeight> = Set(),
  has_height_corrections: Bool = false,
  has_code_corrections: Bool = false,
}

pub data BadLine { number: Int, reason: Text }

pub fn Job.parse(text: Str) -> Job {
  // No line is skipped, and every point has the place, level and code that the whole job gives it.
  claim if succeeds {
    are_records_of(text.trim_prefix("\u{feff}").lines(), result.records)
  }

  claim if succeeds { are_points_of(result.records, result.points) }
  claim if succeeds { result.name is not none }
  claim if succeeds { has_distinct_numbers(result.points) }
  claim if succeeds { keeps_typed_codes(result) }

  // Each of these doubts is on the list to recheck.
  claim if succeeds { lists_zero_distances(result.to_recheck, result.records) }
  claim if succeeds { lists_deleted_pegs(result.to_recheck, result.records) }
  claim if succeeds { lists_corrected_pegs(result.to_recheck, result.records) }
  claim if succeeds { lists_doubtful_poles(result.to_recheck, result.records) }

  // A PEG that came next would get just the figures that its point has now.
  claim if succeeds {
    every point in result.points {
      if figures(result.records, point.number) is some(control) {
        control.position == point.prism.position and control.level == point.level()
      }
    }
  }

  var reader = Reader {}
  lines = text.trim_prefix("\u{feff}").lines()
  for index, line in lines {
    // All that's claimed of the whole job, but for its distances of 0, holds of the lines so far.
    invariant are_records_of(lines[..index], reader.job.records)
    invariant are_points_of(reader.job.records, reader.job.points)
    invariant lists_deleted_pegs(reader.job.to_recheck, reader.job.records)
    invariant lists_corrected_pegs(reader.job.to_recheck, reader.job.records)
    invariant lists_doubtful_poles(reader.job.to_recheck, reader.job.records)

    // What's kept for reading the next line is what those lines say.
    invariant has_latest_settings(reader)
    invariant has_latest_figures(reader)
    invariant has_latest_shot(reader)

    if line.is_blank() { continue }
    spec before = reader
    reader.add(records.parse(line), index + 1) catch e {
      fail BadLine { number: index + 1, reason: e.reason }
    }

    spec record = reader.job.records[reader.job.records.size - 1]
    proof settings_stay_latest(before, reader, record)
    proof figures_stay_latest(before, reader, record)
    proof one_more_record(before, reader, record)
    proof deleted_peg_is_listed(before, reader, record, index + 1)
    proof corrected_peg_is_listed(before, reader, record, index + 1)
    proof doubtful_pole_is_listed(before, reader, record, index + 1)
  }

  var job = take reader.job
  if job.name is none { fail BadLine { number: 1, reason: "there are no records" } }
  if not reader.has_ended { job.to_recheck.push(:no_end_record) }

  // Only now is it known which shots are deleted.
  job.to_recheck.append(zero_distances(job.points))
  proof zero_distances_are_listed(job.to_recheck, job.records, job.points)
  job
}

fn zero_distances(points: [Point]) -> List<recheck.Item> {
  claim every point in points {
    if point.has_zero_distance and not point.is_deleted { result.has(:zero_distance(point.number)) }
  }

  points
    .filter(point => point.has_zero_distance and not point.is_deleted)
    .map(point => recheck.Item.zero_distance(point.number))
}

fn Job.add_to_history(edit self, record: Record) {
  match record {
    :setup(setup) => @history.setups.add(setup)
    :pole(height) => @history.pole_heights.add(height)
    :height_correction(_) => @history.has_height_corrections = true
    :code_correction(_, _) => @history.has_code_corrections = true
    else => {}
  }

  @records = proof_only(@records + [record])
}
