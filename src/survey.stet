// All that's been worked out from a job, ready to print.
import ./features { Feature }
import ./job { Job }
import ./outlines { times_in }
import ./points { Point, TypedCodes }
import ./recheck

pub data Survey {
  name: Text,
  features: List<Feature>,
  alone: List<Point>,
  canceled: List<Point>,
  typed_codes: TypedCodes,
  to_recheck: List<recheck.Item>,
}

spec fn times_listed(survey: Survey, point: Point) -> Int {
  survey.features.sum(feature => times_in(feature.outline.points, point))
    + times_in(survey.alone, point)
    + times_in(survey.canceled, point)
}

pub fn Survey.new(job: Job) -> Survey {
  proved require job.name is not none

  // Every point is in a feature, stands alone or is listed as canceled, and only one of those.
  claim every point: Point { times_listed(result, point) == times_in(job.points, point) }

  // Outlines that were open at once never take each other's points.
  claim every feature in result.features { outlines.has_only_own_points(feature.outline) }

  // Each use of a label is one feature, with its points in the order that they were shot, unless it
  // was canceled. Any other point is canceled if it was deleted, and otherwise stands alone.
  claim result.features.map(feature => feature.outline.points)
    == outlines.outlined_points(job.points)
  claim is_permutation(result.canceled, outlines.canceled_points(job.points))
  claim result.alone == outlines.lone_points(job.points)

  claim every feature in result.features { features.is_measured_right(feature) }
  claim result.typed_codes == job.typed_codes

  // Every feature that has neither an area nor a length is on the list to recheck.
  claim every feature in result.features {
    if feature.extent is :flawed(flaw) {
      result.to_recheck.has(:flawed_outline(feature.outline.name(), flaw))
    }
  }

  // So is every line that has a length, and yet turns sharply back.
  claim every feature in result.features {
    if feature.extent is :length(_, some(number)) {
      result.to_recheck.has(:sharp_corner(feature.outline.name(), number))
    }
  }

  // So is all that was found in reading the job, such as a shot with a distance of 0.
  claim every item in job.to_recheck { result.to_recheck.has(item) }

  // A job with a slip in its codes always has something to recheck.
  claim if result.to_recheck.is_empty() { outlines.are_well_coded(job.points) }

  // An outline never runs on past a deleted start of its own label without that being listed.
  claim outlines.lists_deleted_starts(result.to_recheck, job.points)

  assembly = outlines.assemble(job.points)
  measured = assembly.outlines.map(outline => Feature(outline))
  prove measured.map(feature => feature.outline) == assembly.outlines
  var to_recheck = job.to_recheck + assembly.to_recheck
  for feature in measured {
    if feature.extent is :flawed(flaw) {
      to_recheck.push(:flawed_outline(feature.outline.name(), flaw))
    } else if feature.extent is :length(_, some(number)) {
      to_recheck.push(:sharp_corner(feature.outline.name(), number))
    }
  }

  recheck.put_in_order(edit to_recheck)
  Survey {
    name: job.name else panic("a job that was parsed has a name"),
    features: measured,
    alone: assembly.alone,
    canceled: assembly.canceled,
    typed_codes: job.typed_codes,
    to_recheck,
  }
}
