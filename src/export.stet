// Writes a survey as JSON, for drawing programs and scripts.
import json { Json }
import ./comparison { Comparison }
import ./features { Feature }
import ./points { Point, TypedCodes }
import ./survey { Survey }
import ./units { Meters, SquareMeters }

data Document is Json {
  job: Text,
  old_reader: Text,
  recheck: List<Text>,
  features: List<FeatureEntry>,
  alone: List<PointEntry>,
  canceled: List<PointEntry>,
}

data FeatureEntry {
  label: Text,
  kind: Text,
  closed: Bool,
  line: Bool?,  // which only a line has
  area: SquareMeters?,
  length: Meters?,
  points: List<PointEntry>,
}

data PointEntry { number: Int, east: Meters, north: Meters, level: Meters, code: Text, was: Text? }

spec fn shows_points(entries: [PointEntry], points: [Point], typed_codes: TypedCodes) -> Bool {
  entries.size == points.size
    and every at, entry in entries { shows_point(entry, points[at], typed_codes) }
}

spec fn shows_point(entry: PointEntry, point: Point, typed_codes: TypedCodes) -> Bool {
  entry.number == point.number
    and entry.east == point.prism.position.east
    and entry.north == point.prism.position.north
    and entry.level == point.level()
    and entry.code == point.code
    and entry.was == point.former_code(typed_codes)
}

spec fn shows_feature(entry: FeatureEntry, feature: Feature, typed_codes: TypedCodes) -> Bool {
  entry.label == feature.outline.label.text()
    and entry.kind == feature.outline.label.kind.name
    and entry.closed == feature.outline.is_closed()
    and shows_points(entry.points, feature.outline.points, typed_codes)
    and entry.line == (if features.was_ended_as_line(feature.outline) { some(true) } else { none })
    and match feature.extent {
      :area(area) => entry.area == area and entry.length is none
      :length(length, _) => entry.area is none and entry.length == length
      :flawed(_) => entry.area is none and entry.length is none
    }
}

pub fn to_json(survey: Survey, comparison: Comparison) -> Text {
  claim result.ends_with("\n")
  claim json.spells(result.bytes[..result.size - 1], document(survey, comparison))

  json.encode(document(survey, comparison)) + "\n"
}

fn document(survey: Survey, comparison: Comparison) -> Document {
  // It has all of the survey's points, areas, lengths and things to recheck, each in its place.
  claim result.features.size == survey.features.size
  claim every at, entry in result.features {
    shows_feature(entry, survey.features[at], survey.typed_codes)
  }

  claim shows_points(result.alone, survey.alone, survey.typed_codes)
    and shows_points(result.canceled, survey.canceled, survey.typed_codes)
  claim result.recheck.size == survey.to_recheck.size
  claim every at, message in result.recheck { message == survey.to_recheck[at].message() }

  Document {
    job: survey.name,
    old_reader: comparison.text(),
    recheck: survey.to_recheck.map(item => item.message()),
    features: survey.features.map(feature => feature_entry(feature, survey.typed_codes)),
    alone: point_entries(survey.alone, survey.typed_codes),
    canceled: point_entries(survey.canceled, survey.typed_codes),
  }
}

fn feature_entry(feature: Feature, typed_codes: TypedCodes) -> FeatureEntry {
  FeatureEntry {
    label: feature.outline.label.text(),
    kind: feature.outline.label.kind.name,
    closed: feature.outline.is_closed(),
    line: if feature.outline.is_line() { true } else { none },
    area: if feature.extent is :area(area) { area } else { none },
    length: if feature.extent is :length(length, _) { length } else { none },
    points: point_entries(feature.outline.points, typed_codes),
  }
}

fn point_entries(points: [Point], typed_codes: TypedCodes) -> List<PointEntry> {
  points.map(point => PointEntry {
    number: point.number,
    east: point.prism.position.east,
    north: point.prism.position.north,
    level: point.level(),
    code: point.code,
    was: point.former_code(typed_codes),
  })
}
