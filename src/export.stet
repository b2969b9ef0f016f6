// Writes a survey as JSON, for drawing programs and scripts.
import json { Json }
import ./comparison { Comparison }
import ./features { Feature }
import ./job { Point }
import ./survey { Survey }
import ./units { Meters, SquareMeters }

data Document is Json {
  job: Text,
  old_reader: Text,
  recheck: List<Text>,
  features: List<FeatureEntry>,
  alone: List<PointEntry>,
  canceled: List<PointEntry>,
}

data FeatureEntry {
  label: Text,
  kind: Text,
  closed: Bool,
  area: SquareMeters?,
  points: List<PointEntry>,
}

data PointEntry { number: Int, east: Meters, north: Meters, level: Meters, code: Text }

pub fn to_json(survey: Survey, comparison: Comparison) -> Text {
  document = Document {
    job: survey.name,
    old_reader: comparison.text(),
    recheck: survey.to_recheck.map(item => item.message()),
    features: survey.features.map(feature => feature_entry(feature)),
    alone: point_entries(survey.alone),
    canceled: point_entries(survey.canceled),
  }

  json.encode(document) + "\n"
}

fn feature_entry(feature: Feature) -> FeatureEntry {
  FeatureEntry {
    label: feature.outline.label.text(),
    kind: feature.outline.label.kind.name,
    closed: feature.outline.is_closed(),
    area: if feature.extent is :area(area) { area } else { none },
    points: point_entries(feature.outline.points),
  }
}

fn point_entries(points: [Point]) -> List<PointEntry> {
  points.map(point => PointEntry {
    number: point.number,
    east: point.prism.position.east,
    north: point.prism.position.north,
    level: point.level(),
    code: point.code,
  })
}
