// Parses one line of a job, in the format that legacy/fieldbook.py writes.
import ./units { Angle, Coordinate, Degrees, Length, Meters, PoleHeight, Position }

pub data Control { position: Position, level: Coordinate }
pub data Setup { control: Text, height: Length, backsight: Text, reading: Angle }
pub data Shot { number: Size, horizontal: Angle, zenith: Angle, distance: Length, code: Text }
pub data HeightCorrection { first: Size, last: Size, pole: PoleHeight }

pub type Record =
  | job(name: Text)
  | control(name: Text, Control)
  | peg(name: Text, number: Size)
  | setup(Setup)
  | pole(PoleHeight)
  | shot(Shot)
  | height_correction(HeightCorrection)
  | deletion(number: Size)
  | code_correction(number: Size, code: Text)
  | end

// Says why a record can't be used.
pub data BadRecord { reason: Text }

// No field may hold a comma. If a note could, a lost line break would let it swallow the next
// record.
pub fn parse(line: Str) -> Record {
  fields = line.split(',').map(field => field.trim())
  match fields {
    ["JOB", name] => :job(name)
    ["CTL", name, east, north, level] => {
      position = Position { east: coordinate(east), north: coordinate(north) }
      :control(name, Control { position, level: coordinate(level) })
    }
    ["PEG", name, number] => :peg(name, point_number(number))
    ["STN", control, height, backsight, reading] => {
      :setup(Setup { control, height: length(height), backsight, reading: angle(reading) })
    }
    ["POLE", height] => :pole(pole_height(height))
    ["PT", number, horizontal, zenith, distance, code] => :shot(Shot {
      number: point_number(number),
      horizontal: angle(horizontal),
      zenith: angle(zenith),
      distance: length(distance),
      code,
    })
    ["FIX", first, last, height] => :height_correction(HeightCorrection {
      first: point_number(first),
      last: point_number(last),
      pole: pole_height(height),
    })
    ["DEL", number] => :deletion(point_number(number))
    ["CODE", number, code] => :code_correction(point_number(number), code)
    ["END"] => :end
    else => fail expected(layout(fields[0]), line)
  }
}

table layout(kind: Str) -> Str {
  "JOB"  => "JOB,name"
  "CTL"  => "CTL,name,east,north,level"
  "PEG"  => "PEG,name,number"
  "STN"  => "STN,control,height,backsight,reading"
  "POLE" => "POLE,height"
  "PT"   => "PT,number,horizontal,zenith,distance,code"
  "FIX"  => "FIX,first,last,height"
  "DEL"  => "DEL,number"
  "CODE" => "CODE,number,code"
  "END"  => "END"
  else   => "JOB, CTL, PEG, STN, POLE, PT, FIX, DEL, CODE or END"
}

fn expected(wanted: Str, found: Str) -> BadRecord {
  BadRecord { reason: "expected {wanted}, but found \"{found}\"" }
}

fn coordinate(field: Str) -> Coordinate {
  if Meters.read(field) is some(meters) and Coordinate.of(meters) is some(value) { return value }
  fail expected("a coordinate within 40000000 m of zero, to at most 3 places", field)
}

fn length(field: Str) -> Length {
  if Meters.read(field) is some(meters) and Length.of(meters) is some(value) { return value }
  fail expected("a length from 0 to 40000000 m, to at most 3 places", field)
}

fn pole_height(field: Str) -> PoleHeight {
  if Meters.read(field) is some(meters) and PoleHeight.of(meters) is some(value) { return value }
  fail expected("a pole height within 40000000 m of zero, to at most 3 places", field)
}

fn angle(field: Str) -> Angle {
  if Degrees.read(field) is some(degrees) and Angle.of(degrees) is some(value) { return value }
  fail expected("an angle from 0 to 360 degrees, to at most 4 places", field)
}

fn point_number(field: Str) -> Size {
  if field.parse_digits(10) is some(digits) and Size.of(digits) is some(value) { return value }
  fail expected("a point number", field)
}
