// Calls the firm's older reader, legacy/fieldbook.py. old_reader.py answers the port.
import glue

pub data OldPoint { number: Int, east: F64, north: F64, level: F64 }
pub data OldOutline { label: Text, numbers: List<Int>, area: F64? }
pub data OldReading { points: List<OldPoint>, outlines: List<OldOutline> }

pub port OldReader {
  read_job(text: Str) readonly within forever -> ok(OldReading) | failed(glue.LibraryError)
}
