// Calls the firm's older reader, legacy/fieldbook.py. old_reader.py answers the port.
import glue
import tasks

pub data OldPoint { number: Int, east: F64, north: F64, level: F64 }
pub data OldOutline { label: Text, numbers: List<Int>, area: F64? }
pub data OldReading { points: List<OldPoint>, outlines: List<OldOutline> }

pub port OldReader {
  // It reads a million points in about seven seconds.
  read_job(text: Str) readonly within 1m -> ok(OldReading) | failed(glue.LibraryError)
}

// A call of the port panics if Python's process dies, so this makes it in a task of its own.
pub fn ask(text: Str) -> OldReader.read_job {
  // Anything but a failure is the old reader's own answer, to this text.
  claim before OldReader.read_job(given) { given == text }
  claim OldReader.read_job.calls.size <= 1
  claim if result is not :failed(_) {
    any OldReader.read_job(_) returned answer { identical(answer, result) }
  }

  tasks.isolated(() => OldReader.read_job(text)) catch tasks.StopReport(_) {
    :failed(glue.LibraryError { message: "it crashed" })
  }
}
