// Stands in for the old reader, and goes wrong in each way that a Python process can.
import glue
import sim
import ./old_reader { OldReader, OldReading }

pub type Fault = exception | garbled_answer | crash | hang(seconds: TooLong)

pub type TooLong = Int where 60 < it <= 1_000_000

pub data BrokenReader { fault: Fault }

pub BrokenReader is OldReader {
  fn read_job(self, _text: Str) -> OldReader.read_job {
    match @fault {
      :exception => :failed(glue.LibraryError { message: "MemoryError" })
      :garbled_answer => :malformed
      :crash => panic("the library's process ended")
      :hang(seconds) => {
        Sim.delay(seconds * 1000)
        :ok(OldReading { points: [], outlines: [] })
      }
    }
  }
}
