// Jobs that are refused, and the line that each refusal names.
import server/scenarios { run_command, write_file }
import ../job { Job }
import ../main { expect_refusal, mill_lane, one_point, refusal, usual_job, with_tool }
import ../report
import ../survey { Survey }

test "a job that can't be read exits with 2, and prints no report" with scenarios {
  with_tool(() => {
    expect run_command("x") == refusal(`"x": no such file or folder`)
    expect run_command("", input: "JOB,a\nDEL,x\n")
      == refusal(`line 2: expected a point number, but found "x"`)
  })
}

test "a job that isn't UTF-8 is refused with the first line that isn't" with scenarios {
  (before, after) = one_point.cut_text("LEVEL")
  (input, line) = each(
    (concat([before, "FIND pi", [0xe8], "ce", after else ""]), 6),
    (concat(["JOB,", [0xe9]]), 1),
    (concat([[0xff, 0xfe], "J\x00O\x00B\x00\n\x00"]), 1),  // UTF-16
    (concat(["\u{feff}JOB,pièce\r\n\r\n\n \r \n", [0xe8], "\n", [0xe8]]), 5),
    (concat(["JOB,a\nDEL,x\nEND\n", [0x80]]), 4),  // after another fault
    (concat([before, "FIND pi", [0xc3]]), 6),      // cut short inside a character
    (concat(["JOB,", [0xc3], "\n", [0xa8]]), 1),
  )
  with_tool(() => {
    write_file("latin", input)
    expect run_command("latin") == refusal("line {line}: the job isn't UTF-8 text")
  })
}

test "a negative instrument height refuses the job" with scenarios {
  input = usual_job("Sunken instrument", "PT,1,33.6901,90.0000,3.606,LEVEL\nEND")
  expect_refusal(
    input.replace("STN,A,1.500", "STN,A,-1.500"),
    `line 4: expected a length from 0 to 40000000 m, to at most 3 places, but found "-1.500"`,
  )
}

test "a CODE with a comma in its code refuses the job" with scenarios {
  records = """
    PT,1,0.0000,90.0000,2.000,W1 ST
    PT,2,0.0000,90.0000,4.000,W1
    CODE,2,W1,EN
    END
    """
  expect_refusal(
    usual_job("A comma", records),
    "line 8: expected CODE,number,code, but found \"CODE,2,W1,EN\"",
  )
}

test "a point's number can't be used again, even after its DEL" with scenarios {
  records = """
    PT,1,0.0000,90.0000,1.000,LEVEL
    DEL,1
    PT,1,0.0000,90.0000,2.000,LEVEL
    END
    """
  expect_refusal(usual_job("Number used twice", records), "line 8: point 1 was already shot")
}

test "a record after END refuses the job" with scenarios {
  records = """
    PT,1,0.0000,90.0000,1.000,LEVEL
    END

    DEL,1
    """
  expect_refusal(usual_job("After the end", records), "line 9: there's a record after END")
}

test "an unknown control point is refused with both of the records that could make it"
    with scenarios {
  records = """
    PT,1,90.0000,90.0000,10.000,LEVEL peg
    STN,K,1.500,A,0.0000
    END
    """
  expect_refusal(
    usual_job("Peg forgotten", records),
    "line 7: control point K has no CTL or PEG record yet",
  )
}

test "a PEG is refused if its point isn't there, or its name is taken" with scenarios {
  shot = "PT,1,90.0000,90.0000,20.000,LEVEL peg"
  (records, message) = each(
    ("PEG,C,2\nPT,2,90.0000,90.0000,30.000,LEVEL", "line 7: point 2 hasn't been shot yet"),
    ("DEL,1\nPEG,C,1", "line 8: point 1 has already been deleted"),
    ("PEG,B,1", "line 7: control point B already has other coordinates"),
  )
  expect_refusal(usual_job("Bad peg", "{shot}\n{records}\nEND"), message)
}

// Changes one byte of a valid job, or cuts the job short there.
test "a damaged job is refused, or has all its shots listed" (position: u16, new_byte: u8?) {
  var input = copy mill_lane
  index = Int(position) % input.size
  if new_byte is some(byte) { input[index] = byte } else { input.truncate(index) }
  text = input.utf8_lossy()
  parsed = Job.parse(text) catch _ { return }
  surveyed = Survey(parsed)
  outlined = surveyed.features.sum(feature => feature.outline.points.size)
  expect outlined + surveyed.alone.size + surveyed.canceled.size == text.count("PT,")
  expect report.text(surveyed, :agrees).starts_with("Job: ")
}

// Puts any bytes into a valid job, and may cut it short after them.
test "whatever a job is refused for, the refusal names a line" (
  position: u16,
  junk: [u8],
  is_cut_short: Bool,
) with scenarios {
  index = Int(position) % mill_lane.size
  input = concat([mill_lane[..index], junk, if is_cut_short { "" } else { mill_lane[index..] }])
  with_tool(() => {
    write_file("damaged", input)
    result = run_command("damaged")
    if input.lines().find_where(line => line.utf8() is none) is some(at) {
      expect result == refusal("line {at + 1}: the job isn't UTF-8 text")
    } else {
      expect result.exit_code < 2
        or (result.exit_code == 2 and result.stderr.starts_with("survey: line "))
    }
  })
}
