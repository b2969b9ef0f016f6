test "each kind of record is read" {
  expect parse("JOB,Mill Lane") == :job("Mill Lane")
  expect parse("CTL,A,100,-200.5,50.125")
    == :control("A", Control { position: Position { east: 100, north: -200.5 }, level: 50.125 })
  expect parse("PEG, C, 7") == :peg("C", 7)
  expect parse("STN, A, 1.5, B, 359.9999")
    == :setup(Setup { control: "A", height: 1.5, backsight: "B", reading: 359.9999 })
  expect parse("POLE,1.800") == :pole(1.8)
  expect parse("PT,7,10,90,4.25,FIND bronze coin ") == :shot(Shot {
    number: 7,
    horizontal: 10,
    zenith: 90,
    distance: 4.25,
    code: "FIND bronze coin",
  })

  expect parse("FIX,3,5,2") == :height_correction(HeightCorrection { first: 3, last: 5, pole: 2 })
  expect parse("DEL,7") == :deletion(7)
  expect parse("CODE, 7, W1 EN ") == :code_correction(7, "W1 EN")
    and parse("CODE,7,") == :code_correction(7, "")
  expect parse("END") == :end
}

test "a record with the wrong fields is refused with its layout" {
  expect parse("POLE,1,8") fails BadRecord { reason: `expected POLE,height, but found "POLE,1,8"` }
  expect parse(each("", "JOB", "PT,1,0,90,4", "END,", "POINT,1")) fails BadRecord { .. }
}

test "a malformed CODE is refused" {
  expect parse("CODE,2") fails BadRecord { reason: `expected CODE,number,code, but found "CODE,2"` }
  expect parse(
    each("CODE", "CODE,,W1", "CODE,-1,W1", "CODE,W1,2", "CODE,2,W1,EN")
  ) fails BadRecord { .. }
}

test "a malformed PEG is refused" {
  expect parse("PEG,C") fails BadRecord { reason: `expected PEG,name,number, but found "PEG,C"` }
  expect parse(
    each("PEG", "PEG,C,", "PEG,C,-1", "PEG,C,1.5", "PEG,1,C", "PEG,C,1,2")
  ) fails BadRecord { .. }
}

test "two records that ran together are refused" {
  expect parse("PT,8,0,90,4,FIND coin STN,B,1.6,A,270") fails BadRecord { .. }
  expect parse("PT,1,0,90,2,T1 ST\0PT,2,0,90,8,T1") fails BadRecord { .. }
  expect parse("JOB,Mill Lane CTL,A,1,2,3") fails BadRecord { .. }
}

test "a pole height may be as far below zero as above it, and no further" {
  expect parse("POLE,{each("-", "")}40000000") is :pole(_)
  expect parse("FIX,1,2,{each("-", "")}40000000") is :height_correction(_)
  expect parse("{each("POLE", "FIX,1,2")},{each("-", "")}40000000.001") fails BadRecord { .. }
}

test "a number that's damaged or out of range is refused" {
  bad_length = each("", "-", "--1", "1.8005", "-1.8005", "40000000.001", "nan", "1.8m")
  expect parse("{each("POLE", "FIX,1,2")},{bad_length}") fails BadRecord { .. }
  expect parse("STN,A,{bad_length},B,0") fails BadRecord { .. }
  expect parse("STN,A,-0.001,B,0") fails BadRecord { .. }
  expect parse("PT,1,0,90,-0.001,FIND") fails BadRecord { .. }
  expect parse("STN,A,1,B,360.0001") fails BadRecord { .. }
  expect parse("CTL,A,-40000000.001,0,0") fails BadRecord { .. }
  expect parse("DEL,-1") fails BadRecord { .. }
  expect parse("DEL,99999999999999999999") fails BadRecord { .. }
}
