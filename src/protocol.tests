fn cells(line: [u8]) -> Int? { grid_size(line).map(size => size.area()) }

fn cells_of_size(size: Str) -> Int? { cells("\{\"type\":\"upload\",\"size\":{size}}") }

test cells_of_size {
  `{"width":1,"height":1}`                      => 1
  `{"height":8192,"width":8192}`                => 67_108_864
  `{"width":12e1,"height":800E-1}`              => 9600
  `{"width":0,"height":2}`                      => none
  `{"width":-3,"height":-2}`                    => none
  `{"width":3,"height":8193}`                   => none
  `{"width":3.0,"height":2}`                    => none
  `{"width":3,"height":0.2e1}`                  => none
  `{"width":35e-1,"height":2}`                  => none
  `{"width":1e99999999999999999999,"height":2}` => none
  `{"width":18446744073709551619,"height":2}`   => none
  `{"width":"3","height":2}`                    => none
  `{"width":3,"height":null}`                   => none
  `{"width":3}`                                 => none
  `{"width":3,"width":3}`                       => none
  `{"width":3,"height":2,"height":2}`           => none
  `{"width":3,"height":2,"channels":3}`         => none
  `[3,2]`                                       => none
}

const three_by_two = `"size":{"width":3,"height":2}`

fn cells_with(members: [u8]) -> Int? { cells(concat(["\{{three_by_two},", members, "}"])) }

test cells_with {
  `"type":"upload"`                                    => 6
  `"\u0074ype" : "\u0075pload"`                        => 6
  `"type":"upload","picture":"a","picture":"b"`        => 6
  `"type":"upload","\ud83d":0`                         => 6
  `"picture":"a"`                                      => none
  `"type":"open"`                                      => none
  `"type":["upload"]`                                  => none
  `"type":"upload","type":"upload"`                    => none
  `"type":"upload","si\u007ae":{"width":3,"height":2}` => none
  `"type":"upload","confidence":NaN`                   => none
  `"type":"upload",`                                   => none
  `"type":"upload"} {`                                 => none
}

test "a size can be read from any JSON object that a line can hold, and from nothing else" {
  line = "\{\"type\":\"upload\",{three_by_two}}"
  expect cells(line + "\r") == 6
  expect cells(concat([[0xef, 0xbb, 0xbf], line])) == 6
  expect cells_with(`"type":"upload","subjects":` + "[".repeat(32_000) + "]".repeat(32_000)) == 6
  expect cells_with(concat([`"type":"upload","picture":"`, [0xff], `"`])) is none
  expect cells("[{line}]") is none
}

test "a good upload's size is read just as the upload itself is" (upload: Upload) {
  line = json.encode(Request.upload(upload))
  expect parse(line) == :upload(upload) and grid_size(line) == upload.size
}
