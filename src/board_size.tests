test "a size is one side or two, each from 4 to 30" {
  expect BoardSize.read("7") == BoardSize { columns: 7, rows: 7 }
  expect BoardSize.read("30x4") == BoardSize { columns: 30, rows: 4 }
  expect BoardSize.read(each("", "x", "7x", "x7", "3", "31", "7x3", "7x7x7", "-7", "7.5")) is none
  expect BoardSize.read("99999999999999999999999") is none
}
