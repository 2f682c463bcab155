fn after(given: Setting) -> Text? { SheetName(given).next_version()?.title() }

test "a version's number goes up by one, and keeps its digits" {
  expect after("stool-v2.svg") == "stool-v3.svg"
  expect after("stool-v9.svg") == "stool-v10.svg"
  expect after("stool-v007.svg") == "stool-v008.svg"
  expect after("stool-v099.svg") == "stool-v100.svg"
  expect after("stool-v0.svg") == "stool-v1.svg"
  expect after("stool-v2-v5.svg") == "stool-v2-v6.svg"
  expect after("-v1") == "-v2"
  expect after("a-v9223372036854775807") == "a-v9223372036854775808"
  expect after("a-v99999999999999999999.svg") == "a-v100000000000000000000.svg"
}

test "any other name gets -v2" {
  expect after("stool.svg") == "stool-v2.svg"
  expect after("stool-2.svg") == "stool-2-v2.svg"
  expect after("stool-v.svg") == "stool-v-v2.svg"
  expect after("stool-V2.svg") == "stool-V2-v2.svg"
  expect after("stool-v+2.svg") == "stool-v+2-v2.svg"
  expect after("stool-v2b.svg") == "stool-v2b-v2.svg"
  expect after("stool-v٢.svg") == "stool-v٢-v2.svg"
  expect after("v2.svg") == "v2-v2.svg"
}

test "the ending is from the last dot on, unless that begins the name" {
  expect after("oak.tall.svg") == "oak.tall-v2.svg"
  expect after("oak-v1.5.svg") == "oak-v1.5-v2.svg"
  expect after("oak.tall-v2") == "oak-v2.tall-v2"
  expect after("stool.") == "stool-v2."
  expect after(".stool") == ".stool-v2"
  expect after(".stool-v2") == ".stool-v3"
  expect after("..stool") == ".-v2.stool"
}

test "the folder stays as it is, whatever its name" {
  expect after("jobs.old/stool") == "jobs.old/stool-v2"
  expect after("jobs/.stool") == "jobs/.stool-v2"
  expect after("jobs-v1/stool.svg") == "jobs-v1/stool-v2.svg"
  expect after("./stool.svg") == "./stool-v2.svg"
  expect after("../jobs/stool.svg") == "../jobs/stool-v2.svg"
  expect after("/stool.svg") == "/stool-v2.svg"
  expect after("jobs/..") is none and after("jobs/.") is none
}

type Width = Int where 0 <= it <= 7

test "versions count on from any name, in the same folder" (base: Text, number: u16, width: Width) {
  // These two can't be in a file's name.
  stem = "jobs.old/{base.replace("/", "_").replace("\0", "_")}-v"
  var name = SheetName(system.any_setting("{stem}{Int(number).zero_pad(width)}.svg"))
  for step in 1..=12 {
    name = name.next_version() else panic("it's a file's name")
    expect name.title() == "{stem}{(Int(number) + step).zero_pad(width)}.svg"
    expect name.path.display() == name.title()
  }
}
