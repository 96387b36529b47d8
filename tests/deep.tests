// Records that contain themselves, many levels down.

import tasks
import units { Measured, as_declared, convert, unit, us_customary }

data Pipe { length: F64, branches: Map<Text, Pipe> }
Pipe is Measured { length as unit(:length, "yd") }

test "a long run of pipes is converted in a few megabytes" {
  feet = tasks.isolated(limits: tasks.Limits { memory: 16 << 20 }, () => {
    var pipe = Pipe { length: 1.0, branches: Map() }
    for _ in 0..2000 {
      var branches = Map<Text, Pipe>()
      branches["next"] = pipe
      pipe = Pipe { length: 1.0, branches }
    }

    convert(pipe, as_declared, us_customary).length
  })

  expect feet == 3.0
}
