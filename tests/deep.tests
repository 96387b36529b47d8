// Records that contain themselves, many levels down.

import tasks
import units { Measured, as_declared, convert, unit, us_customary }

data Pipe { length: F64, branches: Map<Text, Pipe> }
Pipe is Measured { length as unit(:length, "yd") }

test "a long run of pipes is converted in a few megabytes" {
  feet = tasks.isolated(limits: tasks.Limits { memory: 16 << 20 }, () => {
    var pipe = Pipe { length: 1.0, branches: Map() }
    for _ in 0..2000 {
      var branches = Map<Text, Pipe>()
      branches["next"] = pipe
      pipe = Pipe { length: 1.0, branches }
    }

    convert(pipe, as_declared, us_customary).length
  })

  expect feet == 3.0
}

// It can contain itself through each kind of member.
type Node =
  | leaf(F64)
  | boxed(Box<Node>)
  | frozen(Frozen<Node>)
  | optional(Box<Node>?)
  | list(List<Node>)
  | array([Box<Node>; 1])
  | map(Map<Bool, Node>)
  | tuple((Bool, Box<Node>))
  | record(Box<Holder>)

Node is Measured { leaf as unit(:length, "yd") }

data Holder { node: Node }

type Member = boxed | frozen | optional | list | array | map | tuple | record

fn wrap(take node: Node, member: Member) -> Node {
  match member {
    :boxed => :boxed(Box.of(node))
    :frozen => :frozen(Frozen.of(node))
    :optional => :optional(Box.of(node))
    :list => :list([node])
    :array => :array([Box.of(node)])
    :map => :map(Map.of_pairs([(true, node)]))
    :tuple => :tuple((true, Box.of(node)))
    :record => :record(Box.of(Holder { node }))
  }
}

fn nested(length: F64, member: Member) -> Node {
  var node = Node.leaf(length)
  for _ in 0..2000 { node = wrap(node, member) }
  node
}

test "memory grows with a record's size and not its depth, through any kind of member" {
  member = each(Member.all)
  expect tasks.isolated(
    limits: tasks.Limits { memory: 8 << 20 },
    () => convert(nested(1.0, member), as_declared, us_customary) == nested(3.0, member),
  )
}
