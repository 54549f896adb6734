// For the tests that need a node's id, but no file.
import ./tree { Id, Node, Tree }

pub fn somewhere() -> Id {
  var read = Tree {}
  file = read.add_file("a.yaml", "")
  read.add_node(Node { file, start: 0, end: 0, value: :list([]) })
}
