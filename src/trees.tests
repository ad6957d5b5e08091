// A plain model of a formula, on which each command is a change to a list of arguments.
pub type Value = Int where 0 <= it <= 3
pub type Node = leaf(Value) | call(Node, List<Node>) | array(Node, List<Node>)

const leaves = ["A1", `"),("`, "'(x'!B2>T[y)]", "-5%"]

pub fn Node.text(self) -> Text {
  match self {
    :leaf(value) => leaves[value]
    :call(first, rest) => "G({first.text()}{following(rest)})"
    :array(first, rest) => "\{{first.text()}{following(rest, ";")}}"
  }
}

pub fn following(nodes: [Node], separator: Str = ",") -> Text {
  nodes.map(node => "{separator}{node.text()}").join("")
}
