// Compiles patterns into a graph without cycles. A pattern's sentences are spelled by the paths
// from its start to the end, which all the patterns share.
import ./pattern { Blank, Name, Pattern }
import ./words { Word }

pub type NodeId = Size
pub const end: NodeId = 0

// A blank's label and one of its names. Each is a number, which is the same in all the patterns.
pub data Fill { label: Int, name: Int }

// The edge for the last word of a name fills its blank.
pub data Edge { to: NodeId, fill: Fill? = none }

// A skip leads to another node without a word, past something optional.
pub data Node { edges: Map<Word, List<Edge>> = Map(), skips: List<NodeId> = [] }

pub type WordGraph {
  pub readonly nodes: List<Node>,
  labels: Map<Text, Int> = Map(),
  names: Map<Name, Int> = Map(),
}

pub fn WordGraph.new() -> WordGraph { WordGraph { nodes: [Node {}] } }

fn WordGraph.add_node(edit self) -> NodeId {
  @nodes.push(Node {})
  @nodes.size - 1
}

fn WordGraph.add_edge(edit self, from: NodeId, word: Word, edge: Edge) {
  @nodes[from].edges.get_or_insert(word, []).push(edge)
}

pub fn WordGraph.label_number(edit self, label: Text) -> Int {
  @labels.get_or_insert(label, @labels.size)
}

fn WordGraph.name_number(edit self, name: Name) -> Int { @names.get_or_insert(name, @names.size) }

// Names that begin alike share nodes, so comparing two blanks doesn't try each pair of names.
fn WordGraph.connect_names(edit self, blank: Blank, from: NodeId, to: NodeId) {
  label = @label_number(blank.label)
  var node_after = Map<(NodeId, Word), NodeId>()
  for name in blank.names {
    var at = from
    for word in name[..name.size - 1] {
      at = node_after.get_or_insert_by((at, copy word), () => {
        node = @add_node()
        @add_edge(at, word, Edge { to: node })
        node
      })
    }

    fill = Fill { label, name: @name_number(name) }
    @add_edge(at, name[name.size - 1], Edge { to, fill })
  }
}

// Adds paths that spell the pattern's sentences. None leads back into `from` or onward from `to`,
// so alternatives can share those two nodes without mixing.
fn WordGraph.connect(edit self, pattern: Pattern, from: NodeId, to: NodeId) {
  match pattern {
    :word(word) => @add_edge(from, word, Edge { to })
    :blank(blank) => @connect_names(blank, from, to)
    :choice(options) => for option in options { @connect(option, from, to) }
    :sequence([]) => @nodes[from].skips.push_unique(to)
    :sequence(parts) => {
      var at = from
      for index, part in parts {
        next = if index == parts.size - 1 { to } else { @add_node() }
        @connect(part, at, next)
        at = next
      }
    }
  }
}

// Returns the node where the pattern starts.
pub fn WordGraph.add(edit self, pattern: Pattern) -> NodeId {
  start = @add_node()
  @connect(pattern, start, end)
  start
}

// Adds all the nodes that skips lead to. The result is sorted, so that equal sets are equal lists.
pub fn WordGraph.with_skips(self, nodes: [NodeId]) -> List<NodeId> {
  var reached = Set.of(nodes), index = 0
  while index < reached.size {
    reached.extend(@nodes[reached.key_at(index)].skips)
    index += 1
  }

  reached.into_list().sorted()
}

// Returns every node that this word can lead to from any of these.
pub fn WordGraph.after_word(self, nodes: [NodeId], word: Word) -> List<NodeId> {
  var reached = List<NodeId>()
  for node in nodes {
    edges = @nodes[node].edges.get(word) else continue
    for edge in edges { reached.push(edge.to) }
  }

  @with_skips(reached)
}
