// Compiles patterns into a graph without cycles. A pattern's sentences are spelled by the paths
// from its start to the end, which all the patterns share.
import fnv
import ./pattern { Blank, Filling, Name, Pattern, Progress, lead_in_turn, leads, matches }
import ./wake { WakeWords }
import ./words { Word }

part proofs/paths, proofs/endings, proofs/junctions, proofs/wake_words

pub type NodeId = Size
pub const end: NodeId = 0

// A blank's label and one of its names. Each is a number, which is the same in all the patterns.
pub data Fill { label: Int, name: Int }

// The edge for the last word of a name or a nickname fills its blank.
pub data Edge { to: NodeId, fill: Fill? = none }

// A skip leads to another node without a word, past something optional.
pub data Node { edges: Map<Word, List<Edge>> = Map(), skips: List<NodeId> = [] }

pub type WordGraph {
  pub readonly nodes: List<Node>,
  pub readonly labels: Map<Text, Int> = Map(),
  pub readonly names: Map<Name, Int> = Map(),
  endings: ProofOnly<List<Ending>>,  // for each node, what its paths to the end may say
}
  claim @endings.size == @nodes.size and @endings.first() is some(:nothing)
  claim @keeps_to_endings()

  // No two labels have the same number, and nor do two names.
  claim every label, number in @labels { @labels.position(label) == number }
  claim every name, number in @names { @names.position(name) == number }

pub fn WordGraph.new() -> WordGraph {
  WordGraph { nodes: [Node {}], endings: proof_only([:nothing]) }
}

fn WordGraph.add_node(edit self, ending: ProofOnly<Ending>) -> NodeId {
  claim @includes(old self) and @has_ending(result, ending)

  @nodes.push(Node {})
  @endings = proof_only(@endings + [ending])
  @nodes.size - 1
}

fn WordGraph.add_edge(edit self, from: NodeId, word: Word, edge: Edge) {
  proved require @may_join(:word(word), from, edge.to)
  claim @includes(old self) and @has_edge(from, word, edge)

  @nodes[from].edges.get_or_insert(word, []).push(edge)
}

fn WordGraph.add_skip(edit self, from: NodeId, to: NodeId) {
  proved require @may_skip(from, to)
  claim @includes(old self) and @has_skip(from, to)

  @nodes[from].skips.push_unique(to)
}

pub fn WordGraph.label_number(edit self, label: Text) -> Int {
  claim @includes(old self) and @labels.get(label) == result

  @labels.get_or_insert(label, @labels.size)
}

fn WordGraph.name_number(edit self, name: Name) -> Int {
  claim @includes(old self) and @names.get(name) == result

  @names.get_or_insert(name, @names.size)
}

// What begins alike shares a node, called a junction, so that the search needn't try each pair of
// names or alternatives. It's found by the node before it, and by what leads from there.
//
// That takes two maps. A word in a name is only text, and is its own key. A part of a sequence is a
// pattern, which can't be a key, so it's found by its hash, and is borrowed to confirm the find.
data Junctions { after_word: WordJunctions = Map(), after_part: PartJunctions = Map() }

// This has the node after "living" in `{room} = living room | living area`.
type WordJunctions = Map<(NodeId, Word), NodeId>

// This has the node after "[the]" in `[the] lamp | [the] fan`.
type PartJunctions = Map<(NodeId, u64), PartJunction>
data PartJunction { part: read Pattern, node: NodeId }

// Adds a path for all but the last of these words, and returns where it ends.
fn WordGraph.connect_leading_words(
  edit self,
  said: List<Word>,
  from: NodeId,
  edit after_word: WordJunctions,
) -> NodeId {
  proved require from < @nodes.size and @has_word_junctions(after_word)
  claim @includes(old self) and @has_word_junctions(after_word)
  claim said.size > 0 and @spells_words(said, said.size - 1, from, result)
  claim @follows_words(said, said.size - 1, from, result)

  var at = from
  for done, word in said[..said.size - 1] {
    invariant @includes(old self) and @has_word_junctions(after_word)
    invariant @spells_words(said, done, from, at) and @follows_words(said, done, from, at)

    spec before = self
    spec previous = at
    ending: ProofOnly<Ending> = proof_only(:after(:word(word), @endings[at]))
    at = after_word.get_or_insert_by((at, copy word), () => {
      node = @add_node(ending)
      @add_edge(at, word, Edge { to: node })
      node
    })

    proof words_stay_spelled(before, self, said, done, from, previous)
  }

  at
}

// Adds a path that says a name, a nickname or a wake word, and ends with the edge `last`.
fn WordGraph.connect_words(
  edit self,
  said: List<Word>,
  from: NodeId,
  last: Edge,
  edit after_word: WordJunctions,
) {
  proved require @may_join_words(said, from, last.to) and @has_word_junctions(after_word)
  claim @includes(old self) and @has_word_junctions(after_word)
  claim @has_path(said, from, last) and @keeps_paths_of(old self, from)

  at = @connect_leading_words(said, from, edit after_word)
  spec started = self
  proof last_word_may_join(self, said, from, at, last.to)
  @add_edge(at, said[said.size - 1], last)
  proof words_stay_spelled(started, self, said, said.size - 1, from, at)
  proof paths_stay(old self, self, from)
}

// Adds a path that says these words, and fills the blank with this name.
fn WordGraph.connect_name(
  edit self,
  blank: Frozen<Blank>,
  said: List<Word>,
  name: Name,
  from: NodeId,
  to: NodeId,
  edit after_word: WordJunctions,
) {
  proved require @may_join(:blank(blank), from, to) and blank.takes(said, name)
  proved require @has_word_junctions(after_word) and @labels.has(blank.label)
  claim @includes(old self) and @has_word_junctions(after_word)
  claim @spells_name(blank.label, said, name, from, to)
  claim @keeps_paths_of(old self, from)

  fill = Fill { label: @labels[blank.label], name: @name_number(name) }
  @connect_words(said, from, Edge { to, fill }, edit after_word)
  proof paths_stay(old self, self, from)
}

fn WordGraph.connect_names(
  edit self,
  blank: Frozen<Blank>,
  from: NodeId,
  to: NodeId,
  edit after_word: WordJunctions,
) {
  proved require @may_join(:blank(blank), from, to) and @has_word_junctions(after_word)
  claim @includes(old self) and @has_word_junctions(after_word)
  claim @spells(:blank(blank), from, to)

  _ = @label_number(blank.label)
  for name in blank.names {
    invariant every other in blank.names {
      _rest.has(other) or @spells_name(blank.label, other, other, from, to)
    }

    @connect_name(blank, name, name, from, to, edit after_word)
  }

  spec named = self
  for said, names in blank.nicknames {
    invariant @includes(named) and @keeps_paths_of(named, from)
    invariant every other, others in blank.nicknames {
      _rest.has(other) or every name in others { @spells_name(blank.label, other, name, from, to) }
    }

    for name in names {
      invariant every other in names {
        _rest.has(other) or @spells_name(blank.label, said, other, from, to)
      }

      @connect_name(blank, said, name, from, to, edit after_word)
    }
  }
}

// The hash only proposes a node. It stops at this depth, or nested brackets would take quadratic
// time.
const hashed_depth = 32

fn hash(pattern: Pattern, depth: Int = 0) -> u64 {
  if depth == hashed_depth { return 0 }
  match pattern {
    :word(word) => fnv.hash_64(word)
    :blank(blank) => fnv.hash_64(blank.label, fnv.hash_64("\{"))
    :sequence(parts) => hash_all("(", parts, depth + 1)
    :choice(options) => hash_all("|", options, depth + 1)
  }
}

fn hash_all(mark: Str, patterns: [Pattern], depth: Int) -> u64 {
  var combined = fnv.hash_64(mark)
  for pattern in patterns {
    combined = fnv.hash_64(hash(pattern, depth).le_bytes(), combined)
  }

  combined
}

// Returns the node that this part of a sequence leads to, and adds its paths if they're new.
fn WordGraph.connect_part(
  edit self,
  part: Pattern,
  from: NodeId,
  edit junctions: Junctions,
) -> NodeId {
  from part
  proved require from < @nodes.size and @has_junctions(junctions)
  claim @includes(old self) and @has_junctions(junctions)
  claim @spells(part, from, result) and @follows_part(part, from, result)

  key = (from, hash(part))
  if junctions.after_part.get(key) is some(known) and known.part == part {
    proof equal_patterns_are_spelled_alike(self, known.part, part, from, known.node)
    proof equal_patterns_span_alike(known.part, part)
    return known.node
  }

  node = @add_node(proof_only(:after(part, @endings[from])))
  proof part_junctions_stay(old self, self, junctions.after_part)
  @connect(part, from, node, edit junctions)
  junctions.after_part[key] = PartJunction { part, node }
  node
}

// Adds paths that spell the pattern's sentences. None leads back into `from` or onward from `to`,
// so alternatives can share those two nodes without mixing.
fn WordGraph.connect(
  edit self,
  pattern: Pattern,
  from: NodeId,
  to: NodeId,
  edit junctions: Junctions,
) {
  from pattern
  proved require @may_join(pattern, from, to) and @has_junctions(junctions)
  claim @includes(old self) and @has_junctions(junctions)
  claim @spells(pattern, from, to)

  match pattern {
    :word(word) => @add_edge(from, word, Edge { to })
    :blank(blank) => @connect_names(blank, from, to, edit junctions.after_word)
    :choice(options) => for done, option in options {
      spec before = self
      @connect(option, from, to, edit junctions)
      prove every i in 0..done { @spells(options[i], from, to) } by {
        stays_spelled(before, self, options[i], from, to)
      }
    }
    :sequence([]) => @add_skip(from, to)
    :sequence(parts) => {
      var at = from
      for index, part in parts {
        invariant @includes(old self) and @has_junctions(junctions)

        // The paths to `at` say the parts so far, and nothing else.
        invariant @spells_in_turn(parts, index, from, at)
        invariant if index < parts.size { @follows_parts(parts, index, from, at) } else { at == to }

        spec before = self
        spec previous = at
        if index == parts.size - 1 {
          @connect(part, at, to, edit junctions)
          at = to
        } else {
          at = @connect_part(part, at, edit junctions)
          proof one_more_part_follows(before, self, parts, index, from, previous, at)
        }

        proof parts_stay_spelled(before, self, parts, index, from, previous)
      }
    }
  }
}

// Do the paths from this node say all of the pattern's sentences, and no others?
pub spec fn WordGraph.compiles(self, pattern: Pattern, start: NodeId) -> Bool {
  @spells(pattern, start, end) and @has_ending(start, :all_of(pattern))
}

// Returns the node where the pattern starts.
pub fn WordGraph.add(edit self, pattern: Pattern) -> NodeId {
  claim @includes(old self) and @compiles(pattern, result)

  start = @add_node(proof_only(:all_of(pattern)))
  var junctions = Junctions {}
  @connect(pattern, start, end, edit junctions)
  start
}

// Do the paths between these nodes say each wake word, and silence, and nothing else?
pub spec fn WordGraph.wakes(self, wake_words: Frozen<WakeWords>, from: NodeId, to: NodeId) -> Bool {
  if wake_words.listed.is_empty() { return from == to }
  @has_skip(from, to)
    and @is_woken(wake_words, from, to)
    and every said in wake_words.listed { @has_path(said, from, Edge { to }) }
}

// Do the paths from this node say just the pattern's sentences, each after one wake word or none?
pub spec fn WordGraph.compiles_requests(
  self,
  wake_words: Frozen<WakeWords>,
  pattern: Pattern,
  start: NodeId,
) -> Bool {
  any awake: NodeId {
    @wakes(wake_words, start, awake) and @compiles(pattern, awake)
  }
}

// Returns a node that leads to a pattern's start by any one wake word, or by none.
pub fn WordGraph.add_wake_words(edit self, wake_words: Frozen<WakeWords>, to: NodeId) -> NodeId {
  proved require to < @nodes.size
  claim @includes(old self) and @wakes(wake_words, result, to)

  if wake_words.listed.is_empty() { return to }

  from = @add_node(proof_only(:woken(wake_words, @endings[to])))
  @add_skip(from, to)
  var after_word: WordJunctions = Map()
  spec begun = self
  for said in wake_words.listed {
    invariant @includes(begun) and @has_word_junctions(after_word)

    // Each wake word so far still has its path, though later ones share its nodes.
    invariant every other in wake_words.listed {
      _rest.has(other) or @has_path(other, from, Edge { to })
    }

    @connect_words(said, from, Edge { to }, edit after_word)
  }

  from
}

// Adds all the nodes that skips lead to. The result is sorted, so that equal sets are equal lists.
pub fn WordGraph.with_skips(self, nodes: [NodeId]) -> List<NodeId> {
  claim every node in result { @ends_within(node, nodes) }

  var reached = Set.of(nodes), index = 0
  while index < reached.size {
    invariant every node in reached { @ends_within(node, nodes) }

    reached.extend(@nodes[reached.key_at(index)].skips)
    index += 1
  }

  reached.into_list().sorted()
}

// Returns every node that this word can lead to from any of these.
pub fn WordGraph.after_word(self, nodes: [NodeId], word: Word) -> List<NodeId> {
  claim @comes_after(result, nodes, word)

  var reached = List<NodeId>()
  for node in nodes {
    invariant every next in reached {
      any from in nodes { @may_join(:word(word), from, next) }
    }

    edges = @nodes[node].edges.get(word) else continue
    for edge in edges { reached.push(edge.to) }
  }

  @with_skips(reached)
}
