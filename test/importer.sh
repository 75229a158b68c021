#!/bin/sh
# A user's release has to prove each `proved require` and type's claim that it reaches, and all that
# those rest on, again for the user's own types of ids. That can fail on a program that's right, so
# the generic code has neither. This adds the package to a program with awkward ids, and then proves
# and runs it.
set -eu

package=$PWD
program=$(mktemp -d)
trap 'rm -rf "$program"' EXIT
cd "$program"
cp "$package/package.stet" .
mkdir src
cat > src/main.stet <<'END'
import graphs/bridges { Demand, Edge, NegativeDemand, TooMuchDemand, UnknownNode }

// Both comparisons can panic on ids that this graph doesn't have.
data Spot { x: F64, tags: Map<Text, Int> }
type Tree = leaf(Int) | node(List<Tree>)

fn spot(x: F64) -> Spot { Spot { x, tags: Map.of_pairs([("floor", 1)]) } }

fn is_left_of(a: Spot, b: Spot) -> Bool { a.x < b.x or a.tags["floor"] < b.tags["floor"] }

fn weight(tree: Tree) -> Int {
  match tree {
    :leaf(grams) => grams
    :node(parts) => parts.sum(part => weight(part))
  }
}

fn is_lighter(a: Tree, b: Tree) -> Bool { weight(a) < weight(b) }

fn main() -> u8 {
  edges: List<Edge<Spot, Tree>> = [
    Edge(:leaf(1), spot(1.0), spot(2.0)),
    Edge(:leaf(2), spot(2.0), spot(3.0)),
    Edge(:node([:leaf(1), :leaf(1)]), spot(3.0), spot(2.0)),  // This is the second edge again.
  ]

  path = bridges.analyze_by(edges, is_left_of, is_lighter) catch _ { return 1 }
  counts = [
    path.bridges().size,
    path.cut_nodes().size,
    path.components().size,
    path.blocks().size,
    path.block_trees().size,
    path.pieces_without_edge(:node([:leaf(1)])).size catch _ { return 1 },
    path.pieces_without_node(spot(3.0)).size catch _ { return 1 },
  ]

  Console.print("{counts}")

  study = path.study([spot(1.0)], [Demand(spot(3.0), 7)]) catch e {
    return match e {
      UnknownNode { .. } => 2
      NegativeDemand { .. } => 3
      TooMuchDemand {} => 4
    }
  }

  figures = [
    study.unsupplied().demand,
    study.impact_of_edge(:leaf(1)).demand catch _ { return 1 },
    study.impact_of_node(spot(1.0)).node_count catch _ { return 1 },
    study.cut_off_by_edge(:leaf(2)).size catch _ { return 1 },
    study.cut_off_by_node(spot(2.0)).size catch _ { return 1 },
    study.worst_edges().size,
    study.worst_nodes().size,
    study.dependencies(spot(3.0)).edges.size catch _ { return 1 },
  ]

  Console.print("{figures}")
  0
}
END
stet add "$package" graphs/bridges
stet prove --thorough
test "$(stet run src/main.stet)" = "[2, 1, 1, 2, 1, 2, 1]
[0, 7, 3, 1, 2, 2, 2, 2]"
