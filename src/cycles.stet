// No product is defined in terms of itself, directly or through other relationships.
import ./components { Edge, Route }
import ./findings { Finding, quoted }
import ./located { String, Value }
import ./repeats
import ./structure { Advisory }

// A relationship defines `product` in terms of two parts, so it makes two of these.
data Dependency { product: Str, part: String }

pub fn check(advisory: Advisory) -> List<Finding> {
  claim every finding in result { finding.check is :circular_product }

  find_circular(advisory.all(:object(:relationship)).flat_map(each => dependencies_of(each)))
}

fn dependencies_of(relationship: Value) -> List<Dependency> {
  product = relationship.member("full_product_name")?.member("product_id")?.text() else return []
  ["product_reference", "relates_to_product_reference"].filter_map(name => {
    Dependency { product, part: try relationship.member(name)?.string() }
  })
}

// Reports each reference that's on a cycle, and not those that only lead to one.
fn find_circular(dependencies: [Dependency]) -> List<Finding> {
  claim every finding in result {
    finding.check is :circular_product and finding.check.is_error
  }

  claim result.is_empty() == every chain: Route { not is_cycle(dependencies, chain.steps) }

  is_circular = mark_circular(dependencies)
  var found = List<Finding>()
  for at, dependency in dependencies {
    invariant found.is_empty() == every i in 0..at { not is_circular[i] }

    if is_circular[at] { found.push(circularity(dependency)) }
  }

  found
}

fn circularity(dependency: Dependency) -> Finding {
  Dependency { product, part } = dependency
  route = if part.text == product { "" } else { ", by way of {quoted(part.text)}" }
  message = "product {quoted(product)} is defined in terms of itself{route}"
  Finding(:circular_product, part.value, message)
}

// A product outranks its parts, except that those on one cycle share a rank.
fn mark_circular(dependencies: [Dependency]) -> List<Bool> {
  claim result.size == dependencies.size
  claim every at in 0..dependencies.size {
    result[at] == any chain: Route { is_cycle(dependencies, chain.steps) and chain.steps[0] == at }
  }

  edges = numbered(dependencies)
  ranks = components.rank_nodes(edges, 2 * edges.size)
  prove every chain: Route {
    if is_cycle(dependencies, chain.steps) {
      ranks[edges[chain.steps[0]].from] == ranks[edges[chain.steps[0]].to]
    }
  } by {
    ranks_fall(dependencies, edges, ranks, chain.steps, chain.steps.size - 1)
  }

  prove every at in 0..edges.size {
    if ranks[edges[at].from] == ranks[edges[at].to] {
      any chain: Route { is_cycle(dependencies, chain.steps) and chain.steps[0] == at }
    }
  } by {
    prove every back: Route {
      if components.connects(edges, back.steps, edges[at].to, edges[at].from) {
        any chain: Route { is_cycle(dependencies, chain.steps) and chain.steps[0] == at }
      }
    } by {
      spec whole = Route { steps: [at] + back.steps }
      prove is_cycle(dependencies, whole.steps) and whole.steps[0] == at
    }
  }

  edges.map(edge => ranks[edge.from] == ranks[edge.to])
}

// Gives each ID a number in place of its text.
fn numbered(dependencies: [Dependency]) -> List<Edge> {
  claim mirrors(result, dependencies)

  count = dependencies.size
  ids = dependencies.map(each => each.product) + dependencies.map(each => each.part.text)
  numbers = repeats.first_positions(ids)
  prove every i in 0..count {
    ids[i] == dependencies[i].product and ids[count + i] == dependencies[i].part.text
  }

  List.filled_by(count, at => Edge { from: numbers[at], to: numbers[count + at] })
}

// One edge follows another just when their dependencies do.
spec fn mirrors(edges: [Edge], dependencies: [Dependency]) -> Bool {
  edges.size == dependencies.size
    and (every edge in edges { edge.from < 2 * edges.size and edge.to < 2 * edges.size })
    and every i in 0..edges.size {
      every j in 0..edges.size {
        (edges[i].to == edges[j].from) == (dependencies[i].part.text == dependencies[j].product)
      }
    }
}

// `chain` holds positions in `dependencies`. Each one's part is the product that the next defines.
spec fn is_chain(dependencies: [Dependency], chain: [Int]) -> Bool {
  chain.size > 0
    and (every i in 0..chain.size { 0 <= chain[i] < dependencies.size })
    and every i in 1..chain.size {
      dependencies[chain[i - 1]].part.text == dependencies[chain[i]].product
    }
}

spec fn is_cycle(dependencies: [Dependency], chain: [Int]) -> Bool {
  is_chain(dependencies, chain)
    and dependencies[chain[chain.size - 1]].part.text == dependencies[chain[0]].product
}

proof fn ranks_fall(
  dependencies: [Dependency],
  edges: [Edge],
  ranks: [Size],
  chain: [Int],
  last: Int,
) {
  require mirrors(edges, dependencies), is_chain(dependencies, chain), 0 <= last < chain.size
  require ranks.size == 2 * edges.size, every edge in edges { ranks[edge.from] >= ranks[edge.to] }
  claim ranks[edges[chain[0]].to] >= ranks[edges[chain[last]].to]

  if last > 0 { ranks_fall(dependencies, edges, ranks, chain, last - 1) }
}
