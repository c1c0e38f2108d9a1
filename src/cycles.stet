// No product is defined in terms of itself, directly or through other relationships.
import graph
import ./findings { Finding, quoted }
import ./located { String, Value }
import ./structure { Advisory }

// A relationship defines `product` in terms of two parts, so it makes two of these.
data Dependency { product: Str, part: String }

pub fn check(advisory: Advisory) -> List<Finding> {
  find_circular(advisory.all(:object(:relationship)).flat_map(each => dependencies_of(each)))
}

fn dependencies_of(relationship: Value) -> List<Dependency> {
  product = relationship.member("full_product_name")?.member("product_id")?.text() else return []
  ["product_reference", "relates_to_product_reference"].filter_map(name => {
    Dependency { product, part: try relationship.member(name)?.string() }
  })
}

// Reports each reference that's on a cycle, and not those that only lead to one.
fn find_circular(dependencies: [Dependency]) -> List<Finding> {
  claim every finding in result { finding.check.is_error }
  claim every chain: [Int] {
    if is_cycle(dependencies, chain) { not result.is_empty() }
  }

  ranks = rank_products(dependencies)
  circular = dependencies.filter(dependency => not descends(ranks, dependency))
  prove every chain: [Int] {
    if is_cycle(dependencies, chain) { not circular.is_empty() }
  } by {
    if is_cycle(dependencies, chain) and circular.is_empty() {
      ranks_fall(dependencies, ranks, chain, chain.size - 1)
    }
  }

  circular.map(dependency => {
    Dependency { product, part } = dependency
    route = if part.text == product { "" } else { ", by way of {quoted(part.text)}" }
    message = "product {quoted(product)} is defined in terms of itself{route}"
    Finding(:circular_product, part.value, message)
  })
}

// A product outranks its parts, except that those on one cycle share a rank. A mistake here could
// raise a false alarm, but couldn't hide a cycle, since no ranks can fall all the way around one.
fn rank_products(dependencies: [Dependency]) -> Map<Text, Int> {
  products: List<Text> = dependencies.map(dependency => "{dependency.product}")
  edges: List<(Text, Text)> = dependencies.map(each => ("{each.product}", "{each.part.text}"))
  var ranks = Map<Text, Int>()
  for rank, component in graph.strongly_connected_components(products, edges) {
    for product in component { ranks[product] = rank }
  }

  ranks
}

fn descends(ranks: Map<Text, Int>, dependency: Dependency) -> Bool {
  ranks.get(dependency.product) is some(high)
    and ranks.get(dependency.part.text) is some(low)
    and high > low
}

// `chain` holds positions in `dependencies`. Each one's part is the product that the next defines.
spec fn is_chain(dependencies: [Dependency], chain: [Int]) -> Bool {
  chain.size > 0
    and (every i in 0..chain.size { 0 <= chain[i] < dependencies.size })
    and every i in 1..chain.size {
      dependencies[chain[i - 1]].part.text == dependencies[chain[i]].product
    }
}

spec fn is_cycle(dependencies: [Dependency], chain: [Int]) -> Bool {
  is_chain(dependencies, chain)
    and dependencies[chain[chain.size - 1]].part.text == dependencies[chain[0]].product
}

proof fn ranks_fall(dependencies: [Dependency], ranks: Map<Text, Int>, chain: [Int], last: Int) {
  require is_chain(dependencies, chain), 0 <= last < chain.size
  require every dependency in dependencies { descends(ranks, dependency) }
  claim ranks.get(dependencies[chain[0]].product) is some(high)
    and ranks.get(dependencies[chain[last]].part.text) is some(low)
    and high > low

  if last > 0 { ranks_fall(dependencies, ranks, chain, last - 1) }
}
