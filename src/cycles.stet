// No product is defined in terms of itself, directly or through other relationships.
part proofs/cycles

import ./components { Edge, Route }
import ./findings { Finding, quoted, reports }
import ./located { Document, String, Value }
import ./places
import ./repeats
import ./rules
import ./structure { Advisory }

// A relationship defines `product` in terms of two parts, so it makes two of these.
pub data Dependency { product: String, part: String }

pub fn check(advisory: Advisory) -> List<Finding> {
  claim every finding in result { finding.check is :circular_product }
  claim if structure.is_well_formed(advisory.document) {
    reports(result, :circular_product) == rules.defines_in_a_circle(advisory.document)
  }

  dependencies = collect(advisory)
  found = find_circular(dependencies)
  proof findings.reports_only(found, :circular_product)
  prove if structure.is_well_formed(advisory.document) {
    found.is_empty() != rules.defines_in_a_circle(advisory.document)
  } by {
    circles_are_cycles(advisory.document, dependencies)
  }

  found
}

fn collect(advisory: Advisory) -> List<Dependency> {
  claim if structure.is_well_formed(advisory.document) { are_all_stated(advisory.document, result) }

  relationships = advisory.all(:object(:relationship))
  var dependencies = List<Dependency>()
  for at, relationship in relationships {
    invariant every link: Dependency {
      dependencies.has(link) == any done in 0..at { is_made_by(relationships[done], link) }
    }

    dependencies += dependencies_of(relationship)
  }

  prove if structure.is_well_formed(advisory.document) {
    are_all_stated(advisory.document, dependencies)
  } by {
    links_are_in_relationships(advisory.document, relationships)
  }

  dependencies
}

fn dependencies_of(relationship: Value) -> List<Dependency> {
  claim every link: Dependency { result.has(link) == is_made_by(relationship, link) }

  product = relationship.member("full_product_name")?.member("product_id")?.string() else return []
  var dependencies = List<Dependency>()
  for name in ["product_reference", "relates_to_product_reference"] {
    if relationship.member(name)?.string() is some(part) {
      dependencies.push(Dependency { product, part })
    }
  }

  dependencies
}

// Reports each reference that's on a cycle, and not those that only lead to one.
fn find_circular(dependencies: [Dependency]) -> List<Finding> {
  claim every finding in result {
    finding.check is :circular_product and finding.check.is_error
  }

  claim result.is_empty() == every chain: Route { not is_cycle(dependencies, chain.steps) }

  is_circular = mark_circular(dependencies)
  var found = List<Finding>()
  for at, dependency in dependencies {
    invariant found.is_empty() == every i in 0..at { not is_circular[i] }

    if is_circular[at] { found.push(circularity(dependency)) }
  }

  found
}

fn circularity(dependency: Dependency) -> Finding {
  Dependency { product, part } = dependency
  route = if part.text == product.text { "" } else { ", by way of {quoted(part.text)}" }
  message = "product {quoted(product.text)} is defined in terms of itself{route}"
  Finding(:circular_product, part.value, message)
}

// A product outranks its parts, except that those on one cycle share a rank.
fn mark_circular(dependencies: [Dependency]) -> List<Bool> {
  claim result.size == dependencies.size
  claim every at in 0..dependencies.size {
    result[at] == any chain: Route { is_cycle(dependencies, chain.steps) and chain.steps[0] == at }
  }

  edges = numbered(dependencies)
  ranks = components.rank_nodes(edges, 2 * edges.size)
  prove every chain: Route {
    if is_cycle(dependencies, chain.steps) {
      ranks[edges[chain.steps[0]].from] == ranks[edges[chain.steps[0]].to]
    }
  } by {
    ranks_fall(dependencies, edges, ranks, chain.steps, chain.steps.size - 1)
  }

  prove every at in 0..edges.size {
    if ranks[edges[at].from] == ranks[edges[at].to] {
      any chain: Route { is_cycle(dependencies, chain.steps) and chain.steps[0] == at }
    }
  } by {
    prove every back: Route {
      if components.connects(edges, back.steps, edges[at].to, edges[at].from) {
        any chain: Route { is_cycle(dependencies, chain.steps) and chain.steps[0] == at }
      }
    } by {
      spec whole = Route { steps: [at] + back.steps }
      prove is_cycle(dependencies, whole.steps) and whole.steps[0] == at
    }
  }

  edges.map(edge => ranks[edge.from] == ranks[edge.to])
}

// Gives each ID a number in place of its text.
fn numbered(dependencies: [Dependency]) -> List<Edge> {
  claim mirrors(result, dependencies)

  count = dependencies.size
  ids = dependencies.map(each => each.product.text) + dependencies.map(each => each.part.text)
  numbers = repeats.first_positions(ids)

  List.filled_by(count, at => Edge { from: numbers[at], to: numbers[count + at] })
}
