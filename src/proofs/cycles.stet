// Proves that the cycles among the collected dependencies are the document's circles.
part of cycles

// One edge follows another just when their dependencies do.
spec fn mirrors(edges: [Edge], dependencies: [Dependency]) -> Bool {
  edges.size == dependencies.size
    and (every edge in edges { edge.from < 2 * edges.size and edge.to < 2 * edges.size })
    and every i in 0..edges.size {
      every j in 0..edges.size {
        (edges[i].to == edges[j].from)
          == (dependencies[i].part.text == dependencies[j].product.text)
      }
    }
}

// `chain` holds positions in `dependencies`. Each one's part is the product that the next defines.
spec fn is_chain(dependencies: [Dependency], chain: [Int]) -> Bool {
  chain.size > 0
    and (every i in 0..chain.size { 0 <= chain[i] < dependencies.size })
    and every i in 1..chain.size {
      dependencies[chain[i - 1]].part.text == dependencies[chain[i]].product.text
    }
}

spec fn is_cycle(dependencies: [Dependency], chain: [Int]) -> Bool {
  is_chain(dependencies, chain)
    and dependencies[chain[chain.size - 1]].part.text == dependencies[chain[0]].product.text
}

proof fn ranks_fall(
  dependencies: [Dependency],
  edges: [Edge],
  ranks: [Size],
  chain: [Int],
  last: Int,
) {
  require mirrors(edges, dependencies), is_chain(dependencies, chain), 0 <= last < chain.size
  require ranks.size == 2 * edges.size, every edge in edges { ranks[edge.from] >= ranks[edge.to] }
  claim ranks[edges[chain[0]].to] >= ranks[edges[chain[last]].to]

  if last > 0 { ranks_fall(dependencies, edges, ranks, chain, last - 1) }
}

spec fn is_made_by(relationship: Value, link: Dependency) -> Bool {
  opaque

  relationship.member("full_product_name")?.member("product_id")?.string() == link.product
    and (relationship.member("product_reference")?.string() == link.part
      or relationship.member("relates_to_product_reference")?.string() == link.part)
}

spec fn are_all_stated(document: Document, dependencies: [Dependency]) -> Bool {
  every link: Dependency { dependencies.has(link) == rules.is_stated(document, link) }
}

proof fn relationship_states(relationship: Value, link: Dependency) {
  require structure.is_well_formed(relationship.document), places.is_relationship(relationship)
  claim is_made_by(relationship, link)
    == (rules.is_stated(relationship.document, link) and link.part.value.parent() == relationship)

  places.lookups_agree(relationship, "full_product_name")
  places.lookups_agree(relationship, "product_reference")
  places.lookups_agree(relationship, "relates_to_product_reference")
  if relationship.member("full_product_name") is some(product) {
    places.lookups_agree(product, "product_id")
  }
}

proof fn links_are_in_relationships(document: Document, relationships: [Value]) {
  require structure.is_well_formed(document)
  require every value: Value {
    relationships.has(value)
      == (value.document == document and structure.has_shape(value, :object(:relationship)))
  }

  claim every link: Dependency {
    rules.is_stated(document, link) == any each in relationships { is_made_by(each, link) }
  }

  prove every link: Dependency {
    every each in relationships {
      if is_made_by(each, link) { rules.is_stated(document, link) }
    }
  } by {
    places.schema_agrees(each)
    relationship_states(each, link)
  }

  prove every link: Dependency {
    if rules.is_stated(document, link) {
      any each in relationships { is_made_by(each, link) }
    }
  } by {
    if link.part.value.parent() is some(relationship) {
      places.schema_agrees(relationship)
      prove relationships.has(relationship)
    }
  }
}

proof fn circles_are_cycles(document: Document, dependencies: [Dependency]) {
  require are_all_stated(document, dependencies)
  claim rules.defines_in_a_circle(document)
    == any chain: Route { is_cycle(dependencies, chain.steps) }

  prove every chain: Route {
    if is_cycle(dependencies, chain.steps) { rules.defines_in_a_circle(document) }
  } by {
    spec first = dependencies[chain.steps[0]]
    spec circle = rules.Chain { links: chain.steps.map(at => dependencies.get(at) else first) }
    prove rules.is_circle(document, circle.links)
  }

  prove every circle: rules.Chain {
    if rules.is_circle(document, circle.links) {
      any chain: Route { is_cycle(dependencies, chain.steps) }
    }
  } by {
    spec found = Route { steps: circle.links.map(link => dependencies.find(link) else 0) }
    prove every i in 0..found.steps.size { dependencies.get(found.steps[i]) == circle.links[i] }
    prove is_cycle(dependencies, found.steps)
  }
}
