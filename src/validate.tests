import json
import ./samples { complete, faults_in, sample }

test "any value of another type is an error, and upsets none of the later checks" {
  document = located.parse(complete)
  tree = json.parse(complete).tree()
  other = json.parse(each("null", "true", "7", `"s"`, "[[]]", `{"a": []}`)).tree()
  other_kind = located.parse(other.json()).root().kind()
  for id in 1..document.size() {
    value = document.value(id)
    if value.name() == "attackVector" { continue }  // CVSS's optional members aren't checked.

    pointer = value.pointer()
    var changed = copy tree
    expect changed.put_at(pointer.split('/').list()[1..], other)
    found = faults_in(changed.json())
    if value.kind() != other_kind { expect found.has("schema {pointer}") }
  }
}

// With so few IDs, random advisories often define one twice, or not at all.
type Product = a | b | c | d
type Home = listed | nested(depth: u8) | related(Product, Product)

table Listed          | group: Str? {
  first_affected      | "affected"
  known_affected      | "affected"
  last_affected       | "affected"
  known_not_affected  | "not affected"
  fixed               | "fixed"
  first_fixed         | "fixed"
  under_investigation | "under investigation"
  recommended         | none
}

data Statement { is_second_vulnerability: Bool, product: Product, status: Listed }
data Plan { definitions: List<(Product, Home)>, statements: List<Statement> }

fn Plan.written(self) -> Text {
  var changes = List<(Text, Text)>(), branches = List<Text>()
  for (product, home) in @definitions {
    name = "\{\"name\": \"n\", \"product_id\": \"{product.name}\"}"
    match home {
      :listed => changes.push(("/product_tree/full_product_names/-", name))
      :nested(depth) => branches.push(
        `{"category": "legacy", "name": "n", "branches": [`.repeat(depth)
          + `{"category": "legacy", "name": "n", "product": `
          + name
          + "}"
          + "]}".repeat(depth)
      )
      :related(part, host) => changes.push(
        (
          "/product_tree/relationships/-",
          `{"category": "installed_on", "full_product_name": `
            + name
            + ", \"product_reference\": \"{part.name}\""
            + ", \"relates_to_product_reference\": \"{host.name}\"}",
        )
      )
    }
  }

  for is_second in [false, true] {
    lists = Listed.all.filter_map(status => {
      products = Product.all.filter(product => {
        @statements.has(Statement { is_second_vulnerability: is_second, product, status })
      })

      if products.is_empty() { return none }
      "\"{status.name}\": {json.encode(products.map(product => "{product.name}"))}"
    })

    if lists.is_empty() { continue }
    changes.push(("/vulnerabilities/-", `{"product_status": {` + lists.join(",") + "}}"))
  }

  sample(changes).replace(
    `"branches":[{"category":"vendor"`,
    `"branches":[` + branches.map(branch => branch + ",").join("") + `{"category":"vendor"`,
  )
}

fn Plan.parts_of(self, product: Product) -> List<Product> {
  @definitions.flat_map(((defined, home)) => {
    if defined == product and home is :related(part, host) { [part, host] } else { List<Product>() }
  })
}

// The tests that SPEC.md's rules say this plan fails.
fn Plan.broken_rules(self) -> Set<Text> {
  var broken = Set<Text>()
  for product in Product.all {
    definitions = @definitions.count(definition => definition.0 == product)
    is_used = @statements.any(statement => statement.product == product)
      or Product.all.any(other => @parts_of(other).has(product))
    if is_used and definitions == 0 { broken.add("6.1.1") }
    if definitions > 1 { broken.add("6.1.2") }

    var parts = Set.of(@parts_of(product))
    for _ in Product.all { parts.extend(parts.keys().flat_map(part => @parts_of(part))) }
    if parts.has(product) { broken.add("6.1.3") }

    for is_second in [false, true] {
      groups = @statements
        .filter(each => each.product == product and each.is_second_vulnerability == is_second)
        .filter_map(each => each.status.group)
      if Set.of(groups).size > 1 { broken.add("6.1.6") }
    }
  }

  broken
}

test "a whole advisory fails just the product rules that a plain model says" (plan: Plan) {
  labels: List<Text> = validate(plan.written()).map(finding => "{finding.check.label}")
  expect Set.of(labels) == plan.broken_rules()
}
