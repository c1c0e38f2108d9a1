import server/scenarios { CommandResult }
import ./advisories { advisory, list, object, products, relationship, version_branch }
import ./main { run }
import ./samples { faults, messages }

const relationships = "/product_tree/relationships"

// A change that adds a relationship, which defines `product`.
fn relate(product: Str, component: Str, host: Str) -> (Text, Text) {
  ("{relationships}/-", relationship(product, component, host))
}

test "a product can't be either of its own parts" {
  change = each(relate("A", "A", "OS"), relate("A", "OS", "A"))
  expect messages([change]) == [`product "A" is defined in terms of itself`]
}

test "each step of a cycle is reported, and a product that only uses one isn't" {
  changes = [relate("A", "B", "OS"), relate("B", "OS", "A"), relate("C", "A", "B")]
  expect messages(changes) == [
    `product "A" is defined in terms of itself, by way of "B"`,
    `product "B" is defined in terms of itself, by way of "A"`,
  ]
}

test "parts may be shared, and defined after they're used" {
  expect faults([relate("A", "B", "C"), relate("B", "C", "OS"), relate("C", "OS", "OS")]) == []
}

// Product i is made of the two products in parts[i]. A number past the end stands for the OS.
test "every way to relate three products matches a plain search" {
  for code in 0..4096 {
    parts = [0, 1, 2].map(i => [(code >> (4 * i)) & 3, (code >> (4 * i + 2)) & 3])
    names = ["A", "B", "C", "OS"]
    var expected = List<Text>()
    for product in 0..3 {
      for side, member in ["product_reference", "relates_to_product_reference"] {
        if leads_to(parts, parts[product][side], product, steps: 3) {
          expected.push("6.1.3 {relationships}/{product + 1}/{member}")
        }
      }
    }

    changes = [0, 1, 2].map(i => relate(names[i], names[parts[i][0]], names[parts[i][1]]))
    expect faults(changes) == expected
  }
}

fn leads_to(parts: [[Int; 2]], start: Int, goal: Int, steps: Int) -> Bool {
  if start == goal { return true }
  steps > 0
    and start < parts.size
    and parts[start].any(next => leads_to(parts, next, goal, steps - 1))
}

test "a cycle is reported at each of its references, beside a second definition" with scenarios {
  gateway = object([
    `"category": "product_name", "name": "Gateway"`,
    list("branches", [version_branch("1.0", "GW")]),
  ])

  vendor = object([`"category": "vendor", "name": "Example"`, list("branches", [gateway])])
  file = advisory(tree: [
    list("branches", [vendor]),
    products(["OS", "GW"]),
    list("relationships", [
      relationship("A", "B", "OS"),
      relationship("B", "OS", "A"),
      relationship("C", "A", "OS"),
      relationship("D", "D", "OS"),
    ]),
  ])

  report = """
    tree.json:3:99: error: product "GW" is defined more than once [6.1.2]
      at /product_tree/full_product_names/1/product_id
      see /product_tree/branches/0/branches/0/branches/0/product/product_id (2:239)
    tree.json:4:130: error: product "A" is defined in terms of itself, by way of "B" [6.1.3]
      at /product_tree/relationships/0/product_reference
    tree.json:4:323: error: product "B" is defined in terms of itself, by way of "A" [6.1.3]
      at /product_tree/relationships/1/relates_to_product_reference
    tree.json:4:595: error: product "D" is defined in terms of itself [6.1.3]
      at /product_tree/relationships/3/product_reference
    tree.json: invalid, 4 errors

    """

  stderr = """
    csaf-validate: --warn 6.1.3 left errors that must never pass
    csaf-validate: --warn 6.1.2 left errors that must never pass

    """

  expect run("--warn 6.1.3 --warn 6.1.2 tree.json", [("tree.json", file)])
    == CommandResult { exit_code: 1, stdout: report, stderr }
}
