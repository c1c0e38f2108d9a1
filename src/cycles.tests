import json
import ./samples { faults, messages }

const relationships = "/product_tree/relationships"

// A change that adds a relationship, which defines `product`.
fn relate(product: Str, component: Str, host: Str) -> (Text, Text) {
  written = json.object()
    .put("category", "installed_on")
    .put("full_product_name", Map.of_pairs([("name", "n"), ("product_id", product)]))
    .put("product_reference", component)
    .put("relates_to_product_reference", host)
    .finish()
  ("{relationships}/-", written)
}

test "a product can't be either of its own parts" {
  change = each(relate("A", "A", "OS"), relate("A", "OS", "A"))
  expect messages([change]) == [`product "A" is defined in terms of itself`]
}

test "each step of a cycle is reported, and a product that only uses one isn't" {
  changes = [relate("A", "B", "OS"), relate("B", "OS", "A"), relate("C", "A", "B")]
  expect messages(changes) == [
    `product "A" is defined in terms of itself, by way of "B"`,
    `product "B" is defined in terms of itself, by way of "A"`,
  ]
}

test "parts may be shared, and defined after they're used" {
  expect faults([relate("A", "B", "C"), relate("B", "C", "OS"), relate("C", "OS", "OS")]) == []
}

// Product i is made of the two products in parts[i]. A number past the end stands for the OS.
test "every way to relate three products matches a plain search" {
  for code in 0..4096 {
    parts = [0, 1, 2].map(i => [(code >> (4 * i)) & 3, (code >> (4 * i + 2)) & 3])
    names = ["A", "B", "C", "OS"]
    var expected = List<Text>()
    for product in 0..3 {
      for side, member in ["product_reference", "relates_to_product_reference"] {
        if leads_to(parts, parts[product][side], product, steps: 3) {
          expected.push("6.1.3 {relationships}/{product + 1}/{member}")
        }
      }
    }

    changes = [0, 1, 2].map(i => relate(names[i], names[parts[i][0]], names[parts[i][1]]))
    expect faults(changes) == expected
  }
}

fn leads_to(parts: [[Int; 2]], start: Int, goal: Int, steps: Int) -> Bool {
  if start == goal { return true }
  steps > 0
    and start < parts.size
    and parts[start].any(next => leads_to(parts, next, goal, steps - 1))
}
