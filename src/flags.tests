import server/scenarios { CommandResult }
import ./advisories { advisory, flag, group, list, products, texts, vulnerability }
import ./main { run }
import ./samples { faults, messages }

const flags = "/vulnerabilities/0/flags"

// The change that gives the sample's vulnerability two flags.
fn with_flags(first: Str, second: Str) -> (Text, Text) {
  (flags, "[{flag(first)}, {flag(second)}]")
}

test "a product has one flag, counting the flags of its groups" {
  both_ways = `"product_ids": ["GW-1.0"], "group_ids": ["OLD"]`
  expect faults([with_flags(both_ways, `"product_ids": ["OS"]`)]) == []
  expect faults([with_flags(both_ways, `"product_ids": ["OS", "GW-1.0:OS"]`)])
    == ["6.1.33 {flags}/1/product_ids/1"]
  expect messages([with_flags(both_ways, `"group_ids": ["OLD"]`)])
    == [`product "GW-1.0" has more than one flag`]
}

// G is defined as A and B, and again as these products. One flag names G, and another the product.
fn flagged_beside_g(again: [Str], product: Str) -> Text {
  groups = list("product_groups", [group("G", ["A", "B"]), group("G", again)])
  by_group = flag(`"group_ids": ["G"]`)
  by_name = flag(texts("product_ids", [product]), "vulnerable_code_not_present")
  advisory(tree: [products(["A", "B", "C", "D"]), groups], vulnerabilities: [
    vulnerability([list("flags", [by_group, by_name])]),
  ])
}

test "a flag on a group flags the products of all its definitions, once each" with scenarios {
  two = flagged_beside_g(["C", "D"], "A")
  one = flagged_beside_g(["B", "C"], "D")
  report = """
    two.json:3:79: warning: group "G" is defined more than once [6.1.5]
      at /product_tree/product_groups/1/group_id
      see /product_tree/product_groups/0/group_id (3:33)
    two.json:5:125: error: product "A" has more than one flag [6.1.33]
      at /vulnerabilities/0/flags/1/product_ids/0
      see /vulnerabilities/0/flags/0/group_ids/0 (5:61)
    two.json: invalid, 1 error, 1 warning
    one.json:3:79: warning: group "G" is defined more than once [6.1.5]
      at /product_tree/product_groups/1/group_id
      see /product_tree/product_groups/0/group_id (3:33)
    one.json: valid, 1 warning

    """

  expect run("--warn 6.1.5 two.json one.json", [("two.json", two), ("one.json", one)])
    == CommandResult { exit_code: 1, stdout: report }
}
