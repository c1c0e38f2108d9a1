// For one vulnerability, a product has at most one flag, counting the flags of its groups. That's
// because every label that CSAF 2.0 gives a flag is a VEX justification.
//
// Thousands of vulnerabilities may flag the same large groups, so this works on classes of products
// that no flag tells apart. A group usually has just a few, however many products it has.
import ./findings { Finding, quoted }
import ./located { String, Value }
import ./structure { Advisory }

pub fn check(advisory: Advisory) -> List<Finding> {
  claim every finding in result { finding.check is :repeated_flag }

  vulnerabilities =
    advisory.all(:object(:vulnerability)).filter(each => each.items_of("flags").size >= 2)
  flags = vulnerabilities.flat_map(vulnerability => vulnerability.items_of("flags"))
  groups = flagged_groups(advisory, flags)
  var coverage = Coverage {}
  for _, products in groups { coverage.set_apart(products) }
  for flag in flags {
    for product in flag.strings_of("product_ids") { coverage.set_apart([product]) }
  }

  classes_by_group = Map.of_pairs(groups.map((id, products) => (id, coverage.classes_in(products))))
  var found = List<Finding>()
  for vulnerability in vulnerabilities {
    for flag in vulnerability.items_of("flags") {
      for product in flag.strings_of("product_ids") {
        classes = [coverage.class_of(product.text)]
        if coverage.add(vulnerability, flag, product.value, classes) is some(f) { found.push(f) }
      }

      for group in flag.strings_of("group_ids") {
        // An undefined group has its own finding.
        classes = classes_by_group.get(group.text) else continue
        if coverage.add(vulnerability, flag, group.value, classes) is some(f) { found.push(f) }
      }
    }
  }

  found
}

// The products of each group that one of the flags names, from all of its definitions. So a product
// may be in its list more than once.
fn flagged_groups(advisory: Advisory, flags: [Value]) -> Map<Text, List<String>> {
  from advisory

  named = Set.of(flags.flat_map(flag => flag.strings_of("group_ids")).map(group => group.text))
  var groups = Map<Text, List<String>>()
  for group in advisory.all(:object(:product_group)) {
    id = group.member("group_id")?.text() else continue
    if named.has(id) {
      groups.get_or_insert(id, []) += group.strings_of("product_ids")
    }
  }

  groups
}

// A class's number, and one of its products to name in a finding.
data Class { number: Size, product: Str }

// All products are in class 0 until they're set apart. For each class, `first` has the reference
// that first covered it, in the latest vulnerability that did.
type Coverage { numbers: Map<Text, Size> = Map(), first: List<Value?> = [none] }
  claim @first.size > 0 and every _, number in @numbers { number < @first.size }

fn Coverage.class_of(self, product: Str) -> Class {
  from product
  claim result.number < @first.size

  Class { number: @numbers.get(product) else 0, product }
}

// Splits each class into the products that are listed here and those that aren't.
fn Coverage.set_apart(edit self, products: [String]) {
  var renumbered = Map<Size, Size>()
  for product in products {
    invariant every _, number in renumbered { number < @first.size }

    number = renumbered.get_or_insert(@class_of(product.text).number, @first.size)
    if number == @first.size { @first.push(none) }
    @numbers[product.text] = number
  }
}

// Each class comes once, with the first of its products.
fn Coverage.classes_in(self, products: [String]) -> List<Class> {
  from products
  claim every class in result { class.number < @first.size }

  var classes = List<Class>(), seen = Set<Size>()
  for product in products {
    class = @class_of(product.text)
    if seen.add(class.number) { classes.push(class) }
  }

  classes
}

// A reference gets one finding, however many of its products have been flagged before. Flags have
// to come in the file's order, so that ids tell if a reference is in this vulnerability or flag.
fn Coverage.add(
  edit self,
  vulnerability: Value,
  flag: Value,
  take reference: Value,
  classes: [Class],
) -> Finding? {
  proved require every class in classes { class.number < @first.size }
  claim @first.size == old @first.size and @numbers == old @numbers
  claim if result is some(made) { made.check is :repeated_flag }

  var finding: Finding? = none
  for class in classes {
    if @first[class.number] is some(earlier) and earlier.id > vulnerability.id {
      if earlier.id < flag.id and finding is none {
        message = "product {quoted(class.product)} has more than one flag"
        finding = Finding(:repeated_flag, reference, message, earlier)
      }
    } else {
      @first[class.number] = reference
    }
  }

  finding
}
