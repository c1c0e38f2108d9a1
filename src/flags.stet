// For one vulnerability, a product has at most one flag, counting the flags of its groups. That's
// because every label that CSAF 2.0 gives a flag is a VEX justification.
//
// Thousands of vulnerabilities may flag the same large groups, so this works on classes of products
// that no flag tells apart. A group usually has just a few, however many products it has.
import ./findings { Finding, quoted }
import ./located { String, Value }
import ./structure { Advisory }

pub fn check(advisory: Advisory) -> List<Finding> {
  claim every finding in result { finding.check is :repeated_flag }

  vulnerabilities =
    advisory.all(:object(:vulnerability)).filter(each => each.items_of("flags").size >= 2)
  flags = vulnerabilities.flat_map(vulnerability => vulnerability.items_of("flags"))
  groups = flagged_groups(advisory, flags)
  var partition = Partition {}
  for _, products in groups { partition.set_apart(products) }
  for flag in flags {
    for product in flag.strings_of("product_ids") { partition.set_apart([product]) }
  }

  classes_by_group =
    Map.of_pairs(groups.map((id, products) => (id, partition.classes_in(products))))
  var found = List<Finding>()
  for vulnerability in vulnerabilities {
    for flag in vulnerability.items_of("flags") {
      for product in flag.strings_of("product_ids") {
        classes = [partition.class_of(product.text)]
        if partition.mark_flagged(vulnerability, flag, product.value, classes) is some(f) {
          found.push(f)
        }
      }

      for group in flag.strings_of("group_ids") {
        // An undefined group has its own finding.
        classes = classes_by_group.get(group.text) else continue
        if partition.mark_flagged(vulnerability, flag, group.value, classes) is some(f) {
          found.push(f)
        }
      }
    }
  }

  found
}

// The products of each group that one of the flags names, from all of its definitions. So a product
// may be in its list more than once.
fn flagged_groups(advisory: Advisory, flags: [Value]) -> Map<Text, List<String>> {
  from advisory

  named = Set.of(flags.flat_map(flag => flag.strings_of("group_ids")).map(group => group.text))
  var groups = Map<Text, List<String>>()
  for group in advisory.all(:object(:product_group)) {
    id = group.member("group_id")?.text() else continue
    if named.has(id) {
      groups.get_or_insert(id, []) += group.strings_of("product_ids")
    }
  }

  groups
}

// A class's number, and one of its products to name in a finding.
data Class { number: Size, product: Str }

// The products, split into classes. All are in class 0 until they're set apart. For each class,
// `first_flagged` has the reference that first flagged it, in the latest vulnerability that did.
type Partition { numbers: Map<Text, Size> = Map(), first_flagged: List<Value?> = [none] }
  claim @first_flagged.size > 0 and every _, number in @numbers { number < @first_flagged.size }

fn Partition.class_of(self, product: Str) -> Class {
  from product
  claim result.number < @first_flagged.size

  Class { number: @numbers.get(product) else 0, product }
}

// Splits each class into the products that are listed here and those that aren't.
fn Partition.set_apart(edit self, products: [String]) {
  var renumbered = Map<Size, Size>()
  for product in products {
    invariant every _, number in renumbered { number < @first_flagged.size }

    number = renumbered.get_or_insert(@class_of(product.text).number, @first_flagged.size)
    if number == @first_flagged.size { @first_flagged.push(none) }
    @numbers[product.text] = number
  }
}

// Each class comes once, with the first of its products.
fn Partition.classes_in(self, products: [String]) -> List<Class> {
  from products
  claim every class in result { class.number < @first_flagged.size }

  var classes = List<Class>(), seen = Set<Size>()
  for product in products {
    class = @class_of(product.text)
    if seen.add(class.number) { classes.push(class) }
  }

  classes
}

// A reference gets one finding, however many of its products have been flagged before. Flags have
// to come in the file's order, so that ids tell if a reference is in this vulnerability or flag.
fn Partition.mark_flagged(
  edit self,
  vulnerability: Value,
  flag: Value,
  take reference: Value,
  classes: [Class],
) -> Finding? {
  proved require every class in classes { class.number < @first_flagged.size }
  claim @first_flagged.size == old @first_flagged.size and @numbers == old @numbers
  claim if result is some(made) { made.check is :repeated_flag }

  var finding: Finding? = none
  for class in classes {
    if @first_flagged[class.number] is some(earlier) and earlier.id > vulnerability.id {
      if earlier.id < flag.id and finding is none {
        message = "product {quoted(class.product)} has more than one flag"
        finding = Finding(:repeated_flag, reference, message, earlier)
      }
    } else {
      @first_flagged[class.number] = reference
    }
  }

  finding
}
