// Every product and product group that's used is defined exactly once.
import ./findings { Check, Finding, quoted }
import ./located { String }
import ./repeats
import ./schema { Role }
import ./structure { Advisory }

// Products and groups have separate IDs, and the same rules.
table Namespace | definition: Role    | use: Role    | undefined: Check   | redefined: Check {
  product       | :product_definition | :product_use | :undefined_product | :redefined_product
  group         | :group_definition   | :group_use   | :undefined_group   | :redefined_group
}

pub fn check(advisory: Advisory) -> List<Finding> {
  Namespace.all.flat_map(namespace => {
    defined = advisory.identifiers(namespace.definition)
    used = advisory.identifiers(namespace.use)
    find_redefined(namespace, defined) + find_undefined(namespace, defined, used)
  })
}

fn find_redefined(namespace: Namespace, defined: [String]) -> List<Finding> {
  claim every finding in result { finding.check.is_error }
  claim result.is_empty() == every j in 0..defined.size {
    every i in 0..j { defined[i].text != defined[j].text }
  }

  repeats.find(defined.map(id => id.text)).map(repeat => {
    id = defined[repeat.again]
    message = "{namespace.name} {quoted(id.text)} is defined more than once"
    Finding(namespace.redefined, id.value, message, defined[repeat.first].value)
  })
}

fn find_undefined(namespace: Namespace, defined: [String], used: [String]) -> List<Finding> {
  claim every finding in result { finding.check.is_error }
  claim result.is_empty() == every id in used {
    any known in defined { known.text == id.text }
  }

  known = Set.of(defined.map(id => id.text))
  used.filter(id => not known.has(id.text)).map(id => {
    Finding(namespace.undefined, id.value, "{namespace.name} {quoted(id.text)} isn't defined")
  })
}
