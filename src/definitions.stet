// Every product and product group that's used is defined exactly once.
import ./findings { Check, Finding, quoted, reports }
import ./located { String, Value }
import ./places
import ./repeats
import ./rules
import ./schema { Role }
import ./structure { Advisory }

// Products and groups have separate IDs, and the same rules.
table Namespace | definition: Role    | use: Role    | undefined: Check   | redefined: Check {
  product       | :product_definition | :product_use | :undefined_product | :redefined_product
  group         | :group_definition   | :group_use   | :undefined_group   | :redefined_group
}

pub fn check(advisory: Advisory) -> List<Finding> {
  claim every finding in result {
    finding.check is :undefined_product | :redefined_product | :undefined_group | :redefined_group
  }

  claim are_reported(result, advisory, :product) and are_reported(result, advisory, :group)

  check_namespace(advisory, :product) + check_namespace(advisory, :group)
}

spec fn are_reported(found: [Finding], advisory: Advisory, namespace: Namespace) -> Bool {
  reports(found, namespace.redefined)
      == rules.defines_twice(advisory.document, namespace.definition)
    and reports(found, namespace.undefined)
      == rules.uses_undefined(advisory.document, namespace.use, namespace.definition)
}

fn check_namespace(advisory: Advisory, namespace: Namespace) -> List<Finding> {
  claim every finding in result {
    finding.check == namespace.redefined or finding.check == namespace.undefined
  }

  claim are_reported(result, advisory, namespace)

  defined = collect(advisory, namespace.definition)
  used = collect(advisory, namespace.use)
  redefined = find_redefined(namespace, defined)
  undefined = find_undefined(namespace, defined, used)
  prove redefined.is_empty() != rules.defines_twice(advisory.document, namespace.definition)
  prove undefined.is_empty()
    != rules.uses_undefined(advisory.document, namespace.use, namespace.definition)
  proof findings.reports_only(redefined, namespace.redefined)
  proof findings.reports_only(undefined, namespace.undefined)
  redefined + undefined
}

fn collect(advisory: Advisory, role: Role) -> List<String> {
  claim every id in result {
    rules.is_id(advisory.document, id.value, role) and id.value.text() == id.text
  }

  claim every value: Value {
    if rules.is_id(advisory.document, value, role) {
      any id in result { id.value == value }
    }
  }

  claim every j in 0..result.size {
    every i in 0..j { result[i].value.id < result[j].value.id }
  }

  prove every value: Value {
    rules.is_id(advisory.document, value, role)
      == (value.document == advisory.document and structure.has_shape(value, :identifier(role)))
  } by {
    places.schema_agrees(value)
  }

  advisory.all(:identifier(role)).filter_map(value => value.string())
}

fn find_redefined(namespace: Namespace, defined: [String]) -> List<Finding> {
  claim every finding in result {
    finding.check == namespace.redefined and finding.check.is_error
  }

  claim result.is_empty() == every j in 0..defined.size {
    every i in 0..j { defined[i].text != defined[j].text }
  }

  repeats.find(defined.map(id => id.text)).map(repeat => {
    id = defined[repeat.again]
    message = "{namespace.name} {quoted(id.text)} is defined more than once"
    Finding(namespace.redefined, id.value, message, defined[repeat.first].value)
  })
}

fn find_undefined(namespace: Namespace, defined: [String], used: [String]) -> List<Finding> {
  claim every finding in result {
    finding.check == namespace.undefined and finding.check.is_error
  }

  claim result.is_empty() == every id in used {
    any known in defined { known.text == id.text }
  }

  known = Set.of(defined.map(id => id.text))
  used.filter(id => not known.has(id.text)).map(id => {
    Finding(namespace.undefined, id.value, "{namespace.name} {quoted(id.text)} isn't defined")
  })
}
