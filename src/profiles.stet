// An advisory has what its profile requires.
part proofs/profiles

import ./findings { Check, Finding }
import ./located { Document, Value }
import ./places
import ./profile_rules
import ./schema { Object }
import ./structure { Advisory }

// Each is named by the category that declares it.
pub type Profile =
  | csaf_security_incident_response
  | csaf_informational_advisory
  | csaf_security_advisory
  | csaf_vex

pub Profile is Shown {
  fn text(self) -> Text { @name }
}

// As a plain choice, std/cli would list the names with hyphens, and accept those too.
pub Profile is FromText {
  misfit = "must be the category of one of the four profiles"

  fn read(text: Str) -> Profile? { Profile.from_name(text) }
}

// What a profile may require of each object of some kind. `demand` follows the profile's name.
table Requirement    | check: Check                | object: Object | demand: Str {
  summary_note       | :missing_summary_note       | :document      | "needs a description, details, general or summary note"
  external_reference | :missing_external_reference | :document      | "needs an external reference"
  no_vulnerabilities | :unwanted_vulnerabilities   | :advisory      | `can't have "vulnerabilities"`
  product_tree       | :missing_product_tree       | :advisory      | `needs "product_tree"`
  notes              | :missing_notes              | :vulnerability | `needs "notes"`
  product_status     | :missing_product_status     | :vulnerability | `needs "product_status"`
  vex_status         | :missing_vex_status         | :vulnerability | "needs a fixed, known_affected, known_not_affected or under_investigation status"
  identifier         | :missing_vulnerability_id   | :vulnerability | `needs "cve" or "ids"`
  vulnerabilities    | :missing_vulnerabilities    | :advisory      | `needs "vulnerabilities"`
}

// They're in the standard's order, which is the order of the findings at one place.
fn Profile.requirements(self) -> List<Requirement> {
  match self {
    :csaf_security_incident_response => [:summary_note, :external_reference]
    :csaf_informational_advisory => [:summary_note, :external_reference, :no_vulnerabilities]
    :csaf_security_advisory => [:product_tree, :notes, :product_status, :vulnerabilities]
    :csaf_vex => [:product_tree, :notes, :vex_status, :identifier, :vulnerabilities]
  }
}

pub fn check(advisory: Advisory, profile: Profile) -> List<Finding> {
  claim every finding in result { finding.check.is_row() }
  claim if structure.is_well_formed(advisory.document) {
    result.is_empty() == profile_rules.has_its_members(advisory.document, profile)
  }

  requirements = profile.requirements()
  var found = List<Finding>()
  for at, requirement in requirements {
    invariant found.is_empty()
      == every done in 0..at { requirements[done].is_met_in(advisory.document) }

    found += find_unmet(advisory, requirement, profile)
  }

  proof requirements_agree(advisory.document, profile)
  found
}

fn find_unmet(advisory: Advisory, requirement: Requirement, profile: Profile) -> List<Finding> {
  claim every finding in result { finding.check == requirement.check }
  claim result.is_empty() == requirement.is_met_in(advisory.document)

  message = "{profile.name} {requirement.demand}"
  advisory.all(:object(requirement.object))
    .filter(object => not requirement.is_met_by(object))
    .map(object => Finding(requirement.check, requirement.blamed_in(object), message))
}

fn Requirement.is_met_by(self, object: Value) -> Bool {
  match self {
    :summary_note => object.items_of("notes").any(note => is_summary(note))
    :external_reference => object.items_of("references").any(reference => is_external(reference))
    :no_vulnerabilities => not object.has("vulnerabilities")
    :product_tree => object.has("product_tree")
    :notes => object.has("notes")
    :product_status => object.has("product_status")
    :vex_status =>
      object.member("product_status") is some(product_status) and has_vex_status(product_status)
    :identifier => object.has("cve") or object.has("ids")
    :vulnerabilities => object.has("vulnerabilities")
  }
}

// An object is blamed for what it lacks, and a member for being there.
fn Requirement.blamed_in(self, object: Value) -> Value {
  from object

  if self is :no_vulnerabilities and object.member("vulnerabilities") is some(unwanted) {
    return unwanted
  }

  object
}

fn is_summary(note: Value) -> Bool {
  note.member("category")?.text() is some("description" | "details" | "general" | "summary")
}

fn is_external(reference: Value) -> Bool {
  category = reference.member("category") else return reference.kind() is :object
  category.text() == "external"
}

fn has_vex_status(product_status: Value) -> Bool {
  product_status.has("fixed")
    or product_status.has("known_affected")
    or product_status.has("known_not_affected")
    or product_status.has("under_investigation")
}
