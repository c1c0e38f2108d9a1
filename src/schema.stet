// CSAF 2.0's JSON schema, as data.
import ./formats { Format }
import ./located { Kind }

// What one value has to be.
pub type Shape = object(Object) | string(Format) | choice(Choice) | identifier(Role) | score

// The product checks find identifiers by their roles, so they keep no list of paths of their own.
pub type Role = product_definition | product_use | group_definition | group_use

pub fn Shape.kind(self) -> Kind {
  match self {
    :object(_) => :object
    :string(_) | :choice(_) | :identifier(_) => :string
    :score => :number
  }
}

// How many values of its shape a member holds. All but `one` are arrays.
pub table Count  | min_items: Int | is_unique: Bool {
  one            | 0              | false
  list           | 1              | false
  set            | 1              | true
  set_of_several | 2              | true
}

pub data Member { name: Text, shape: Shape, count: Count, is_required: Bool }

pub table Object        | min_members: Int = 0 {
  advisory
  document
  acknowledgment        | 1
  aggregate_severity
  distribution          | 1
  tlp
  note
  publisher
  reference
  tracking
  generator
  engine
  revision
  product_tree          | 1
  branch
  product
  identification_helper | 1
  hashes
  file_hash
  generic_uri
  product_group
  relationship
  vulnerability         | 1
  cwe
  flag
  vulnerability_id
  involvement
  product_status        | 1
  remediation
  restart
  score                 | 2
  cvss_v2
  cvss_v3
  threat
}

// The lists in a vulnerability's product_status.
pub type Status =
  | first_affected
  | known_affected
  | last_affected
  | known_not_affected
  | first_fixed
  | fixed
  | under_investigation
  | recommended

pub type Choice =
  | csaf_version
  | document_status
  | note_category
  | publisher_category
  | reference_category
  | tlp_label
  | branch_category
  | relationship_category
  | flag_label
  | party
  | involvement_status
  | remediation_category
  | restart_category
  | threat_category
  | cvss_v2_version
  | cvss_v3_version
  | cvss_v3_severity

pub fn Choice.words(self) -> List<Str> {
  match self {
    :csaf_version => ["2.0"]
    :document_status => ["draft", "final", "interim"]
    :note_category => [
      "description", "details", "faq", "general", "legal_disclaimer", "other", "summary",
    ]
    :publisher_category => ["coordinator", "discoverer", "other", "translator", "user", "vendor"]
    :reference_category => ["external", "self"]
    :tlp_label => ["AMBER", "GREEN", "RED", "WHITE"]
    :branch_category => [
      "architecture", "host_name", "language", "legacy", "patch_level", "product_family",
      "product_name", "product_version", "product_version_range", "service_pack", "specification",
      "vendor",
    ]
    :relationship_category => [
      "default_component_of", "external_component_of", "installed_on", "installed_with",
      "optional_component_of",
    ]
    :flag_label => [
      "component_not_present", "inline_mitigations_already_exist",
      "vulnerable_code_cannot_be_controlled_by_adversary", "vulnerable_code_not_in_execute_path",
      "vulnerable_code_not_present",
    ]
    :party => ["coordinator", "discoverer", "other", "user", "vendor"]
    :involvement_status => [
      "completed", "contact_attempted", "disputed", "in_progress", "not_contacted", "open",
    ]
    :remediation_category => [
      "mitigation", "no_fix_planned", "none_available", "vendor_fix", "workaround",
    ]
    :restart_category => [
      "connected", "dependencies", "machine", "none", "parent", "service", "system",
      "vulnerable_component", "zone",
    ]
    :threat_category => ["exploit_status", "impact", "target_set"]
    :cvss_v2_version => ["2.0"]
    :cvss_v3_version => ["3.0", "3.1"]
    :cvss_v3_severity => ["NONE", "LOW", "MEDIUM", "HIGH", "CRITICAL"]
  }
}

pub fn Object.members(self) -> [Member] { members_by_object[Int(self)] }

pub fn Object.member(self, name: Str) -> read Member? {
  @members().first_where(member => member.name == name)
}

const members_by_object: List<List<Member>> = Object.all.map(object => list_members(object))

const text = Shape.string(:text)
const date = Shape.string(:date_time)
const uri = Shape.string(:uri)
const product_use = Shape.identifier(:product_use)
const group_use = Shape.identifier(:group_use)

fn required(name: Str, shape: Shape, count: Count = :one) -> Member {
  Member { name, shape, count, is_required: true }
}

fn optional(name: Str, shape: Shape, count: Count = :one) -> Member {
  Member { name, shape, count, is_required: false }
}

fn list_members(object: Object) -> List<Member> {
  match object {
    :advisory => [
      required("document", :object(:document)),
      optional("product_tree", :object(:product_tree)),
      optional("vulnerabilities", :object(:vulnerability), :list),
    ]
    :document => [
      optional("acknowledgments", :object(:acknowledgment), :list),
      optional("aggregate_severity", :object(:aggregate_severity)),
      required("category", :string(:document_category)),
      required("csaf_version", :choice(:csaf_version)),
      optional("distribution", :object(:distribution)),
      optional("lang", :string(:language)),
      optional("notes", :object(:note), :list),
      required("publisher", :object(:publisher)),
      optional("references", :object(:reference), :list),
      optional("source_lang", :string(:language)),
      required("title", text),
      required("tracking", :object(:tracking)),
    ]
    :acknowledgment => [
      optional("names", text, :list),
      optional("organization", text),
      optional("summary", text),
      optional("urls", uri, :list),
    ]
    :aggregate_severity => [optional("namespace", uri), required("text", text)]
    :distribution => [optional("text", text), optional("tlp", :object(:tlp))]
    :tlp => [required("label", :choice(:tlp_label)), optional("url", uri)]
    :note => [
      optional("audience", text),
      required("category", :choice(:note_category)),
      required("text", text),
      optional("title", text),
    ]
    :publisher => [
      required("category", :choice(:publisher_category)),
      optional("contact_details", text),
      optional("issuing_authority", text),
      required("name", text),
      required("namespace", uri),
    ]
    :reference => [
      optional("category", :choice(:reference_category)),
      required("summary", text),
      required("url", uri),
    ]
    :tracking => [
      optional("aliases", text, :set),
      required("current_release_date", date),
      optional("generator", :object(:generator)),
      required("id", :string(:tracking_id)),
      required("initial_release_date", date),
      required("revision_history", :object(:revision), :list),
      required("status", :choice(:document_status)),
      required("version", :string(:version)),
    ]
    :generator => [optional("date", date), required("engine", :object(:engine))]
    :engine => [required("name", text), optional("version", text)]
    :revision => [
      required("date", date),
      optional("legacy_version", text),
      required("number", :string(:version)),
      required("summary", text),
    ]
    :product_tree => [
      optional("branches", :object(:branch), :list),
      optional("full_product_names", :object(:product), :list),
      optional("product_groups", :object(:product_group), :list),
      optional("relationships", :object(:relationship), :list),
    ]
    :branch => [
      optional("branches", :object(:branch), :list),
      required("category", :choice(:branch_category)),
      required("name", text),
      optional("product", :object(:product)),
    ]
    :product => [
      required("name", text),
      required("product_id", :identifier(:product_definition)),
      optional("product_identification_helper", :object(:identification_helper)),
    ]
    :identification_helper => [
      optional("cpe", :string(:cpe)),
      optional("hashes", :object(:hashes), :list),
      optional("model_numbers", text, :set),
      optional("purl", :string(:purl)),
      optional("sbom_urls", uri, :list),
      optional("serial_numbers", text, :set),
      optional("skus", text, :list),
      optional("x_generic_uris", :object(:generic_uri), :list),
    ]
    :hashes => [required("file_hashes", :object(:file_hash), :list), required("filename", text)]
    :file_hash => [required("algorithm", text), required("value", :string(:hash))]
    :generic_uri => [required("namespace", uri), required("uri", uri)]
    :product_group => [
      required("group_id", :identifier(:group_definition)),
      required("product_ids", product_use, :set_of_several),
      optional("summary", text),
    ]
    :relationship => [
      required("category", :choice(:relationship_category)),
      required("full_product_name", :object(:product)),
      required("product_reference", product_use),
      required("relates_to_product_reference", product_use),
    ]
    :vulnerability => [
      optional("acknowledgments", :object(:acknowledgment), :list),
      optional("cve", :string(:cve)),
      optional("cwe", :object(:cwe)),
      optional("discovery_date", date),
      optional("flags", :object(:flag), :set),
      optional("ids", :object(:vulnerability_id), :set),
      optional("involvements", :object(:involvement), :set),
      optional("notes", :object(:note), :list),
      optional("product_status", :object(:product_status)),
      optional("references", :object(:reference), :list),
      optional("release_date", date),
      optional("remediations", :object(:remediation), :list),
      optional("scores", :object(:score), :list),
      optional("threats", :object(:threat), :list),
      optional("title", text),
    ]
    :cwe => [required("id", :string(:cwe)), required("name", text)]
    :flag => [
      optional("date", date),
      optional("group_ids", group_use, :set),
      required("label", :choice(:flag_label)),
      optional("product_ids", product_use, :set),
    ]
    :vulnerability_id => [required("system_name", text), required("text", text)]
    :involvement => [
      optional("date", date),
      required("party", :choice(:party)),
      required("status", :choice(:involvement_status)),
      optional("summary", text),
    ]
    :product_status => Status.all.map(status => optional(status.name, product_use, :set))
    :remediation => [
      required("category", :choice(:remediation_category)),
      optional("date", date),
      required("details", text),
      optional("entitlements", text, :list),
      optional("group_ids", group_use, :set),
      optional("product_ids", product_use, :set),
      optional("restart_required", :object(:restart)),
      optional("url", uri),
    ]
    :restart => [required("category", :choice(:restart_category)), optional("details", text)]
    :score => [
      optional("cvss_v2", :object(:cvss_v2)),
      optional("cvss_v3", :object(:cvss_v3)),
      required("products", product_use, :set),
    ]
    :cvss_v2 => [
      required("version", :choice(:cvss_v2_version)),
      required("vectorString", text),
      required("baseScore", :score),
    ]
    :cvss_v3 => [
      required("version", :choice(:cvss_v3_version)),
      required("vectorString", text),
      required("baseScore", :score),
      required("baseSeverity", :choice(:cvss_v3_severity)),
    ]
    :threat => [
      required("category", :choice(:threat_category)),
      optional("date", date),
      required("details", text),
      optional("group_ids", group_use, :set),
      optional("product_ids", product_use, :set),
    ]
  }
}

// Whether the object may have members that aren't listed here, without a warning.
pub fn Object.is_open(self) -> Bool { self is :cvss_v2 | :cvss_v3 }
