// CSAF 2.0's JSON schema, as data.
import ./formats { Format }
import ./located { Kind }

// What one value has to be.
pub type Shape = object(Object) | string(Format) | choice(Choice)

pub fn Shape.kind(self) -> Kind {
  match self {
    :object(_) => :object
    :string(_) | :choice(_) => :string
  }
}

// How many values of its shape a member holds. All but `one` are arrays.
pub table Count | min_items: Int | is_unique: Bool {
  one           | 0              | false
  list          | 1              | false
  set           | 1              | true
}

pub data Member { name: Text, shape: Shape, count: Count, is_required: Bool }

pub table Object | min_members: Int = 0 {
  advisory
  document
  acknowledgment | 1
  aggregate_severity
  distribution   | 1
  tlp
  note
  publisher
  reference
  tracking
  generator
  engine
  revision
  product_tree   | 1
  vulnerability  | 1
}

pub table Choice     | words: Str {
  csaf_version       | "2.0"
  document_status    | "draft final interim"
  note_category      | "description details faq general legal_disclaimer other summary"
  publisher_category | "coordinator discoverer other translator user vendor"
  reference_category | "external self"
  tlp_label          | "AMBER GREEN RED WHITE"
}

pub fn Object.members(self) -> [Member] { members_by_object[Int(self)] }

const members_by_object: List<List<Member>> = Object.all.map(object => list_members(object))

const text = Shape.string(:text)
const date = Shape.string(:date_time)
const uri = Shape.string(:uri)

fn required(name: Str, shape: Shape, count: Count = :one) -> Member {
  Member { name, shape, count, is_required: true }
}

fn optional(name: Str, shape: Shape, count: Count = :one) -> Member {
  Member { name, shape, count, is_required: false }
}

fn list_members(object: Object) -> List<Member> {
  match object {
    :advisory => [
      required("document", :object(:document)),
      optional("product_tree", :object(:product_tree)),
      optional("vulnerabilities", :object(:vulnerability), :list),
    ]
    :document => [
      optional("acknowledgments", :object(:acknowledgment), :list),
      optional("aggregate_severity", :object(:aggregate_severity)),
      required("category", :string(:document_category)),
      required("csaf_version", :choice(:csaf_version)),
      optional("distribution", :object(:distribution)),
      optional("lang", :string(:language)),
      optional("notes", :object(:note), :list),
      required("publisher", :object(:publisher)),
      optional("references", :object(:reference), :list),
      optional("source_lang", :string(:language)),
      required("title", text),
      required("tracking", :object(:tracking)),
    ]
    :acknowledgment => [
      optional("names", text, :list),
      optional("organization", text),
      optional("summary", text),
      optional("urls", uri, :list),
    ]
    :aggregate_severity => [optional("namespace", uri), required("text", text)]
    :distribution => [optional("text", text), optional("tlp", :object(:tlp))]
    :tlp => [required("label", :choice(:tlp_label)), optional("url", uri)]
    :note => [
      optional("audience", text),
      required("category", :choice(:note_category)),
      required("text", text),
      optional("title", text),
    ]
    :publisher => [
      required("category", :choice(:publisher_category)),
      optional("contact_details", text),
      optional("issuing_authority", text),
      required("name", text),
      required("namespace", uri),
    ]
    :reference => [
      optional("category", :choice(:reference_category)),
      required("summary", text),
      required("url", uri),
    ]
    :tracking => [
      optional("aliases", text, :set),
      required("current_release_date", date),
      optional("generator", :object(:generator)),
      required("id", :string(:tracking_id)),
      required("initial_release_date", date),
      required("revision_history", :object(:revision), :list),
      required("status", :choice(:document_status)),
      required("version", :string(:version)),
    ]
    :generator => [optional("date", date), required("engine", :object(:engine))]
    :engine => [required("name", text), optional("version", text)]
    :revision => [
      required("date", date),
      optional("legacy_version", text),
      required("number", :string(:version)),
      required("summary", text),
    ]
    :product_tree | :vulnerability => []
  }
}

// Whether the object may have members that aren't listed here, without a warning.
pub fn Object.is_open(self) -> Bool { self is :product_tree | :vulnerability }
